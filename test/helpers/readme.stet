// Takes commands and their output from README.md, so that they're tested as they're printed.
import ./built_server { server_port }

const readme: Str = embed "../../README.md"

// The first code block that has these words, with the script's own port in place of 7000.
pub fn block_with(words: Str) -> Text {
  for at, part in readme.split_text("```") {
    if at % 2 == 0 or not part.contains(words) { continue }
    lines = part.cut('\n').1 else panic("a block begins with a line for its language")
    return lines.replace("7000", "{server_port()}")
  }

  panic("README.md has no block with {words}")
}
