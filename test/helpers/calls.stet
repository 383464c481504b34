// Calls the built server, as a site or a reader.
import net
import tasks
import server/listener { Connection }
import ./built_server { reader_token, server_port, token_of }

pub fn day_of(number: Int) -> Text { "2020-01-{number.zero_pad(2)}" }

// For a check that needs just one.
pub const usual_day: Text = day_of(6)

// It stays connected until it's dropped.
pub data Call { socket: net.Conn, connection: Connection }

// `patience` is how long the call waits for the server at each read or write.
pub fn dial(text: Str, patience: Duration = 30s) -> Call {
  socket = net.connect("127.0.0.1", server_port())
  var connection = listener.wrap_outgoing(socket.id(), patience)
  connection.send(text)
  Call { socket, connection }
}

pub fn Call.send(edit self, text: Str) { @connection.send(text) }

pub fn Call.read_line(edit self) -> Text { @connection.read_line(4_096).utf8_lossy() }

pub fn Call.hear(edit self, expected: Str) {
  line = @read_line()
  if line != expected { panic("expected {expected}, but heard {line}") }
}

// Sends all the text at once, and returns the lines that come before `last_line`.
pub fn ask(text: Str, last_line: Str = "END", patience: Duration = 1m) -> List<Text> {
  var call = dial(text, patience), lines = List<Text>()
  loop {
    line = call.read_line()
    if line == last_line { return lines }
    if line.starts_with("ERR ") { panic("the server said: {line}") }
    lines.push(line)
  }
}

pub fn read_list(day: Str) -> List<Text> { ask("TOP {reader_token} {day}\n") }

// Plays a run in which every site is silent, so the server needs a short call window.
pub fn make_provisional(day: Str) {
  _ = ask("SITE {token_of(0)} {day}\n", last_line: "ERR late")
  while read_list(day)[0] == "NONE {day}" and tasks.sleep(10ms) is :woke {}
  if read_list(day)[0] != "PROVISIONAL {day}" { panic("{day} didn't become provisional") }
}
