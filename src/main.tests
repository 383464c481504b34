// These tests run the real main on a simulated network, disk and clock.
import time
import server/scenarios { checkpoint, send_sigterm, write_bytes }

with scenarios

const reader_token = "token-of-the-reader"

fn with_server(scenario: fn()) {
  scenarios.run(
    main,
    settings: ["--listen", "127.0.0.1:8090", "READER_TOKENS=team:{reader_token}"],
    scenario,
  )
}

// Sends text on the named connection, and returns what arrives within a second.
fn send(connection: Str, text: Str) -> Text {
  write_bytes(connection, text, 1s).bytes().utf8_lossy()
}

// Sends text that should make the server reply and close the connection.
fn send_last(connection: Str, text: Str) -> Text {
  reply = write_bytes(connection, text, 1s)
  expect reply.is_closed()
  scenarios.close(connection)
  reply.bytes().utf8_lossy()
}

test "a day with no list says so, and the day is yesterday unless it's given" {
  with_server(() => {
    yesterday = time.date(Clock.now()).plus_days(-1) else panic("no such day")
    expect send_last("reader", "TOP {reader_token} 2020-02-29\n") == "NONE 2020-02-29\nEND\n"
    expect send_last("reader", "TOP {reader_token}\n") == "NONE {yesterday}\nEND\n"
  })
}

test "a stranger is refused" {
  with_server(() => {
    expect send_last("stranger", "TOP wrong\n") == "ERR denied\n"
    expect send_last("stranger", "HELLO\nTOP {reader_token}\n") == "ERR syntax\n"
    expect send_last("stranger", "TOP {"x".repeat(5_000)}\n") == "ERR syntax\n"
  })
}

test "a shutdown doesn't wait for an idle client" {
  with_server(() => {
    expect send("idle", "") == ""
    since = checkpoint()
    send_sigterm()
    expect since.exit_codes() == [0]
    expect checkpoint().at - since.at < 1_000
  })
}
