// Scenes of the settings that the server refuses to start with.
import json
import server/scenarios { checkpoint, send_sigterm, start }
import ./steps { call, day, listen_flag, send, sites, token_of, with_server }

with scenarios

test "a bad setting stops the server at the start, and the log says why" {
  too_many_sites = List.filled_by(5_001, at => "{at}:{token_of("{at}")}").join(",")
  (setting, reason) = each(
    ("--top=0", "--top"),
    ("--top=1001", "--top"),
    ("--round-timeout=0s", "more than zero"),
    ("--call-window=0s", "more than zero"),
    ("SITE_TOKENS=", "SITE_TOKENS"),
    ("SITE_TOKENS={too_many_sites}", "from 1 to 5000 sites"),
    ("READER_TOKENS=team:{token_of("oslo")}", "is in both"),
  )
  with_server(() => {
    send_sigterm()
    since = checkpoint()
    start([listen_flag, setting])
    expect since.exit_codes() == [2] and since.was_logged(reason)
  })
}

test "a token with a space stops the server at the start, and isn't logged" {
  (name, value) = each(
    ("SITE_TOKENS", "oslo:token-of-site-oslo lima:token-of-site-lima"),
    ("READER_TOKENS", "team:token-of-the reader"),
  )
  with_server(() => {
    send_sigterm()
    since = checkpoint()
    start([listen_flag, "{name}={value}"])
    expect since.exit_codes() == [2] and since.was_logged(name)
    expect not since.output().contains("listening") and since.places_reached("token-of") == []
  })
}

test "the server starts exactly when every token can sign in" {
  (name, command, rest) = each(("SITE_TOKENS", "SITE", " {day}"), ("READER_TOKENS", "TOP", ""))
  is_json = each(false, true)
  room = 4_096 - "{command} token-of-{rest}".size
  (ending, is_usable) = each(
    ("a:b/c+d=é\u{a0}\\e", true),
    ("x".repeat(room), true),
    ("x".repeat(room + 1), false),
    ("é".repeat(room / 2 + 1), false),
    ("a b", false),
    ("a {day}", false),
    ("a:b c:d", false),
    ("a ", false),
    ("a\tb", false),
    ("a\nb", false),
  )

  // It's the second token, and a name may have a space. JSON can hide a space in an escape.
  token = "token-of-{ending}"
  quoted = json.encode(token).replace(" ", `\u0020`)
  value = if is_json {
    " \{ \"{token_of("perth")}\": \"perth\", {quoted}: \"la paz\" }"
  } else {
    "perth:{token_of("perth")},la paz:{token}"
  }

  with_server(() => {
    send_sigterm()
    since = checkpoint()
    start([listen_flag, "{name}={value}"])
    if is_usable {
      reply = send("caller", "{command} {token}{rest}\n")
      expect reply.starts_with(if command == "SITE" { "LEADERS " } else { "NONE " })
    } else {
      expect since.exit_codes() == [2] and since.was_logged(name)
    }

    expect since.places_reached("token-of") == []
  })
}
