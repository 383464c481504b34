// Ends a site's call. Its last words may have to wait for the site to read, or to stop sending, so
// that happens in one of the site's seats. The listener would wait too, but outside any share.
import tasks
import server/listener { Connection, EndReason }
import ./protocol { Refusal }
import ./seats

// A close loses the last words if input is unread, so input is read until it pauses for this long.
const quiet_time = 2s
const max_reading_time = 8s

// Sends the last words that `serve` returns, or its refusal, and closes the connection.
pub fn close_after(
  edit connection: Connection,
  site: Str,
  serve: fn(edit Connection) -> Text fails Refusal | EndReason,
) {
  last_words = serve(edit connection) catch e {
    match e {
      Refusal(refusal) => protocol.format_refusal(refusal)
      EndReason(:too_long) => protocol.format_refusal(:syntax)
      EndReason(:closed) => ""
      EndReason(reason) => fail reason
    }
  }

  seat = seats.sit(site, :closing)

  // A call that gets no seat is only sent what can go at once.
  if Net.write_some(connection.socket, last_words) is :sent(size) {
    tasks.cancel_when(
      () => see_off(edit connection, last_words.bytes[size..]) catch EndReason(_) {},
      () => seat.wait_until_lost(),
    )
  }

  Net.close(connection.socket)
}

fn see_off(edit connection: Connection, unsent: [u8]) {
  connection.send(unsent)
  connection.flush()
  Net.shutdown(connection.socket)
  connection.idle_timeout = quiet_time
  tasks.limit_waits(max_reading_time, () => {
    loop {
      connection.mark_idle()
      _ = connection.read_some(64 << 10)
    }
  })
}
