// What every call from a site shares: sending it a question, and reading and checking its answer.
import tasks { Notify }
import time { Date }
import server/config
import server/listener { Connection }
import ./archive { database }
import ./exchange { Reply }
import ./protocol { AnswerLimits, Refusal, max_line_size }
import ./seats { Seat }
import ./site { Answer, Counts, Question, Site }

// A shutdown doesn't end a connection's wait, so the wait looks for one this often.
pub const shutdown_poll = 1s

// Which site is calling, and about which day.
pub data Call { name: Text, day: Date }

pub fn is_final(day: Date) -> Bool { database.state().is_final(day) }

pub fn has_to_end(call: Call, seat: Seat) -> Bool { seat.is_lost() or is_final(call.day) }

// A site that isn't reading can only hold this up while the call has its seat.
pub fn send(edit connection: Connection, seat: Seat, text: Str) {
  tasks.cancel_when(
    () => {
      connection.send(text)
      connection.flush()
    },
    () => seat.wait_until_lost(),
  )
}

// Returns how many bytes it took.
pub fn send_question(
  edit connection: Connection,
  seat: Seat,
  site: Site,
  question: Question,
) -> Int {
  var bytes = 0
  protocol.write_question(site, question, piece => {
    bytes += piece.size
    send(edit connection, seat, piece)
  })

  connection.mark_idle()
  bytes
}

// While it waits, it tests `should_give_up` each time that `news` is woken.
pub fn read_reply(
  edit connection: Connection,
  seat: Seat,
  question_bytes: Int,
  limits: AnswerLimits,
  news: Notify,
  should_give_up: concurrent nonblocking fn() -> Bool,
) -> Reply {
  var bytes = 0, counts = Counts()
  first_line = read_line(edit connection, seat, edit bytes, news, should_give_up)
  head = protocol.parse_answer_head(first_line) else fail Refusal.syntax
  if head.size > limits.counts { fail Refusal.too_large }

  for _ in 0..head.size {
    line = read_line(edit connection, seat, edit bytes, news, should_give_up)
    (file, count) = protocol.parse_count(line) else fail Refusal.syntax
    if bytes > limits.bytes { fail Refusal.too_large }
    if counts.has(file) { fail Refusal.untrue(:repeated) }
    counts[file] = count
  }

  answer = Answer { files_held: head.files_held, counts }
  Reply { answer: Frozen.of(answer), bytes: question_bytes + bytes }
}

// Adds the line's size to `bytes`.
fn read_line(
  edit connection: Connection,
  seat: Seat,
  edit bytes: Int,
  news: Notify,
  should_give_up: concurrent nonblocking fn() -> Bool,
) -> List<u8> {
  line = connection.read_line_or(max_line_size, news, should_give_up)
    else fail if seat.is_lost() { Refusal.busy } else { Refusal.late }

  bytes += line.size + if connection.had_crlf { 2 } else { 1 }
  line
}

pub fn check_answer(call: Call, site: Site, question: Question, answer: Answer) {
  if site.objection(question, answer) is some(objection) {
    Log.line("refused an answer from {call.name} for {call.day}: {objection.name}")
    fail Refusal.untrue(objection)
  }

  if not config.has_memory_for_growth() { fail Refusal.busy }
}
