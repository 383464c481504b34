// A site's call: it puts each question to the site, reads and checks the answer, and at the end
// tells the site how the day's list came out.
import shared_state
import time { Date }
import server/config
import server/listener { Connection }
import ./archive { TopList, database }
import ./protocol { Refusal, max_answer_bytes, max_answer_counts, max_line_size }
import ./site { Answer, Counts }
import ./switchboard { News, Reply, Request, Switchboard, Ticket }

// A shutdown doesn't end a connection's wait, so the wait looks for one this often.
const shutdown_poll = 1s

// Which site is calling, and about which day.
pub data Call { name: Text, day: Date }

pub fn run(edit connection: Connection, call: Call) {
  claim before put_question(_, asked, _) { asked == call }

  if database.state().is_final(call.day) {
    return connection.send(protocol.format_status(call.day, published_list(call.day)))
  }

  var endings_heard = shared_state.change(
    Switchboard,
    (board, tx) => board.call(edit tx, call.day, call.name),
  ) else fail Refusal.busy

  connection.idle_timeout = forever  // Each round has its own deadline.
  loop {
    match wait_for_news(edit connection, call, endings_heard) {
      :asked(request) => put_question(edit connection, call, request)
      :ended(ending) => {
        if not ending.is_published { fail Refusal.down }
        list = published_list(call.day)
        connection.send(protocol.format_status(call.day, list))
        if list.is_final() { return }

        // The site stays on the line, to be asked again if a silent site turns up.
        endings_heard = ending.number
      }
    }
  }
}

fn published_list(day: Date) -> TopList {
  database.state().list_for(day) else panic("the day's list has been published")
}

fn news_for(call: Call, endings_heard: Int) -> News? {
  shared_state.read(Switchboard, board => board.news(call.day, call.name, endings_heard))
}

fn wait_for_news(edit connection: Connection, call: Call, endings_heard: Int) -> News {
  connection.flush()
  connection.mark_idle()
  loop {
    if news_for(call, endings_heard) is some(news) { return news }
    if listener.is_draining() { fail Refusal.down }
    woken_by = connection.wait_for(
      switchboard.news_of(call.day),
      shutdown_poll,
      () => news_for(call, endings_heard) is not none,
    )
    if woken_by is :peer_closed { fail listener.EndReason.closed }
  }
}

fn put_question(edit connection: Connection, call: Call, request: Request) {
  // An answer only goes to the switchboard once it has passed the checks, and under the caller's
  // name and the ticket of the question that it was sent.
  claim before switchboard.Board.deliver(_, _, day, name, ticket, reply) {
    day == call.day
      and name == call.name
      and ticket == request.ticket
      and request.site.objection(request.question, reply.answer) is none
  }

  var question_bytes = 0
  protocol.write_question(request.site, request.question, piece => {
    question_bytes += piece.size
    connection.send(piece)
  })

  connection.mark_idle()
  (answer, answer_bytes) = read_answer(edit connection, call, request.ticket)
  if request.site.objection(request.question, answer) is some(objection) {
    Log.line("refused an answer from {call.name} for {call.day}: {objection.name}")
    fail Refusal.untrue(objection)
  }

  if not config.has_memory_for_growth() { fail Refusal.busy }
  reply = Reply { answer: Frozen.of(answer), bytes: question_bytes + answer_bytes }
  is_taken = shared_state.change(
    Switchboard,
    (board, tx) => board.deliver(edit tx, call.day, call.name, request.ticket, reply),
  )
  if not is_taken { fail Refusal.late }
}

// Also returns how many bytes the answer took.
fn read_answer(edit connection: Connection, call: Call, ticket: Ticket) -> (Answer, Int) {
  var bytes = 0, counts = Counts()
  head = protocol.parse_answer_head(read_line(edit connection, call, ticket, edit bytes))
    else fail Refusal.syntax
  if head.size > max_answer_counts { fail Refusal.too_large }

  for _ in 0..head.size {
    (file, count) = protocol.parse_count(read_line(edit connection, call, ticket, edit bytes))
      else fail Refusal.syntax
    if bytes > max_answer_bytes { fail Refusal.too_large }
    if counts.has(file) { fail Refusal.untrue(:repeated) }
    counts[file] = count
  }

  (Answer { files_held: head.files_held, counts }, bytes)
}

// Adds the line's size to `bytes`. It gives up once the question has been withdrawn.
fn read_line(edit connection: Connection, call: Call, ticket: Ticket, edit bytes: Int) -> List<u8> {
  line = connection.read_line_or(
    max_line_size,
    switchboard.news_of(call.day),
    () => not shared_state.read(Switchboard, board => board.awaits(call.day, call.name, ticket)),
  ) else fail Refusal.late

  bytes += line.size + if connection.had_crlf { 2 } else { 1 }
  line
}
