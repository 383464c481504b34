// A site's call: it puts each question to the site, reads and checks the answer, and at the end
// tells the site how the day's list came out.
import shared_state
import time { Date }
import server/config
import server/listener { Connection }
import ./archive { TopList, database }
import ./protocol { Refusal, max_answer_bytes, max_answer_counts, max_line_size }
import ./seats { Seat, Seats }
import ./site { Answer, Counts }
import ./switchboard { News, Reply, Request, Switchboard, Ticket }

// A shutdown doesn't end a connection's wait, so the wait looks for one this often.
const shutdown_poll = 1s

// Which site is calling, and about which day.
pub data Call { name: Text, day: Date }

// However the call ends, this gives its seat back.
unique type HeldSeat { seat: Seat } cleanup leave(seat)

fn leave(seat: Seat) {
  shared_state.change(Seats, (seating, _) => seating.leave(seat))
}

fn sit(call: Call) -> HeldSeat {
  claim result.seat.site == call.name and result.seat.day == call.day

  lists = database.state()
  seat = shared_state.change(
    Seats,
    (seating, tx) => seating.sit(edit tx, call.name, call.day, day => lists.has_list(day)),
  )
  HeldSeat { seat }
}

fn is_seated(seat: Seat) -> Bool { shared_state.read(Seats, seating => seating.has(seat)) }

pub fn run(edit connection: Connection, call: Call) {
  claim before put_question(_, seat, _) { seat.site == call.name and seat.day == call.day }

  if database.state().is_final(call.day) {
    return connection.send(protocol.format_status(call.day, published_list(call.day)))
  }

  held = sit(call)
  if not is_seated(held.seat) { fail Refusal.busy }
  var endings_heard = shared_state.change(
    Switchboard,
    (board, tx) => board.call(edit tx, call.day, call.name),
  ) else fail Refusal.busy

  connection.idle_timeout = forever  // Each round has its own deadline.
  loop {
    match wait_for_news(edit connection, held.seat, endings_heard) {
      :asked(request) => put_question(edit connection, held.seat, request)
      :ended(ending) => {
        if not ending.is_published { fail Refusal.down }
        list = published_list(call.day)
        connection.send(protocol.format_status(call.day, list))
        if list.is_final() { return }

        // The site stays on the line, to be asked again if a silent site turns up.
        endings_heard = ending.number
      }
    }
  }
}

fn published_list(day: Date) -> TopList {
  database.state().list_for(day) else panic("the day's list has been published")
}

fn news_for(seat: Seat, endings_heard: Int) -> News? {
  shared_state.read(Switchboard, board => board.news(seat.day, seat.site, endings_heard))
}

fn wait_for_news(edit connection: Connection, seat: Seat, endings_heard: Int) -> News {
  connection.flush()
  connection.mark_idle()
  loop {
    if not is_seated(seat) { fail Refusal.busy }
    if news_for(seat, endings_heard) is some(news) { return news }
    if listener.is_draining() { fail Refusal.down }
    woken_by = connection.wait_for(
      switchboard.news_of(seat.day),
      shutdown_poll,
      () => news_for(seat, endings_heard) is not none or not is_seated(seat),
    )
    if woken_by is :peer_closed { fail listener.EndReason.closed }
  }
}

fn put_question(edit connection: Connection, seat: Seat, request: Request) {
  // An answer only goes to the switchboard once it has passed the checks, and under the caller's
  // name and the ticket of the question that it was sent.
  claim before switchboard.Board.deliver(_, _, day, name, ticket, reply) {
    day == seat.day
      and name == seat.site
      and ticket == request.ticket
      and request.site.objection(request.question, reply.answer) is none
  }

  var question_bytes = 0
  protocol.write_question(request.site, request.question, piece => {
    question_bytes += piece.size
    connection.send(piece)
  })

  connection.mark_idle()
  (answer, answer_bytes) = read_answer(edit connection, seat, request.ticket)
  if request.site.objection(request.question, answer) is some(objection) {
    Log.line("refused an answer from {seat.site} for {seat.day}: {objection.name}")
    fail Refusal.untrue(objection)
  }

  if not config.has_memory_for_growth() { fail Refusal.busy }
  reply = Reply { answer: Frozen.of(answer), bytes: question_bytes + answer_bytes }
  is_taken = shared_state.change(
    Switchboard,
    (board, tx) => board.deliver(edit tx, seat.day, seat.site, request.ticket, reply),
  )
  if not is_taken { fail Refusal.late }
}

// Also returns how many bytes the answer took.
fn read_answer(edit connection: Connection, seat: Seat, ticket: Ticket) -> (Answer, Int) {
  var bytes = 0, counts = Counts()
  head = protocol.parse_answer_head(read_line(edit connection, seat, ticket, edit bytes))
    else fail Refusal.syntax
  if head.size > max_answer_counts { fail Refusal.too_large }

  for _ in 0..head.size {
    (file, count) = protocol.parse_count(read_line(edit connection, seat, ticket, edit bytes))
      else fail Refusal.syntax
    if bytes > max_answer_bytes { fail Refusal.too_large }
    if counts.has(file) { fail Refusal.untrue(:repeated) }
    counts[file] = count
  }

  (Answer { files_held: head.files_held, counts }, bytes)
}

fn is_awaited(seat: Seat, ticket: Ticket) -> Bool {
  shared_state.read(Switchboard, board => board.awaits(seat.day, seat.site, ticket))
}

// Adds the line's size to `bytes`. It gives up once the question is withdrawn or the seat is lost.
fn read_line(edit connection: Connection, seat: Seat, ticket: Ticket, edit bytes: Int) -> List<u8> {
  line = connection.read_line_or(
    max_line_size,
    switchboard.news_of(seat.day),
    () => not is_seated(seat) or not is_awaited(seat, ticket),
  ) else fail if is_seated(seat) { Refusal.late } else { Refusal.busy }

  bytes += line.size + if connection.had_crlf { 2 } else { 1 }
  line
}
