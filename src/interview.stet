// A site's call: it puts each question to the site, reads and checks the answer, and at the end
// returns the words that tell the site how the day's list came out.
import shared_state
import tasks { Notify }
import time { Date }
import server/config
import server/listener { Connection }
import ./archive { database }
import ./catch_up { OpenQuestion }
import ./coordinator { Plan }
import ./protocol { AnswerLimits, Refusal, max_line_size }
import ./seats { Seat, Seats }
import ./site { Answer, Counts, Question, Site }
import ./switchboard { News, Reply, Request, Switchboard, Ticket }

// A shutdown doesn't end a connection's wait, so the wait looks for one this often.
const shutdown_poll = 1s

// Which site is calling, and about which day.
pub data Call { name: Text, day: Date }

// However the call ends, this gives its seat back.
unique type HeldSeat { seat: Seat } cleanup leave(seat)

fn leave(seat: Seat) {
  shared_state.change(Seats, (seating, _) => seating.leave(seat.site, seat.number))
}

fn sit(call: Call) -> HeldSeat {
  claim result.seat.site == call.name and result.seat.day == call.day

  lists = database.state()
  seat = shared_state.change(
    Seats,
    (seating, tx) => seating.sit(edit tx, call.name, call.day, day => lists.has_list(day)),
  )
  HeldSeat { seat }
}

fn is_seated(seat: Seat) -> Bool {
  shared_state.read(Seats, seating => seating.has(seat.site, seat.number))
}

fn is_final(day: Date) -> Bool { database.state().is_final(day) }

fn has_to_end(seat: Seat) -> Bool { not is_seated(seat) or is_final(seat.day) }

// A site that isn't reading can only hold this up while the call has its seat.
fn send(edit connection: Connection, seat: Seat, text: Str) {
  tasks.cancel_when(
    () => {
      connection.send(text)
      connection.flush()
    },
    () => {
      _ = switchboard.news_of(seat.day).wait_until(forever, () => not is_seated(seat))
    },
  )
}

// ## A call by SITE

pub fn run(edit connection: Connection, call: Call) -> Text {
  claim never uses Connection.send except [send]
  claim before put_question(_, seat, _) { seat.site == call.name and seat.day == call.day }

  if is_final(call.day) { return protocol.format_final(call.day) }

  held = sit(call)
  if not is_seated(held.seat) { fail Refusal.busy }
  var endings_heard = shared_state.change(
    Switchboard,
    (board, tx) => board.call(edit tx, call.day, call.name),
  ) else fail Refusal.busy

  connection.idle_timeout = forever  // Each round has its own deadline.
  while wait_for_news(edit connection, held.seat, endings_heard) is some(news) {
    match news {
      :asked(request) => put_question(edit connection, held.seat, request) catch Refusal(refusal) {
        if not is_run_overtaken(held.seat, request.ticket, endings_heard) { fail refusal }
      }
      :ended(ending) => {
        if not ending.is_published { fail Refusal.down }
        send(edit connection, held.seat, protocol.format_provisional(call.day))

        // The site stays on the line, to be asked again if a silent site turns up.
        endings_heard = ending.number
      }
    }
  }

  protocol.format_final(call.day)
}

// The catch-up made the day final before this question's round was over.
fn is_run_overtaken(seat: Seat, ticket: Ticket, endings_heard: Int) -> Bool {
  was_stopped = news_for(seat, endings_heard) is some(:ended(ending)) and not ending.is_published
  is_final(seat.day) and (was_stopped or is_awaited(seat, ticket))
}

fn news_for(seat: Seat, endings_heard: Int) -> News? {
  shared_state.read(Switchboard, board => board.news(seat.day, seat.site, endings_heard))
}

// Returns none once the day is final.
fn wait_for_news(edit connection: Connection, seat: Seat, endings_heard: Int) -> News? {
  connection.mark_idle()
  loop {
    if is_final(seat.day) { return none }
    if not is_seated(seat) { fail Refusal.busy }
    if news_for(seat, endings_heard) is some(news) { return news }
    if listener.is_draining() { fail Refusal.down }
    woken_by = connection.wait_for(
      switchboard.news_of(seat.day),
      shutdown_poll,
      () => news_for(seat, endings_heard) is not none or has_to_end(seat),
    )
    if woken_by is :peer_closed { fail listener.EndReason.closed }
  }
}

fn put_question(edit connection: Connection, seat: Seat, request: Request) {
  // An answer only goes to the switchboard once it has passed the checks, and under the caller's
  // name and the ticket of the question that it was sent.
  claim before switchboard.Board.deliver(_, _, day, name, ticket, reply) {
    day == seat.day
      and name == seat.site
      and ticket == request.ticket
      and request.site.objection(request.question, reply.answer) is none
  }

  question_bytes = send_question(edit connection, seat, request.site, request.question)
  reply = read_reply(
    edit connection,
    seat,
    question_bytes,
    protocol.answer_limits(request.site, request.question),
    switchboard.news_of(seat.day),
    () => has_to_end(seat) or not is_awaited(seat, request.ticket),
  )
  check_answer(seat, request.site, request.question, reply.answer)
  is_taken = shared_state.change(
    Switchboard,
    (board, tx) => board.deliver(edit tx, seat.day, seat.site, request.ticket, reply),
  )
  if not is_taken { fail Refusal.late }
}

fn is_awaited(seat: Seat, ticket: Ticket) -> Bool {
  shared_state.read(Switchboard, board => board.awaits(seat.day, seat.site, ticket))
}

// ## A call by CATCHUP

pub fn run_catch_up(edit connection: Connection, call: Call, plan: Plan) -> Text {
  claim never uses Connection.send except [send]
  claim before put_open_question(_, _, open, _) {
    open.slot.site == call.name and open.slot.day == call.day
  }

  // It never starts or joins a run.
  claim never uses Switchboard

  if not database.state().has_list(call.day) { return protocol.format_none(call.day) }
  if is_final(call.day) { return protocol.format_final(call.day) }

  held = sit(call)
  connection.idle_timeout = forever  // Each question has its own deadline.

  // A call keeps to one attempt, since its site may have sent answers in advance.
  attempt = catch_up.latest_attempt(call.day)
  while next_question(edit connection, held.seat, plan) is some(open) and open.attempt == attempt {
    put_open_question(edit connection, held.seat, open, plan) catch Refusal(refusal) {
      if is_final(call.day) { break }
      fail if catch_up.is_latest(attempt) { refusal } else { Refusal.late }
    }
  }

  if is_final(call.day) { protocol.format_final(call.day) } else { protocol.format_wait(call.day) }
}

// If a round has just ended, this waits to see what follows it.
fn next_question(edit connection: Connection, seat: Seat, plan: Plan) -> OpenQuestion? {
  connection.mark_idle()
  while is_seated(seat) and catch_up.is_moving_on(seat.day) {
    if listener.is_draining() { fail Refusal.down }
    _ = connection.wait_for(
      switchboard.news_of(seat.day),
      shutdown_poll,
      () => not is_seated(seat) or not catch_up.is_moving_on(seat.day),
    )
  }

  if is_final(seat.day) { return none }
  if not is_seated(seat) { fail Refusal.busy }
  catch_up.open_question(database.state(), plan, seat.day, seat.site)
}

fn put_open_question(edit connection: Connection, seat: Seat, open: OpenQuestion, plan: Plan) {
  // An answer is only saved once it has passed the checks, and for the question that was sent.
  claim before catch_up.save(_, attempt, slot, reply) {
    attempt == open.attempt
      and slot == open.slot
      and open.site.objection(open.question, reply.answer) is none
  }

  claim if succeeds { catch_up.save returned true }

  question_bytes = send_question(edit connection, seat, open.site, open.question)
  deadline = Clock.monotonic() + plan.round_timeout

  // The read waits on the site's own key, so that one site's answer doesn't wake all the others.
  // A second task passes on the day's news and the deadline.
  news = catch_up.answers_from(seat.site)
  reply = tasks.cancel_when(
    () => read_reply(
      edit connection,
      seat,
      question_bytes,
      protocol.answer_limits(open.site, open.question),
      news,
      () => is_over(seat, open, deadline),
    ),
    () => {
      _ = switchboard.news_of(seat.day)
        .wait_until(plan.round_timeout, () => is_over(seat, open, deadline))
      news.wake_all()
      _ = tasks.sleep(forever)  // Returning would cancel the read, and lose its `ERR`.
    },
  )
  if Clock.monotonic() >= deadline { fail Refusal.late }

  check_answer(seat, open.site, open.question, reply.answer)
  is_accepted = catch_up.save(plan, open.attempt, open.slot, reply) catch e {
    Log.line("can't save an answer from {seat.site} for {seat.day}: {e}")
    fail Refusal.down
  }

  if not is_accepted { fail Refusal.late }
}

// This connection can no longer answer the question.
fn is_over(seat: Seat, open: OpenQuestion, deadline: MonotonicTime) -> Bool {
  Clock.monotonic() >= deadline
    or has_to_end(seat)
    or not catch_up.is_latest(open.attempt)
    or database.state().answers.has(open.slot)
}

// ## A call by RESET

pub fn run_reset(call: Call) -> Text {
  claim before catch_up.save_reset(day, name) { day == call.day and name == call.name }
  claim never uses Switchboard

  if not database.state().has_list(call.day) { return protocol.format_none(call.day) }
  if is_final(call.day) { return protocol.format_final(call.day) }

  is_provisional = catch_up.save_reset(call.day, call.name) catch e {
    Log.line("can't save a reset from {call.name} for {call.day}: {e}")
    fail Refusal.down
  }

  if is_provisional { protocol.format_reset(call.day) } else { protocol.format_final(call.day) }
}

// ## One question and its answer

// Returns how many bytes it took.
fn send_question(edit connection: Connection, seat: Seat, site: Site, question: Question) -> Int {
  var bytes = 0
  protocol.write_question(site, question, piece => {
    bytes += piece.size
    send(edit connection, seat, piece)
  })

  connection.mark_idle()
  bytes
}

// While it waits, it tests `should_give_up` each time that `news` is woken.
fn read_reply(
  edit connection: Connection,
  seat: Seat,
  question_bytes: Int,
  limits: AnswerLimits,
  news: Notify,
  should_give_up: concurrent nonblocking fn() -> Bool,
) -> Reply {
  var bytes = 0, counts = Counts()
  first_line = read_line(edit connection, seat, edit bytes, news, should_give_up)
  head = protocol.parse_answer_head(first_line) else fail Refusal.syntax
  if head.size > limits.counts { fail Refusal.too_large }

  for _ in 0..head.size {
    line = read_line(edit connection, seat, edit bytes, news, should_give_up)
    (file, count) = protocol.parse_count(line) else fail Refusal.syntax
    if bytes > limits.bytes { fail Refusal.too_large }
    if counts.has(file) { fail Refusal.untrue(:repeated) }
    counts[file] = count
  }

  answer = Answer { files_held: head.files_held, counts }
  Reply { answer: Frozen.of(answer), bytes: question_bytes + bytes }
}

// Adds the line's size to `bytes`.
fn read_line(
  edit connection: Connection,
  seat: Seat,
  edit bytes: Int,
  news: Notify,
  should_give_up: concurrent nonblocking fn() -> Bool,
) -> List<u8> {
  line = connection.read_line_or(max_line_size, news, should_give_up)
    else fail if is_seated(seat) { Refusal.late } else { Refusal.busy }

  bytes += line.size + if connection.had_crlf { 2 } else { 1 }
  line
}

fn check_answer(seat: Seat, site: Site, question: Question, answer: Answer) {
  if site.objection(question, answer) is some(objection) {
    Log.line("refused an answer from {seat.site} for {seat.day}: {objection.name}")
    fail Refusal.untrue(objection)
  }

  if not config.has_memory_for_growth() { fail Refusal.busy }
}
