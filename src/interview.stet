// A site's call: it puts each question to the site, reads and checks the answer, and at the end
// returns the words that tell the site how the day's list came out.
import shared_state
import tasks { Notify }
import time { Date }
import server/config
import server/listener { Connection }
import ./archive { database }
import ./catch_up { OpenQuestion }
import ./coordinator { Plan }
import ./protocol { AnswerLimits, Refusal, max_line_size }
import ./seats { Seat }
import ./site { Answer, Counts, Question, Site }
import ./switchboard { News, Reply, Request, Switchboard, Ticket }

// A shutdown doesn't end a connection's wait, so the wait looks for one this often.
const shutdown_poll = 1s

// Which site is calling, and about which day.
pub data Call { name: Text, day: Date }

fn is_final(day: Date) -> Bool { database.state().is_final(day) }

fn has_to_end(call: Call, seat: Seat) -> Bool { seat.is_lost() or is_final(call.day) }

// A site that isn't reading can only hold this up while the call has its seat.
fn send(edit connection: Connection, seat: Seat, text: Str) {
  tasks.cancel_when(
    () => {
      connection.send(text)
      connection.flush()
    },
    () => seat.wait_until_lost(),
  )
}

// ## A call by SITE

pub fn run(edit connection: Connection, call: Call) -> Text {
  claim never uses Connection.send except [send]
  claim before put_question(_, answering, _, _) { answering == call }

  if is_final(call.day) { return protocol.format_final(call.day) }

  seat = seats.sit(call.name, :open(call.day))
  if seat.is_lost() { fail Refusal.busy }
  var endings_heard = shared_state.change(
    Switchboard,
    (board, tx) => board.call(edit tx, call.day, call.name),
  ) else fail Refusal.busy

  connection.idle_timeout = forever  // Each round has its own deadline.
  while wait_for_news(edit connection, call, seat, endings_heard) is some(news) {
    match news {
      :asked(request) => put_question(edit connection, call, seat, request) catch Refusal(refusal) {
        if not is_run_overtaken(call, request.ticket, endings_heard) { fail refusal }
      }
      :ended(ending) => {
        if not ending.is_published { fail Refusal.down }
        send(edit connection, seat, protocol.format_provisional(call.day))

        // The site stays on the line, to be asked again if a silent site turns up.
        endings_heard = ending.number
      }
    }
  }

  protocol.format_final(call.day)
}

// The catch-up made the day final before this question's round was over.
fn is_run_overtaken(call: Call, ticket: Ticket, endings_heard: Int) -> Bool {
  was_stopped = news_for(call, endings_heard) is some(:ended(ending)) and not ending.is_published
  is_final(call.day) and (was_stopped or is_awaited(call, ticket))
}

fn news_for(call: Call, endings_heard: Int) -> News? {
  shared_state.read(Switchboard, board => board.news(call.day, call.name, endings_heard))
}

// Returns none once the day is final.
fn wait_for_news(edit connection: Connection, call: Call, seat: Seat, endings_heard: Int) -> News? {
  connection.mark_idle()
  loop {
    if is_final(call.day) { return none }
    if seat.is_lost() { fail Refusal.busy }
    if news_for(call, endings_heard) is some(news) { return news }
    if listener.is_draining() { fail Refusal.down }
    woken_by = connection.wait_for(
      switchboard.news_of(call.day),
      shutdown_poll,
      () => news_for(call, endings_heard) is not none or has_to_end(call, seat),
    )
    if woken_by is :peer_closed { fail listener.EndReason.closed }
  }
}

fn put_question(edit connection: Connection, call: Call, seat: Seat, request: Request) {
  // An answer only goes to the switchboard once it has passed the checks, and under the caller's
  // name and the ticket of the question that it was sent.
  claim before switchboard.Board.deliver(_, _, day, name, ticket, reply) {
    day == call.day
      and name == call.name
      and ticket == request.ticket
      and request.site.objection(request.question, reply.answer) is none
  }

  question_bytes = send_question(edit connection, seat, request.site, request.question)
  reply = read_reply(
    edit connection,
    seat,
    question_bytes,
    protocol.answer_limits(request.site, request.question),
    switchboard.news_of(call.day),
    () => has_to_end(call, seat) or not is_awaited(call, request.ticket),
  )
  check_answer(call, request.site, request.question, reply.answer)
  is_taken = shared_state.change(
    Switchboard,
    (board, tx) => board.deliver(edit tx, call.day, call.name, request.ticket, reply),
  )
  if not is_taken { fail Refusal.late }
}

fn is_awaited(call: Call, ticket: Ticket) -> Bool {
  shared_state.read(Switchboard, board => board.awaits(call.day, call.name, ticket))
}

// ## A call by CATCHUP

pub fn run_catch_up(edit connection: Connection, call: Call, plan: Plan) -> Text {
  claim never uses Connection.send except [send]
  claim before put_open_question(_, _, _, open, _) {
    open.slot.site == call.name and open.slot.day == call.day
  }

  // It never starts or joins a run.
  claim never uses Switchboard

  if not database.state().has_list(call.day) { return protocol.format_none(call.day) }
  if is_final(call.day) { return protocol.format_final(call.day) }

  seat = seats.sit(call.name, :open(call.day))
  connection.idle_timeout = forever  // Each question has its own deadline.

  // A call keeps to one attempt, since its site may have sent answers in advance.
  attempt = catch_up.latest_attempt(call.day)
  while next_question(edit connection, call, seat, plan) is some(open) and open.attempt == attempt {
    put_open_question(edit connection, call, seat, open, plan) catch Refusal(refusal) {
      if is_final(call.day) { break }
      fail if catch_up.is_latest(attempt) { refusal } else { Refusal.late }
    }
  }

  if is_final(call.day) { protocol.format_final(call.day) } else { protocol.format_wait(call.day) }
}

// If a round has just ended, this waits to see what follows it.
fn next_question(edit connection: Connection, call: Call, seat: Seat, plan: Plan) -> OpenQuestion? {
  connection.mark_idle()
  while not seat.is_lost() and catch_up.is_moving_on(call.day) {
    if listener.is_draining() { fail Refusal.down }
    _ = connection.wait_for(
      switchboard.news_of(call.day),
      shutdown_poll,
      () => seat.is_lost() or not catch_up.is_moving_on(call.day),
    )
  }

  if is_final(call.day) { return none }
  if seat.is_lost() { fail Refusal.busy }
  catch_up.open_question(database.state(), plan, call.day, call.name)
}

fn put_open_question(
  edit connection: Connection,
  call: Call,
  seat: Seat,
  open: OpenQuestion,
  plan: Plan,
) {
  // An answer is only saved once it has passed the checks, and for the question that was sent.
  claim before catch_up.save(_, attempt, slot, reply) {
    attempt == open.attempt
      and slot == open.slot
      and open.site.objection(open.question, reply.answer) is none
  }

  claim if succeeds { catch_up.save returned true }

  question_bytes = send_question(edit connection, seat, open.site, open.question)
  deadline = Clock.monotonic() + plan.round_timeout

  // The read waits on the site's own key, so that one site's answer doesn't wake all the others.
  // A second task passes on the day's news and the deadline.
  news = catch_up.answers_from(call.name)
  reply = tasks.cancel_when(
    () => read_reply(
      edit connection,
      seat,
      question_bytes,
      protocol.answer_limits(open.site, open.question),
      news,
      () => is_over(call, seat, open, deadline),
    ),
    () => {
      _ = switchboard.news_of(call.day)
        .wait_until(plan.round_timeout, () => is_over(call, seat, open, deadline))
      news.wake_all()
      _ = tasks.sleep(forever)  // Returning would cancel the read, and lose its `ERR`.
    },
  )
  if Clock.monotonic() >= deadline { fail Refusal.late }

  check_answer(call, open.site, open.question, reply.answer)
  is_accepted = catch_up.save(plan, open.attempt, open.slot, reply) catch e {
    Log.line("can't save an answer from {call.name} for {call.day}: {e}")
    fail Refusal.down
  }

  if not is_accepted { fail Refusal.late }
}

// This connection can no longer answer the question.
fn is_over(call: Call, seat: Seat, open: OpenQuestion, deadline: MonotonicTime) -> Bool {
  Clock.monotonic() >= deadline
    or has_to_end(call, seat)
    or not catch_up.is_latest(open.attempt)
    or database.state().answers.has(open.slot)
}

// ## A call by RESET

pub fn run_reset(call: Call) -> Text {
  claim before catch_up.save_reset(day, name) { day == call.day and name == call.name }
  claim never uses Switchboard

  if not database.state().has_list(call.day) { return protocol.format_none(call.day) }
  if is_final(call.day) { return protocol.format_final(call.day) }

  is_provisional = catch_up.save_reset(call.day, call.name) catch e {
    Log.line("can't save a reset from {call.name} for {call.day}: {e}")
    fail Refusal.down
  }

  if is_provisional { protocol.format_reset(call.day) } else { protocol.format_final(call.day) }
}

// ## One question and its answer

// Returns how many bytes it took.
fn send_question(edit connection: Connection, seat: Seat, site: Site, question: Question) -> Int {
  var bytes = 0
  protocol.write_question(site, question, piece => {
    bytes += piece.size
    send(edit connection, seat, piece)
  })

  connection.mark_idle()
  bytes
}

// While it waits, it tests `should_give_up` each time that `news` is woken.
fn read_reply(
  edit connection: Connection,
  seat: Seat,
  question_bytes: Int,
  limits: AnswerLimits,
  news: Notify,
  should_give_up: concurrent nonblocking fn() -> Bool,
) -> Reply {
  var bytes = 0, counts = Counts()
  first_line = read_line(edit connection, seat, edit bytes, news, should_give_up)
  head = protocol.parse_answer_head(first_line) else fail Refusal.syntax
  if head.size > limits.counts { fail Refusal.too_large }

  for _ in 0..head.size {
    line = read_line(edit connection, seat, edit bytes, news, should_give_up)
    (file, count) = protocol.parse_count(line) else fail Refusal.syntax
    if bytes > limits.bytes { fail Refusal.too_large }
    if counts.has(file) { fail Refusal.untrue(:repeated) }
    counts[file] = count
  }

  answer = Answer { files_held: head.files_held, counts }
  Reply { answer: Frozen.of(answer), bytes: question_bytes + bytes }
}

// Adds the line's size to `bytes`.
fn read_line(
  edit connection: Connection,
  seat: Seat,
  edit bytes: Int,
  news: Notify,
  should_give_up: concurrent nonblocking fn() -> Bool,
) -> List<u8> {
  line = connection.read_line_or(max_line_size, news, should_give_up)
    else fail if seat.is_lost() { Refusal.busy } else { Refusal.late }

  bytes += line.size + if connection.had_crlf { 2 } else { 1 }
  line
}

fn check_answer(call: Call, site: Site, question: Question, answer: Answer) {
  if site.objection(question, answer) is some(objection) {
    Log.line("refused an answer from {call.name} for {call.day}: {objection.name}")
    fail Refusal.untrue(objection)
  }

  if not config.has_memory_for_growth() { fail Refusal.busy }
}
