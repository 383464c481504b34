// A call by SITE. It starts or joins the day's run, and stays on the line until the day is final.
import shared_state
import server/listener { Connection }
import ./day_news
import ./interview {
  Call, check_answer, has_to_end, is_final, read_reply, send, send_question, shutdown_poll,
}
import ./protocol { Refusal }
import ./seats { Seat }
import ./switchboard { News, PostedQuestion, Switchboard, Ticket }

// Returns the call's last words.
pub fn serve(edit connection: Connection, call: Call) -> Text {
  claim never uses Connection.send except [send]
  claim before put_question(_, answering, _, _) { answering == call }

  if is_final(call.day) { return protocol.format_final(call.day) }

  seat = seats.sit(call.name, :open(call.day))
  if seat.is_lost() { fail Refusal.busy }
  var endings_heard = shared_state.change(
    Switchboard,
    (board, tx) => board.call(edit tx, call.day, call.name),
  ) else fail Refusal.busy

  connection.idle_timeout = forever  // Each round has its own deadline.
  while wait_for_news(edit connection, call, seat, endings_heard) is some(news) {
    match news {
      :asked(posted) => put_question(edit connection, call, seat, posted) catch Refusal(refusal) {
        if not is_run_overtaken(call, posted.ticket, endings_heard) { fail refusal }
      }
      :ended(ending) => {
        if not ending.is_published { fail Refusal.down }
        send(edit connection, seat, protocol.format_provisional(call.day))

        // The site stays on the line, to be asked again if a silent site turns up.
        endings_heard = ending.number
      }
    }
  }

  protocol.format_final(call.day)
}

// The catch-up made the day final before this question's round was over.
fn is_run_overtaken(call: Call, ticket: Ticket, endings_heard: Int) -> Bool {
  was_stopped = news_for(call, endings_heard) is some(:ended(ending)) and not ending.is_published
  is_final(call.day) and (was_stopped or is_awaited(call, ticket))
}

fn news_for(call: Call, endings_heard: Int) -> News? {
  shared_state.read(Switchboard, board => board.news(call.day, call.name, endings_heard))
}

// Returns none once the day is final.
fn wait_for_news(edit connection: Connection, call: Call, seat: Seat, endings_heard: Int) -> News? {
  connection.mark_idle()
  loop {
    if is_final(call.day) { return none }
    if seat.is_lost() { fail Refusal.busy }
    if news_for(call, endings_heard) is some(news) { return news }
    if listener.is_draining() { fail Refusal.down }
    woken_by = connection.wait_for(
      day_news.for_calls(call.day),
      shutdown_poll,
      () => news_for(call, endings_heard) is not none or has_to_end(call, seat),
    )
    if woken_by is :peer_closed { fail listener.EndReason.closed }
  }
}

fn put_question(edit connection: Connection, call: Call, seat: Seat, posted: PostedQuestion) {
  // An answer only goes to the switchboard once it has passed the checks, and under the caller's
  // name and the ticket of the question that it was sent.
  claim before switchboard.Board.deliver(_, _, day, name, ticket, reply) {
    day == call.day
      and name == call.name
      and ticket == posted.ticket
      and posted.site.objection(posted.question, reply.answer) is none
  }

  question_bytes = send_question(edit connection, seat, posted.site, posted.question)
  reply = read_reply(
    edit connection,
    seat,
    question_bytes,
    protocol.answer_limits(posted.site, posted.question),
    day_news.for_calls(call.day),
    () => has_to_end(call, seat) or not is_awaited(call, posted.ticket),
  )
  check_answer(call, posted.site, posted.question, reply.answer)
  is_taken = shared_state.change(
    Switchboard,
    (board, tx) => board.deliver(edit tx, call.day, call.name, posted.ticket, reply),
  )
  if not is_taken { fail Refusal.late }
}

fn is_awaited(call: Call, ticket: Ticket) -> Bool {
  shared_state.read(Switchboard, board => board.awaits(call.day, call.name, ticket))
}
