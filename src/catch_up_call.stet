// A call by CATCHUP. It puts the site's open questions to it, and saves each answer.
import tasks
import server/listener { Connection }
import ./archive { database }
import ./catch_up { OpenQuestion }
import ./day_news
import ./interview {
  Call, check_answer, has_to_end, is_final, read_reply, send, send_question, shutdown_poll,
}
import ./plan { Plan }
import ./protocol { Refusal }
import ./seats { Seat }
import ./switchboard { Switchboard }

// Returns the call's last words.
pub fn serve(edit connection: Connection, call: Call, plan: Plan) -> Text {
  claim never uses Connection.send except [send]
  claim before put_open_question(_, _, _, open, _) {
    open.slot.site == call.name and open.slot.day == call.day
  }

  // It never starts or joins a run.
  claim never uses Switchboard

  if not database.state().has_list(call.day) { return protocol.format_none(call.day) }
  if is_final(call.day) { return protocol.format_final(call.day) }

  seat = seats.sit(call.name, :open(call.day))
  connection.idle_timeout = forever  // Each question has its own deadline.

  // A call keeps to one attempt, since its site may have sent answers in advance.
  attempt = catch_up.latest_attempt(call.day)
  while next_question(edit connection, call, seat, plan) is some(open) and open.attempt == attempt {
    put_open_question(edit connection, call, seat, open, plan) catch Refusal(refusal) {
      if is_final(call.day) { break }
      fail if catch_up.is_latest(attempt) { refusal } else { Refusal.late }
    }
  }

  if is_final(call.day) { protocol.format_final(call.day) } else { protocol.format_wait(call.day) }
}

// If a round has just ended, this waits to see what follows it.
fn next_question(edit connection: Connection, call: Call, seat: Seat, plan: Plan) -> OpenQuestion? {
  connection.mark_idle()
  while not seat.is_lost() and catch_up.is_moving_on(call.day) {
    if listener.is_draining() { fail Refusal.down }
    _ = connection.wait_for(
      day_news.for_calls(call.day),
      shutdown_poll,
      () => seat.is_lost() or not catch_up.is_moving_on(call.day),
    )
  }

  if is_final(call.day) { return none }
  if seat.is_lost() { fail Refusal.busy }
  catch_up.open_question(database.state(), plan, call.day, call.name)
}

fn put_open_question(
  edit connection: Connection,
  call: Call,
  seat: Seat,
  open: OpenQuestion,
  plan: Plan,
) {
  // An answer is only saved once it has passed the checks, and for the question that was sent.
  claim before catch_up.save(_, attempt, slot, reply) {
    attempt == open.attempt
      and slot == open.slot
      and open.site.objection(open.question, reply.answer) is none
  }

  claim if succeeds { catch_up.save returned true }

  question_bytes = send_question(edit connection, seat, open.site, open.question)
  deadline = Clock.monotonic() + plan.round_timeout

  // The read waits on the site's own key, so that one site's answer doesn't wake all the others.
  // A second task passes on the day's news and the deadline.
  news = catch_up.answers_from(call.name)
  reply = tasks.cancel_when(
    () => read_reply(
      edit connection,
      seat,
      question_bytes,
      protocol.answer_limits(open.site, open.question),
      news,
      () => is_over(call, seat, open, deadline),
    ),
    () => {
      _ = day_news.for_calls(call.day)
        .wait_until(plan.round_timeout, () => is_over(call, seat, open, deadline))
      news.wake_all()
      _ = tasks.sleep(forever)  // Returning would cancel the read, and lose its `ERR`.
    },
  )
  if Clock.monotonic() >= deadline { fail Refusal.late }

  check_answer(call, open.site, open.question, reply.answer)
  is_accepted = catch_up.save(plan, open.attempt, open.slot, reply) catch e {
    Log.line("can't save an answer from {call.name} for {call.day}: {e}")
    fail Refusal.down
  }

  if not is_accepted { fail Refusal.late }
}

// This connection can no longer answer the question.
fn is_over(call: Call, seat: Seat, open: OpenQuestion, deadline: MonotonicTime) -> Bool {
  Clock.monotonic() >= deadline
    or has_to_end(call, seat)
    or not catch_up.is_latest(open.attempt)
    or database.state().answers.has(open.slot)
}
