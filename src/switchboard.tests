import ./exchange { Addressed, Reply }
import ./site { Answer }

const day = Date { year: 2027, month: 1, day: 6 }

fn reply(bytes: Int) -> Reply {
  Reply { answer: Frozen.of(Answer { files_held: 0, counts: Map() }), bytes }
}

fn questions_for_both() -> List<Addressed> {
  ["oslo", "lima"].map(name => {
    Addressed { name, site: Frozen.of(Site.new()), question: :leaders(1) }
  })
}

// Asks oslo and lima, and returns the round's ticket.
fn ask_both(edit board: Board, edit tx: Tx) -> Ticket {
  board.open_round(edit tx, day, questions_for_both())
  :asked(posted) = (board.news(day, "oslo", board.runs_ended(day)) else panic("no news"))
    else panic("oslo wasn't asked")
  posted.ticket
}

test "calls about one day share one run" {
  var board = Board {}, tx = Tx.for_test()
  for name in ["oslo", "lima", "oslo"] { expect board.call(edit tx, day, name) == 0 }
  expect board.take_queued() == day
  expect board.take_queued() is none
}

test "a site's answer is taken once, and only in its own round" {
  var board = Board {}, tx = Tx.for_test()
  _ = board.call(edit tx, day, "oslo")
  first = ask_both(edit board, edit tx)
  expect board.deliver(edit tx, day, "oslo", first, reply(1))
  expect not board.deliver(edit tx, day, "oslo", first, reply(2))
  expect not board.is_answered(day)
  expect board.close_round(edit tx, day).map((name, given) => (name, given.bytes)) == [("oslo", 1)]
  expect not board.deliver(edit tx, day, "lima", first, reply(3))

  second = ask_both(edit board, edit tx)
  expect not board.deliver(edit tx, day, "lima", first, reply(4))
  for name in ["oslo", "lima"] { expect board.deliver(edit tx, day, name, second, reply(5)) }
  expect board.is_answered(day)
}

test "a site hears of an ending only if it called before it" {
  var board = Board {}, tx = Tx.for_test()
  _ = board.call(edit tx, day, "oslo")
  board.end_run(edit tx, day, is_published: true)
  expect board.news(day, "oslo", 0) is some(:ended(Ending { number: 1, is_published: true }))
  expect board.call(edit tx, day, "lima") == 1
  expect board.news(day, "lima", 1) is none
}

test "a site that has started too many runs can still join another's" {
  var board = Board {}, tx = Tx.for_test()
  for number in 1..=4 {
    expect board.call(edit tx, day.with_day(number), "oslo") == 0
  }

  expect board.call(edit tx, day, "oslo") is none
  expect board.call(edit tx, day, "lima") == 0
  expect board.call(edit tx, day, "oslo") == 0
}

type Caller = lima | oslo
type DayOfMonth = Int where 1 <= it <= 10
type Step = call(Caller, DayOfMonth) | time_out(DayOfMonth) | end(DayOfMonth)

// The coordinator has just enough workers for that many, so a further run would wait for one.
test "no site ever has more than four runs to its name" (steps: List<Step>) {
  var board = Board {}, tx = Tx.for_test()
  for number in 1..=3 { _ = board.call(edit tx, day.with_day(number), "oslo") }
  for step in steps {
    match step {
      :call(caller, number) => { _ = board.call(edit tx, day.with_day(number), caller.name) }
      :time_out(number) => if board.runs.has(day.with_day(number)) {
        board.open_round(edit tx, day.with_day(number), questions_for_both())
        _ = board.close_round(edit tx, day.with_day(number))
      }
      :end(number) => if board.runs.has(day.with_day(number)) {
        board.end_run(edit tx, day.with_day(number), is_published: true)
      }
    }

    for caller in Caller.all {
      expect board.runs.count((_, run) => run.starter == caller.name) <= 4
    }
  }
}
