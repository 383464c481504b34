const day = Date { year: 2027, month: 1, day: 6 }

fn reply(bytes: Int) -> Reply {
  Reply { answer: Frozen.of(Answer { files_held: 0, counts: Map() }), bytes }
}

// Asks oslo and lima, and returns the round's ticket.
fn ask_both(edit board: Board, edit tx: Tx) -> Ticket {
  questions = ["oslo", "lima"].map(name => {
    Addressed { name, site: Frozen.of(Site.new()), question: :leaders(1) }
  })

  board.open_round(edit tx, day, questions)
  :asked(request) = (board.news(day, "oslo", board.runs_ended(day)) else panic("no news"))
    else panic("oslo wasn't asked")
  request.ticket
}

test "calls about one day share one run" {
  var board = Board {}, tx = Tx.for_test()
  for name in ["oslo", "lima", "oslo"] { expect board.call(edit tx, day, name) == 0 }
  expect board.take_queued() == day
  expect board.take_queued() is none
}

test "a site's answer is taken once, and only in its own round" {
  var board = Board {}, tx = Tx.for_test()
  _ = board.call(edit tx, day, "oslo")
  first = ask_both(edit board, edit tx)
  expect board.deliver(edit tx, day, "oslo", first, reply(1))
  expect not board.deliver(edit tx, day, "oslo", first, reply(2))
  expect not board.is_answered(day)
  expect board.close_round(edit tx, day).map((name, given) => (name, given.bytes)) == [("oslo", 1)]
  expect not board.deliver(edit tx, day, "lima", first, reply(3))

  second = ask_both(edit board, edit tx)
  expect not board.deliver(edit tx, day, "lima", first, reply(4))
  for name in ["oslo", "lima"] { expect board.deliver(edit tx, day, name, second, reply(5)) }
  expect board.is_answered(day)
}

test "a site hears of an ending only if it called before it" {
  var board = Board {}, tx = Tx.for_test()
  _ = board.call(edit tx, day, "oslo")
  board.end_run(edit tx, day, is_published: true)
  expect board.news(day, "oslo", 0) is some(:ended(Ending { number: 1, is_published: true }))
  expect board.call(edit tx, day, "lima") == 1
  expect board.news(day, "lima", 1) is none
}

test "a site that has started too many runs can still join another's" {
  var board = Board {}, tx = Tx.for_test()
  for number in 1..=4 {
    expect board.call(edit tx, day.with_day(number), "oslo") == 0
  }

  expect board.call(edit tx, day, "oslo") is none
  expect board.call(edit tx, day, "lima") == 0
  expect board.call(edit tx, day, "oslo") == 0
}
