// Runs the rounds for each day that a site has called about, and publishes the list.
import shared_state
import tasks
import time { Date }
import server/listener
import server/rules
import server/saved_state
import ./archive { TopList, Traffic, database }
import ./day_news
import ./exchange { Addressed, Reply }
import ./plan { Plan }
import ./ranking
import ./rounds { Stopping, has_missed_a_question, is_missed }
import ./site { Answer, Counts, Question, Site }
import ./summary
import ./switchboard { Switchboard }

pub fn serve(plan: Plan) {
  tasks.workers(
    max_tasks: plan.site_names.size * switchboard.max_runs_per_site,
    () => switchboard.run_queued.wait_for_item(
      () => shared_state.change(Switchboard, (board, _) => board.take_queued())
    ),
    day => {
      is_published = tasks.isolated(() => try_to_publish(plan, day)) catch stop {
        Log.line("the rounds for {day} were stopped: {stop}")
        false
      }

      shared_state.change(Switchboard, (board, tx) => board.end_run(edit tx, day, is_published))
    },
  )
}

fn try_to_publish(plan: Plan, day: Date) -> Bool {
  // What's saved for the day is the list that was found for it, and success means that it's saved.
  claim before archive.Archive.publish(_, saved_day, saved) {
    saved_day == day and any run_rounds(_, asked) returned found { asked == day and found == saved }
  }

  claim if result { saved_state.Database.change returned _ }

  // The run asks every site that the day needs.
  claim before run_rounds(used, _) {
    any archive.Archive.sites_for(_, asked, listed) returned names {
      asked == day and listed == plan.site_names and used.site_names == names
    }
  }

  site_names = database.state().sites_for(day, plan.site_names)
  list = run_rounds(Plan { ..plan, site_names }, day) catch Stopping(_) { return false }
  database.change(rules.no_caller(), (archive, _) => archive.publish(day, list)) catch e {
    Log.line("can't save the list for {day}: {e}")
    return false
  }

  Log.line("the rounds for {day} ended, with {list.silent_sites.size} of the sites silent")
  true
}

fn run_rounds(plan: Plan, day: Date) -> TopList {
  // ## The promises

  // If the sites did as they were asked, a final list is the sum of their full counts.
  claim if succeeds and result.is_final() {
    every full: List<Counts> {
      if full.size == plan.site_names.size and rounds.all_have_obeyed(full) {
        ranking.is_top_list(result.entries, plan.size, file => rounds.total(full, file))
      }
    }
  }

  // A list is final only if every question that went to the switchboard had a reply from its site.
  claim if succeeds and result.is_final() { all_have_replied() }

  // It names exactly the sites that left a question unanswered. A list that names none is final.
  claim if succeeds {
    every name: Text {
      result.silent_sites.has(name) == any at in 0..plan.site_names.size {
        plan.site_names[at] == name and has_missed_a_question(at)
      }
    }
  }

  // There are three rounds at most.
  claim relay.calls.size <= 3

  // ## The steps toward other functions' promises

  // It has just the entries that `find_top` found, so those promises cover a provisional list too.
  claim if succeeds {
    any rounds.find_top(count, size, _) returned outcome {
      count == plan.site_names.size and size == plan.size and outcome.entries == result.entries
    }
  }

  // A provisional list keeps all its sites, so `Archive.sites_for` gives them to a later run.
  claim if succeeds {
    result.is_final() or every name in plan.site_names { result.needs(name) }
  }

  var traffic = List<Traffic>()
  outcome = rounds.find_top(plan.site_names.size, plan.size, (sites, questions) => {
    relay(plan, day, sites, questions, edit traffic)
  })

  prove all_have_replied() or any relay(_, _, _, questions, _) returned answers {
    any at in 0..plan.site_names.size { is_missed(questions, answers, at) }
  }

  // Naming the site that missed a question keeps the search short.
  prove all_have_replied() or any at in 0..plan.site_names.size { has_missed_a_question(at) }
  prove every at in 0..plan.site_names.size {
    if has_missed_a_question(at) { outcome.sites.any(site => site.is_silent) }
  } by {
    prove outcome.sites[at].is_silent
  }

  list = summary.summarize(plan.site_names, outcome, traffic)

  // The first two promises both rest on this, and are much slower to prove without it.
  prove list.is_final() == every at in 0..plan.site_names.size { not has_missed_a_question(at) }
  list
}

// Puts one round's questions to the sites by name, and adds what it cost to `traffic`.
fn relay(
  plan: Plan,
  day: Date,
  sites: [Site],
  questions: [Question?],
  edit traffic: List<Traffic>,
) -> List<Frozen<Answer>?> {
  claim ask.calls.size <= 1

  // Each site's question goes out under its name, and its answer is the reply with that name.
  claim if succeeds {
    last ask(day, addressed, _) returned replies
      and exchange.is_addressed(addressed, plan.site_names, sites, questions)
      and result.size == plan.site_names.size
      and every at, name in plan.site_names { identical(result[at], replies.get(name)?.answer) }
  }

  claim if succeeds {
    all_have_replied() or any at in 0..plan.site_names.size { is_missed(questions, result, at) }
  }

  timeout = if traffic.is_empty() { plan.call_window } else { plan.round_timeout }
  addressed = exchange.address(plan.site_names, sites, questions)
  replies = ask(day, addressed, timeout)
  traffic.push(Traffic {
    sites_asked: addressed.size,
    counts: replies.values().sum(reply => reply.answer.counts.size),
    bytes: replies.values().sum(reply => reply.bytes),
  })

  plan.site_names.map(name => replies.get(name)?.answer)
}

// So far, every question that went to the switchboard has had a reply from its site.
spec fn all_have_replied() -> Bool {
  every ask(_, addressed, _) returned replies {
    every item in addressed { replies.has(item.name) }
  }
}

// Returns the replies that came in time, by site name.
fn ask(day: Date, questions: [Addressed], timeout: Duration) -> Map<Text, Reply> {
  // The switchboard gets these very questions, for this day.
  claim before switchboard.Board.open_round(_, _, opened, posted) {
    opened == day and identical(posted, questions)
  }

  claim before switchboard.Board.close_round(_, _, closed) { closed == day }

  shared_state.change(Switchboard, (board, tx) => board.open_round(edit tx, day, questions))
  has_ended_early = day_news.for_run(day).wait_until(timeout, () => {
    database.state().is_final(day)
      or shared_state.read(Switchboard, board => board.is_answered(day))
  })

  // The day's catch-up got there first, and the sites are hanging up.
  if database.state().is_final(day) { fail Stopping {} }

  // During a shutdown, a site's silence says nothing about that site.
  if not has_ended_early and (tasks.is_canceled() or listener.is_stopping()) { fail Stopping {} }
  shared_state.change(Switchboard, (board, tx) => board.close_round(edit tx, day))
}
