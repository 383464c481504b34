// Runs the rounds for each day that a site has called about, and publishes the list.
import shared_state
import tasks
import time { Date }
import server/listener
import server/rules
import ./archive { TopList, Traffic, database }
import ./ranking { ListSize }
import ./rounds { Outcome, Stopping }
import ./site { Question, Site }
import ./switchboard { Addressed, Switchboard }

pub data Plan {
  site_names: List<Text>,
  size: ListSize,
  call_window: Duration,    // For round 1, from the first call.
  round_timeout: Duration,  // For each later round.
}

pub fn serve(plan: Plan) {
  tasks.workers(
    max_tasks: plan.site_names.size * switchboard.max_runs_per_site,
    () => switchboard.run_queued.wait_for_item(
      () => shared_state.change(Switchboard, (board, _) => board.take_queued())
    ),
    day => {
      is_published = tasks.isolated(() => try_to_publish(plan, day)) catch stop {
        Log.line("the rounds for {day} were stopped: {stop}")
        false
      }

      shared_state.change(Switchboard, (board, tx) => board.end_run(edit tx, day, is_published))
    },
  )
}

fn try_to_publish(plan: Plan, day: Date) -> Bool {
  list = find_list(plan, day) catch Stopping(_) { return false }
  database.change(rules.no_caller(), (archive, _) => archive.publish(day, list)) catch e {
    Log.line("can't save the list for {day}: {e}")
    return false
  }

  Log.line("the rounds for {day} ended, with {list.silent_sites.size} of the sites silent")
  true
}

fn find_list(plan: Plan, day: Date) -> TopList {
  var traffic = List<Traffic>()
  outcome = rounds.find_top(plan.site_names.size, plan.size, (sites, questions) => {
    timeout = if traffic.is_empty() { plan.call_window } else { plan.round_timeout }
    addressed = address(plan.site_names, sites, questions)
    replies = ask(day, addressed, timeout)
    traffic.push(Traffic {
      sites_asked: addressed.size,
      counts: replies.values().sum(reply => reply.answer.counts.size),
      bytes: replies.values().sum(reply => reply.bytes),
    })

    plan.site_names.map(name => replies.get(name)?.answer)
  })

  summarize(plan.site_names, outcome, traffic)
}

fn address(names: [Text], sites: [Site], questions: [Question?]) -> List<Addressed> {
  var addressed = List<Addressed>()
  for at, name in names {
    question = questions[at] else continue
    addressed.push(Addressed { name, site: Frozen.of(sites[at]), question })
  }

  addressed
}

// Returns the replies that came in time, by site name.
fn ask(day: Date, questions: [Addressed], timeout: Duration) -> Map<Text, switchboard.Reply> {
  shared_state.change(Switchboard, (board, tx) => board.open_round(edit tx, day, questions))
  is_answered = switchboard.answers_for(day)
    .wait_until(timeout, () => shared_state.read(Switchboard, board => board.is_answered(day)))

  // During a shutdown, a site's silence says nothing about that site.
  if not is_answered and (tasks.is_canceled() or listener.is_stopping()) { fail Stopping {} }
  shared_state.change(Switchboard, (board, tx) => board.close_round(edit tx, day))
}

fn summarize(names: [Text], outcome: Outcome, traffic: [Traffic]) -> TopList {
  require names.size == outcome.sites.size
  claim result.entries == outcome.entries
  claim result.is_final() == not outcome.sites.any(site => site.is_silent)

  var silent_sites = List<Text>()
  for at, site in outcome.sites {
    if site.is_silent { silent_sites.push(names[at]) }
  }

  TopList {
    entries: outcome.entries,
    silent_sites,
    threshold: outcome.threshold,
    rounds: traffic,
    full_counts: outcome.sites.sum(site => site.files_held else 0),
  }
}
