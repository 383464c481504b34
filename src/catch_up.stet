// Each provisional day's catch-up: a run's three rounds with no deadline, which the sites can
// answer one at a time. The archive has the answers. This keeps the questions that follow from
// them, and moves on whenever a round has all its answers.
import shared_state { SharedState, Table, Visitor }
import tasks { Notify }
import time { Date }
import server/rules
import server/saved_state
import ./answers { Slot }
import ./archive { Archive, database }
import ./coordinator { Plan }
import ./replay { Unfinished }
import ./site { Question, Site }
import ./switchboard { Addressed, Reply }

// A save can take effect without its caller learning of it, so the rounds are also polled.
const poll_interval = 1s
const max_retry_delay = 1m

const round_answered = Notify.new()
const site_answered = Notify.new()

pub fn answers_from(name: Str) -> Notify { site_answered.derive_from_text(name) }

pub data OpenQuestion { slot: Slot, site: Frozen<Site>, question: Question }

// The questions are by site name, and include those that have been answered.
data Round { number: Int, questions: Map<Text, Addressed> }

data Retry { at: MonotonicTime, delay: Duration }

pub type Agenda {
  rounds: Table<Date, Frozen<Round>> = Table(),  // A day that isn't here is in round 1.
  retries: Table<Date, Retry> = Table(),         // A day that failed to move on asks nothing.
}

pub shared port CatchUps = SharedState<Agenda>

fn Agenda.visit_tables(edit self, edit visitor: Visitor) {
  @rounds.visit(edit visitor)
  @retries.visit(edit visitor)
}

pub fn new() -> SharedState<Agenda> { shared_state.new(Agenda {}, Agenda.visit_tables) }

fn later_round(day: Date) -> Frozen<Round>? {
  shared_state.read(CatchUps, agenda => copy agenda.rounds.get(day))
}

fn retry_for(day: Date) -> Retry? {
  shared_state.read(CatchUps, agenda => agenda.retries.get(day))
}

// ## For a connection

pub fn round_number(day: Date) -> Int { later_round(day)?.number else 1 }

// `name` has to be one of the sites that the day needs, as every site with a token is.
pub fn open_question(archive: Archive, plan: Plan, day: Date, name: Str) -> OpenQuestion? {
  // A question that has a saved answer is never asked again.
  claim if result is some(open) {
    open.slot.day == day and open.slot.site == name and not archive.answers.has(open.slot)
  }

  if not archive.is_provisional(day) or retry_for(day) is not none { return none }
  round = later_round(day)
  slot = Slot { day, round: round?.number else 1, site: name }
  if archive.answers.has(slot) { return none }
  if round is some(later) {
    item = try later.questions.get(name)
    return OpenQuestion { slot, site: item.site, question: item.question }
  }

  OpenQuestion { slot, site: Frozen.of(Site.new()), question: :leaders(plan.size) }
}

// The days that have a question open for this site, oldest first.
pub fn days_owed(archive: Archive, plan: Plan, name: Str) -> List<Date> {
  archive.days().filter(day => open_question(archive, plan, day, name) is not none)
}

// The sites that have a question open, in byte order.
pub fn awaited_sites(archive: Archive, plan: Plan, day: Date) -> List<Text> {
  terms = archive.terms_for(day, plan.site_names, plan.size)
  terms.site_names.filter(name => open_question(archive, plan, day, name) is not none)
}

// Returns false if the question has been answered on another connection, or the day is final.
pub fn save(plan: Plan, slot: Slot, reply: Reply) -> Bool {
  claim before Archive.accept(_, saved_slot, saved, _, _) {
    saved_slot == slot and identical(saved, reply)
  }

  claim if succeeds { saved_state.Database.change returned _ }

  is_accepted = database.change(
    rules.no_caller(),
    (archive, _) => archive.accept(slot, reply, plan.site_names, plan.size),
  )
  answers_from(slot.site).wake_all()
  if is_round_over(slot.day) { round_answered.wake_all() }
  is_accepted
}

// The next round's questions, or the final list, are about to come. `news_of` tells when they have.
pub fn is_moving_on(day: Date) -> Bool { is_round_over(day) and retry_for(day) is none }

fn is_round_over(day: Date) -> Bool {
  archive = database.state()
  terms = archive.answers.terms_of(day) else return false
  asked = later_round(day)?.questions.size else terms.site_names.size
  archive.answers.count(day, round_number(day)) == asked
}

// ## Moving on

// Brings each catch-up back to where it was, before any site can call.
pub fn resume(plan: Plan) {
  for day in database.state().answers.days() {
    if is_outdated(plan, day) or is_round_over(day) { move_on(plan, day) }
  }
}

fn is_outdated(plan: Plan, day: Date) -> Bool {
  database.state().is_outdated(day, plan.site_names, plan.size)
}

pub fn serve(plan: Plan) {
  while not tasks.is_canceled() {
    for day in due_days() { move_on(plan, day) }
    forget_final_days()
    _ = round_answered.wait_until(poll_interval, () => not due_days().is_empty())
  }
}

fn due_days() -> List<Date> {
  now = Clock.monotonic()
  to_retry = shared_state.read(
    CatchUps,
    agenda => agenda.retries.keys().filter(day => agenda.retries.at(day).at <= now),
  )
  database.state().answers.days().filter(is_moving_on) + to_retry
}

fn forget_final_days() {
  archive = database.state()
  shared_state.change(CatchUps, (agenda, _) => {
    for day in agenda.rounds.keys() + agenda.retries.keys() {
      if not archive.is_final(day) { continue }
      agenda.rounds.remove(day)
      agenda.retries.remove(day)
    }
  })
}

fn move_on(plan: Plan, day: Date) {
  has_moved = tasks.isolated(() => try_to_move_on(plan, day)) catch stop {
    Log.line("the catch-up for {day} was stopped: {stop}")
    false
  }

  if has_moved {
    shared_state.change(CatchUps, (agenda, _) => agenda.retries.remove(day))
  } else {
    delay = retry_for(day).map(last => min(last.delay * 2, max_retry_delay)) else poll_interval
    retry = Retry { at: Clock.monotonic() + delay, delay }
    shared_state.change(CatchUps, (agenda, _) => agenda.retries.put(day, retry))
  }

  // If the day is now final, that also ends its calls by SITE, and any run.
  switchboard.news_of(day).wake_all()
  switchboard.answers_for(day).wake_all()
}

// Opens the next round that has any questions, or else publishes the final list.
fn try_to_move_on(plan: Plan, day: Date) -> Bool {
  // What's saved for the day is the list that was found for it.
  claim before Archive.publish(_, saved_day, published) {
    saved_day == day
      and any replay.find_list(_, asked, _) returned found { asked == day and found == published }
  }

  // That list counts every site that the day needs.
  claim before replay.find_list(_, _, used) {
    any Archive.terms_for(_, asked, listed, size) returned needed {
      asked == day and listed == plan.site_names and size == plan.size and used == needed
    }
  }

  if is_outdated(plan, day) and not try_to_start_again(plan, day) { return false }

  saved = database.state()
  terms = saved.terms_for(day, plan.site_names, plan.size)
  list = replay.find_list(saved.answers, day, terms) catch e {
    Unfinished(next) = e else return false
    open_round(day, next.round, next.questions)
    return true
  }

  database.change(rules.no_caller(), (archive, tx) => {
    tx.allow_when_full()  // Nothing else would free the room that the answers take.
    archive.publish(day, list)
  }) catch e {
    Log.line("can't save the list for {day}: {e}")
    open_round(day, list.rounds.size, [])  // After a restart, it would seem to be in round 1.
    return false
  }

  Log.line("the catch-up for {day} ended")
  true
}

fn try_to_start_again(plan: Plan, day: Date) -> Bool {
  database.change(rules.no_caller(), (archive, _) => {
    archive.drop_outdated(day, plan.site_names, plan.size)
  }) catch e {
    Log.line("can't start the catch-up for {day} again: {e}")
    return false
  }

  Log.line("the catch-up for {day} starts again, since --top or its sites have changed")
  true
}

fn open_round(day: Date, number: Int, addressed: [Addressed]) {
  questions = Map.of(addressed, item => (copy item.name, copy item))
  round = Frozen.of(Round { number, questions })
  shared_state.change(CatchUps, (agenda, _) => agenda.rounds.put(day, round))
}
