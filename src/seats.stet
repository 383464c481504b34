// Shares the listener's connections among the sites. They stay on the line for each provisional
// day, so without a limit, one silent site would soon leave no room for a reader or a new day.
import shared_state { SharedState, Table, Tx, Visitor }
import tasks { Notify }
import time { Date }
import ./switchboard

const closing_seat_lost = Notify.new()

// A call that's closing learns here that it has lost its seat. An open one has its day's news.
pub fn lost_by(site: Str) -> Notify { closing_seat_lost.derive_from_text(site) }

// One open call. A later call has a higher number.
pub data Seat { site: Text, day: Date, number: Int }

// A call that's closing has no day.
pub type Seating {
  per_site: Int,
  days: Table<Text, Table<Int, Date?>> = Table(),  // By site, and then by the seat's number.
  seats_issued: Int = 0,
}

pub shared port Seats = SharedState<Seating>

fn visit_site(edit days: Table<Int, Date?>, edit visitor: Visitor) { days.visit(edit visitor) }

fn Seating.visit_tables(edit self, edit visitor: Visitor) {
  @days.visit_with_rows(edit visitor, visit_site)
}

pub fn new(connections: Size, sites: Size) -> SharedState<Seating> {
  shared_state.new(Seating { per_site: fair_share(connections, sites) }, Seating.visit_tables)
}

fn fair_share(connections: Size, sites: Size) -> Int {
  require sites > 0
  claim result >= 1

  // With every seat taken, all the sites can still call at once.
  claim if connections >= 2 * sites { (result + 1) * sites <= connections }

  spare = max(sites, connections / 4)
  max(1, (connections - spare) / sites)
}

// If that's one too many for the site, it loses the seat that matters least, which may be the new
// one. A day with no list yet matters most, then a later day, and then a later call. A call that's
// closing matters least.
pub fn Seating.sit(
  edit self,
  edit tx: Tx,
  site: Str,
  day: Date,
  has_list: fn(Date) -> Bool,
) -> Seat {
  claim result.site == site and result.day == day

  Seat { site, day, number: @issue(edit tx, site, day, has_list) }
}

// Returns the seat's number. It never costs the site an open call.
pub fn Seating.sit_to_close(edit self, edit tx: Tx, site: Str) -> Int {
  @issue(edit tx, site, none, _ => true)
}

fn Seating.issue(edit self, edit tx: Tx, site: Str, day: Date?, has_list: fn(Date) -> Bool) -> Int {
  @seats_issued += 1
  edit days = @days.get_or_insert(site, Table())
  days.put(@seats_issued, day)
  if days.size() > @per_site {
    lost = days.keys().min_by(number => match days.at(number) {
      none => (0, 0, number)
      some(open) => (if has_list(open) { 1 } else { 2 }, open.day_number(), number)
    }) else panic("the site has just been given a seat")

    tx.wake_all(if days.at(lost) is some(open) { switchboard.news_of(open) } else { lost_by(site) })
    days.remove(lost)
  }

  @seats_issued
}

pub fn Seating.has(self, site: Str, number: Int) -> Bool {
  @days.get(site) is some(days) and days.has(number)
}

pub fn Seating.leave(edit self, site: Str, number: Int) { @days.at_to_edit(site).remove(number) }
