// Shares the listener's connections among the sites. They stay on the line for each provisional
// day, so without a limit, one silent site would soon leave no room for a reader or a new day.
import shared_state { SharedState, Table, Tx, Visitor }
import time { Date }
import ./switchboard

// One open call. A later call has a higher number.
pub data Seat { site: Text, day: Date, number: Int }

pub type Seating {
  per_site: Int,
  days: Table<Text, Table<Int, Date>> = Table(),  // By site, and then by the seat's number.
  seats_issued: Int = 0,
}

pub shared port Seats = SharedState<Seating>

fn visit_site(edit days: Table<Int, Date>, edit visitor: Visitor) { days.visit(edit visitor) }

fn Seating.visit_tables(edit self, edit visitor: Visitor) {
  @days.visit_with_rows(edit visitor, visit_site)
}

pub fn new(connections: Size, sites: Size) -> SharedState<Seating> {
  shared_state.new(Seating { per_site: fair_share(connections, sites) }, Seating.visit_tables)
}

fn fair_share(connections: Size, sites: Size) -> Int {
  require sites > 0
  claim result >= 1

  // With every seat taken, all the sites can still call at once.
  claim if connections >= 2 * sites { (result + 1) * sites <= connections }

  spare = max(sites, connections / 4)
  max(1, (connections - spare) / sites)
}

// If that's one too many for the site, it loses the seat that matters least, which may be the new
// one. A day with no list yet matters most, then a later day, and then a later call.
pub fn Seating.sit(
  edit self,
  edit tx: Tx,
  site: Str,
  day: Date,
  has_list: fn(Date) -> Bool,
) -> Seat {
  claim result.site == site and result.day == day

  @seats_issued += 1
  seat = Seat { site, day, number: @seats_issued }
  edit days = @days.get_or_insert(site, Table())
  days.put(seat.number, day)
  if days.size() > @per_site {
    lost = days.keys().min_by(number => (not has_list(days.at(number)), days.at(number), number))
      else panic("the site has just been given a seat")
    tx.wake_all(switchboard.news_of(days.at(lost)))
    days.remove(lost)
  }

  seat
}

pub fn Seating.has(self, seat: Seat) -> Bool {
  @days.get(seat.site) is some(days) and days.has(seat.number)
}

pub fn Seating.leave(edit self, seat: Seat) { @days.at_to_edit(seat.site).remove(seat.number) }
