// Shares the listener's connections among the sites. They stay on the line for each provisional
// day, so without a limit, one silent site would soon leave no room for a reader or a new day.
import shared_state { SharedState, Table, Tx, Visitor }
import tasks { Notify }
import time { Date }
import ./archive { database }
import ./day_news

// What a call needs its seat for.
pub type Purpose = open(day: Date) | closing

// ## One call's seat

// However the call ends, this gives its seat back. A later seat has a higher number.
pub unique type Seat { site: Text, purpose: Purpose, number: Int } cleanup leave(site, number)

// If that's one too many for the site, it loses the seat that matters least, which may be this one.
pub fn sit(site: Str, purpose: Purpose) -> Seat {
  claim result.site == site and result.purpose == purpose

  lists = database.state()
  number = shared_state.change(
    Seats,
    (seating, tx) => seating.add(edit tx, site, purpose, day => lists.has_list(day)),
  )
  Seat { site, purpose, number }
}

fn leave(site: Str, number: Int) {
  shared_state.change(Seats, (seating, _) => seating.remove(site, number))
}

pub fn Seat.is_lost(self) -> Bool {
  not shared_state.read(Seats, seating => seating.has(@site, @number))
}

pub fn Seat.wait_until_lost(self) {
  _ = news_of_loss(@site, @purpose).wait_until(forever, () => @is_lost())
}

const closing_seat_lost = Notify.new()

// An open call is already waiting on its day's news, so it learns of a lost seat there too.
fn news_of_loss(site: Str, purpose: Purpose) -> Notify {
  match purpose {
    :open(day) => day_news.for_calls(day)
    :closing => closing_seat_lost.derive_from_text(site)
  }
}

// ## Every site's share

// One site's seats, by number.
type Share = Table<Int, Purpose>

pub type Seating { per_site: Int, shares: Table<Text, Share> = Table(), seats_issued: Int = 0 }

pub shared port Seats = SharedState<Seating>

fn visit_share(edit share: Share, edit visitor: Visitor) { share.visit(edit visitor) }

fn Seating.visit_tables(edit self, edit visitor: Visitor) {
  @shares.visit_with_rows(edit visitor, visit_share)
}

pub fn new(connections: Size, sites: Size) -> SharedState<Seating> {
  shared_state.new(Seating { per_site: fair_share(connections, sites) }, Seating.visit_tables)
}

fn fair_share(connections: Size, sites: Size) -> Int {
  require sites > 0
  claim result >= 1

  // With every seat taken, all the sites can still call at once.
  claim if connections >= 2 * sites { (result + 1) * sites <= connections }

  spare = max(sites, connections / 4)
  max(1, (connections - spare) / sites)
}

// Returns the new seat's number.
fn Seating.add(
  edit self,
  edit tx: Tx,
  site: Str,
  purpose: Purpose,
  has_list: fn(Date) -> Bool,
) -> Int {
  @seats_issued += 1
  edit share = @shares.get_or_insert(site, Table())
  share.put(@seats_issued, purpose)
  if share.size() > @per_site {
    lost = least_needed(share, has_list) else panic("the site has just been given a seat")
    tx.wake_all(news_of_loss(site, share.at(lost)))
    share.remove(lost)
  }

  @seats_issued
}

// A call that's closing matters least, so it never costs the site an open one. Of the open calls, a
// day with no list yet matters most, then a later day, and then a later call.
fn least_needed(share: Share, has_list: fn(Date) -> Bool) -> Int? {
  var closing = List<Int>(), open = List<(Date, Int)>()
  share.each((number, purpose) => match purpose {
    :open(day) => open.push((day, number))
    :closing => closing.push(number)
  })

  closing.min() else open.min_by(((day, number)) => (not has_list(day), day, number))?.1
}

fn Seating.has(self, site: Str, number: Int) -> Bool {
  @shares.get(site) is some(share) and share.has(number)
}

fn Seating.remove(edit self, site: Str, number: Int) { @shares.at_to_edit(site).remove(number) }
