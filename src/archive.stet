// The published lists, one for each day, and the answers to the provisional days' catch-ups.
// They're saved, and outlast a restart.
import time { Date }
import server/saved_state
import server/store
import ./answers { Attempt, SavedAnswers, Slot, Terms }
import ./exchange { Reply }
import ./ranking { Entry, ListSize }

// What one round cost. The bytes are those of the accepted answers and of their questions.
pub data Traffic { sites_asked: Int = 0, counts: Int = 0, bytes: Int = 0 }

pub data TopList {
  entries: List<Entry>,
  silent_sites: List<Text>,
  threshold: Int,
  rounds: List<Traffic>,
  full_counts: Int,              // How many counts the sites that answered would have sent in full.
  other_sites: List<Text> = [],  // Those that weren't silent. Only a provisional list needs them.
  has_every_file: Bool = false,  // No file was left out for lack of room. Older lists lack this.
}

pub fn TopList.is_final(self) -> Bool { @silent_sites.is_empty() }

// The figures tell of some lists that were saved before `has_every_file` was.
pub fn TopList.is_known_to_have_every_file(self) -> Bool {
  @has_every_file or @full_counts == @entries.size
}

pub type Archive {
  lists: store.Table<Date, TopList> = store.Table(),
  pub readonly answers: SavedAnswers = SavedAnswers.new(),
}

pub Archive is store.Tables

pub const database = saved_state.Database<Archive>.new()

pub Archive is saved_state.Stored {
  fn rules(before: Archive, after: Archive, edit tx: saved_state.Tx) {
    finals_are_kept = after.lists.all_old_rows(before.lists, list => not list.is_final())
    kept = tx.keeps_rule("a final list is never changed or removed", finals_are_kept)
    proved require kept
  }
}

pub fn Archive.new() -> Archive { Archive {} }

// The days that have a list, oldest first.
pub fn Archive.days(self) -> List<Date> { @lists.all().keys() }

pub fn Archive.list_for(self, day: Date) -> TopList? { @lists.get(day) }

// Reads the day's list without copying it.
pub fn Archive.measure(self, day: Date, size_of: fn(TopList) -> Int) -> Int {
  @lists.read(day, size_of) else 0
}

pub fn Archive.has_list(self, day: Date) -> Bool { @lists.has(day) }

pub fn Archive.is_final(self, day: Date) -> Bool {
  claim result == (@list_for(day) is some(list) and list.is_final())

  @lists.read(day, list => list.is_final()) else false
}

pub fn Archive.is_provisional(self, day: Date) -> Bool { @has_list(day) and not @is_final(day) }

// The sites that a run for this day has to ask. One that has been taken out of the settings since
// the day's list was published still served files on that day.
pub fn Archive.sites_for(self, day: Date, listed: [Text]) -> List<Text> {
  claim result.all_distinct(name => name)
  claim every name: Text {
    result.has(name) == (listed.has(name) or (@list_for(day) is some(list) and list.needs(name)))
  }

  var names = Set.of(listed)
  if @lists.get(day) is some(list) {
    names.extend(list.silent_sites)
    names.extend(list.other_sites)
  }

  names.keys()
}

pub spec fn TopList.needs(self, site: Str) -> Bool {
  @silent_sites.has(site) or @other_sites.has(site)
}

fn TopList.improves_on(self, published: TopList) -> Bool {
  // Nothing replaces a final list, and a final list replaces any provisional one.
  claim if published.is_final() { not result } else if @is_final() { result }

  @silent_sites.size < published.silent_sites.size
}

// Keeps the day's earlier list, unless more sites answered for this one.
pub fn Archive.publish(edit self, day: Date, list: TopList) {
  claim if (old self).list_for(day) is some(published)
      and published.silent_sites.size <= list.silent_sites.size {
    @list_for(day) == published
  } else {
    @list_for(day) == list
  }

  claim every other: Date {
    other == day or @list_for(other) == (old self).list_for(other)
  }

  // An accepted answer stays just as it is, until its day is final.
  claim every slot: Slot {
    if slot.day == day and @is_final(day) and not (old self).is_final(day) {
      not @answers.has(slot)
    } else {
      @answers.is_unchanged(old @answers, slot)
    }
  }

  if @lists.get(day) is some(published) and not list.improves_on(published) { return }
  @lists.put(day, list)
  if list.is_final() { @answers.drop_day(day) }
}

// ## Catch-ups

// The terms of a catch-up that began now, with these settings.
pub fn Archive.terms_for(self, day: Date, listed: [Text], size: ListSize) -> Terms {
  claim result.size == size and result.site_names.all_distinct(name => name)
  claim every name: Text {
    result.site_names.has(name)
      == (listed.has(name) or (@list_for(day) is some(list) and list.needs(name)))
  }

  Terms { size, site_names: @sites_for(day, listed).sorted() }
}

// Returns false if the question already has an answer, the catch-up has started again since it was
// asked, or the day isn't provisional.
pub fn Archive.accept(
  edit self,
  asked_in: Attempt,
  slot: Slot,
  reply: Reply,
  listed: [Text],
  size: ListSize,
) -> Bool {
  claim result
    == ((old self).is_provisional(slot.day)
      and (old self).answers.attempt(slot.day) == asked_in
      and not (old self).answers.has(slot))
  claim if result { @answers.holds(slot, reply) } else { identical(self, old self) }

  // It counts for no other site, round or day.
  claim every other: Slot { other == slot or @answers.is_unchanged(old @answers, other) }

  if not @is_provisional(slot.day) or @answers.has(slot) { return false }
  if @answers.attempt(slot.day) != asked_in { return false }
  if @answers.terms_of(slot.day) is none {
    @answers.begin(slot.day, @terms_for(slot.day, listed, size))
  }

  @answers.add(slot, reply)
  true
}

// Whether the day's catch-up began with other terms than it would with these settings.
pub fn Archive.is_outdated(self, day: Date, listed: [Text], size: ListSize) -> Bool {
  @answers.terms_of(day) is some(terms) and terms.value != @terms_for(day, listed, size)
}

pub fn Archive.drop_outdated(edit self, day: Date, listed: [Text], size: ListSize) {
  claim if (old self).is_outdated(day, listed, size) {
    @answers.has_started_again(old @answers, day)
  } else {
    identical(self, old self)
  }

  if @is_outdated(day, listed, size) { @answers.start_again(day) }
}

pub type ResetOutcome = started_again | nothing_to_take_back | already_final

// Starts the day's catch-up again, if it has an answer from this site.
pub fn Archive.reset(edit self, day: Date, site: Str) -> ResetOutcome {
  claim (result is :started_again) == (old self).answers.has(Slot { day, round: 1, site })
  claim if result is :started_again {
    @answers.has_started_again(old @answers, day)
  } else {
    identical(self, old self) and (result is :already_final) == @is_final(day)
  }

  claim identical(@lists, old @lists)

  if @answers.has_any_from(day, site) {
    @answers.start_again(day)
    return :started_again
  }

  // A day's answers are dropped when it becomes final.
  if @is_final(day) { :already_final } else { :nothing_to_take_back }
}
