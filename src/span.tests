import sim
import ./model
import ./ranking { Entry }
import ./site { Counts }

const new_year = Date { year: 2024, month: 1, day: 1 }

fn day_at(offset: Int) -> Date { new_year.plus_days(offset) else panic("no such day") }

fn span_of(first: Int, last: Int) -> Span { Span { first: day_at(first), last: day_at(last) } }

fn list_of(entries: [Entry], silent_sites: [Text] = []) -> TopList {
  TopList { entries, silent_sites, threshold: 0, rounds: [], full_counts: 1_000 }
}

fn ranks_of(entries: [Entry]) -> List<Rank> {
  entries.map(entry => Rank { file: entry.file, count: entry.count })
}

fn counts_of(entries: [Entry]) -> Counts {
  Map.of(entries, entry => (copy entry.file, entry.count))
}

test "a span has the sums of its own days' lists, and names the days that aren't final" {
  simulate(() => {
    (first, size) = (Sim.below(4), 1 + Sim.below(8))
    last = first + Sim.below(4)
    var archive = Archive.new(), inside = List<Counts>(), pending_days = List<Date>()
    for offset in 0..8 {
      status = sim.one_of(["final", "final", "provisional", "none"])
      is_inside = first <= offset <= last
      if is_inside and status != "final" { pending_days.push(day_at(offset)) }
      if status == "none" { continue }

      entries = model.add_up(model.draw_sites(), 1 + Sim.below(5))
      archive.publish(
        day_at(offset),
        list_of(entries, if status == "final" { [] } else { ["oslo"] }),
      )
      if is_inside { inside.push(counts_of(entries)) }
    }

    found = add_up_days(archive, span_of(first, last), size)
    expect (found is none) == inside.is_empty()
    list = found else return
    expect list.ranks == ranks_of(model.add_up(inside, size))
    expect list.pending_days == pending_days
    expect pending_days.is_empty() or not list.is_final
  })
}

test "every day of the longest span can have the highest total" {
  highest = site.max_sites * site.max_count
  var archive = Archive.new()
  for offset in -1..=366 {
    entries = [Entry { file: "/b", count: highest }, Entry { file: "/a", count: highest - 1 }]
    archive.publish(day_at(offset), list_of(entries))
  }

  list = try add_up_days(archive, span_of(0, 365), 2)
  expect list.ranks.map(rank => "{rank.count} {rank.file}")
    == ["1830000000000000000000 /b", "1829999999999999999634 /a"]
  expect list.is_final
}

// ## Whether it's final

// A day's totals, and the `--top` that its list was found with.
data FullDay { totals: Counts, top: Size }

fn FullDay.entries(self) -> List<Entry> { model.add_up([@totals], @top) }

fn FullDay.has_every_file(self) -> Bool { @totals.size <= @top }

fn list_for_all(days: [FullDay], size: ListSize) -> SpanList {
  var archive = Archive.new()
  for offset, day in days {
    list = TopList { ..list_of(day.entries()), has_every_file: day.has_every_file() }
    archive.publish(day_at(offset), list)
  }

  add_up_days(archive, span_of(0, days.size - 1), size) else panic("no list")
}

fn top_two(totals: [(Text, site.Count)]) -> FullDay {
  FullDay { totals: Map.of_pairs(totals), top: 2 }
}

test "a span isn't final if a file that's in no list may lead it" {
  days = ["/a", "/b"].map(name => top_two([("{name}1", 10), ("{name}2", 10), ("/steady", 9)]))
  expect not list_for_all(days, 1).is_final
}

test "a span isn't final if its leader may have more, or there may be more files" {
  days = [top_two([("/a", 900), ("/b", 5)]), top_two([("/b", 5), ("/c", 5), ("/a", 1)])]
  expect not list_for_all(days, 1).is_final
  expect list_for_all(days[..1], 3).is_final and not list_for_all(days[1..], 3).is_final
}

test "a tie with a file that was left out doesn't keep a span from being final" {
  day = top_two([("/a", 5), ("/b", 5), ("/c", 5)])
  expect list_for_all([day, day], each(1, 2)).is_final
}

// The day's listed totals, and the highest for `file` that would have given the same list.
fn with_most_for(file: Str, day: FullDay) -> Counts {
  entries = day.entries()
  listed = counts_of(entries)
  if day.has_every_file() or listed.has(file) { return listed }
  for count in reverse 1..=entries[day.top - 1].count {
    var totals = copy listed
    totals[file] = count
    if model.add_up([totals], day.top) == entries { return totals }
  }

  listed
}

fn draw_day() -> FullDay {
  FullDay { totals: counts_of(model.add_up(model.draw_sites(), 99)), top: 1 + Sim.below(10) }
}

test "a span is final exactly when no counts that fit its lists would change it" {
  simulate(() => {
    for _ in 0..10 {
      (days, size) = (List.filled_by(1 + Sim.below(3), _ => draw_day()), 1 + Sim.below(4))
      list = list_for_all(days, size)
      if list.is_final {
        expect list.ranks == ranks_of(model.add_up(days.map(day => copy day.totals), size))
      }

      // Each name, and a new one that comes straight after it.
      files = days.flat_map(day => day.totals.keys()).flat_map(file => [copy file, "{file}\0"])
      expect list.is_final == files.all(file => {
        list.ranks == ranks_of(model.add_up(days.map(day => with_most_for(file, day)), size))
      })
    }
  })
}
