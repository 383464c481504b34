import sim
import ./model
import ./ranking { Entry }
import ./site { Counts }

const new_year = Date { year: 2024, month: 1, day: 1 }

fn day_at(offset: Int) -> Date { new_year.plus_days(offset) else panic("no such day") }

fn span_of(first: Int, last: Int) -> Span { Span { first: day_at(first), last: day_at(last) } }

fn list_of(entries: [Entry], silent_sites: [Text] = []) -> TopList {
  TopList { entries, silent_sites, threshold: 0, rounds: [], full_counts: 1_000 }
}

fn ranks_of(entries: [Entry]) -> List<Rank> {
  entries.map(entry => Rank { file: entry.file, total: entry.count })
}

test "a span has the sums of its own days' lists, and names the days that aren't final" {
  simulate(() => {
    (first, size) = (Sim.below(4), 1 + Sim.below(8))
    last = first + Sim.below(4)
    var archive = Archive.new(), inside = List<Counts>(), pending_days = List<Date>()
    for offset in 0..8 {
      status = sim.one_of(["final", "final", "provisional", "none"])
      is_inside = first <= offset <= last
      if is_inside and status != "final" { pending_days.push(day_at(offset)) }
      if status == "none" { continue }

      entries = model.add_up(model.draw_sites(), 1 + Sim.below(5))
      archive.publish(
        day_at(offset),
        list_of(entries, if status == "final" { [] } else { ["oslo"] }),
      )
      if is_inside {
        inside.push(Map.of(entries, entry => (copy entry.file, entry.count)))
      }
    }

    found = find_list(archive, span_of(first, last), size)
    expect (found is none) == inside.is_empty()
    list = found else return
    expect list.ranks == ranks_of(model.add_up(inside, size))
    expect list.pending_days == pending_days
  })
}

test "every day of the longest span can have the highest total" {
  highest = site.max_sites * site.max_count
  var archive = Archive.new()
  for offset in -1..=366 {
    entries = [Entry { file: "/b", count: highest }, Entry { file: "/a", count: highest - 1 }]
    archive.publish(day_at(offset), list_of(entries))
  }

  list = try find_list(archive, span_of(0, 365), 2)
  expect list.ranks.map(rank => "{rank.total} {rank.file}")
    == ["1830000000000000000000 /b", "1829999999999999999634 /a"]
}
