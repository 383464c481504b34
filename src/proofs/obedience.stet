// Counting a site's files by their places in its order.
part of obedience

proof fn places_follow_the_order(full: Counts) {
  claim every file, _ in full { 0 <= place(full, file) < full.size }
  claim every file, _ in full {
    every later, _ in full {
      if comes_before(full, file, later) { place(full, file) < place(full, later) }
    }
  }
}

proof fn sent_is_early(sent: Counts, full: Counts, file: Str) {
  require is_first_of(sent, full) and full.has(file)
  claim sent.has(file) == (place(full, file) < sent.size)

  earlier = full.keys().filter(other => comes_before(full, other, file))
  if sent.has(file) {
    pigeonhole(earlier + [file], other => other, sent.keys())
  } else {
    pigeonhole(sent.keys(), other => other, earlier)
  }
}

proof fn skip_leaves_out_what_was_sent(sent: Counts, full: Counts) {
  require is_first_of(sent, full)
  claim every file, _ in full { sent.has(file) == (place(full, file) < sent.size) } by {
    sent_is_early(sent, full, file)
  }
}

proof fn sizes_add_up(sent: Counts, more: Counts, full: Counts) {
  require every file, _ in sent { full.has(file) and not more.has(file) }
  require every file, _ in more { full.has(file) }
  claim sent.size + more.size <= full.size
  claim (sent.size + more.size == full.size)
    == every file, _ in full { sent.has(file) or more.has(file) }

  pigeonhole(sent.keys() + more.keys(), file => file, full.keys())
  if every file, _ in full { sent.has(file) or more.has(file) } {
    pigeonhole(full.keys(), file => file, sent.keys() + more.keys())
  }
}

proof fn first_n_has_n(sent: Counts, full: Counts, n: Int) {
  require n >= 0 and every file, _ in sent { full.has(file) }
  require every file, _ in full { sent.has(file) == (place(full, file) < n) }
  claim sent.size == min(n, full.size)

  places_follow_the_order(full)
  first = min(n, full.size)
  rest = full.keys().filter(file => not sent.has(file))
  pigeonhole_in_range(sent.keys(), file => place(full, file), 0, first)
  pigeonhole_in_range(rest, file => place(full, file), first, full.size)
  pigeonhole(full.keys(), file => file, sent.keys() + rest)
}
