// The order of a top list, for a day or a span, and what it means for a list to be the right one.

// A day's totals are Ints. One can take most of an Int, so a span's are i128s.
pub trait Total { widened(self) -> i128 }

Int is Total {
  fn widened(self) -> i128 {
    claim result == self

    self
  }
}

i128 is Total {
  fn widened(self) -> i128 {
    claim result == self

    self
  }
}

pub data Entry<N = Int> { file: Text, count: N }

pub const max_list_size = 1_000

pub type ListSize = Int where 1 <= it <= max_list_size

// The higher count comes first, and of two equal counts, the name that's first in byte order.
pub fn beats(file: Str, count: i128, other_file: Str, other_count: i128) -> Bool {
  claim result == is_ahead(file, count, other_file, other_count)

  count > other_count or (count == other_count and file < other_file)
}

// Only the names that make the list are copied, since all of them can take gigabytes.
pub fn top_list<N: Total + Plain>(totals: Map<Str, N>, size: ListSize) -> List<Entry<N>> {
  claim is_top_list(result, size, file => totals.get(file)?.widened() else 0)

  var candidates = List<(Str, N)>()
  for file, count in totals {
    invariant candidates.all_distinct(pair => pair.0)
    invariant every (name, total) in candidates {
      total.widened() > 0 and identical(totals.get(name), some(total)) and not _rest.has(name)
    }

    invariant every name, total in totals {
      _rest.has(name) or total.widened() <= 0 or candidates.any(pair => pair.0 == name)
    }

    if count.widened() > 0 { candidates.push((file, count)) }
  }

  candidates.sort_with((a, b) => beats(a.0, a.1.widened(), b.0, b.1.widened()))
  candidates.truncate(size)
  candidates.map(((file, count)) => Entry { file, count })
}

// ## The terms that the claims use

pub spec fn is_ahead(file: Str, count: Int, other_file: Str, other_count: Int) -> Bool {
  if count == other_count { file < other_file } else { count > other_count }
}

// A file with this count has no place in the list: nobody asked for it, or the list is full and
// even its last entry is ahead.
pub spec fn is_shut_out<N: Total>(list: [Entry<N>], size: Int, file: Str, count: Int) -> Bool {
  count <= 0
    or (list.size == size
      and size > 0
      and is_ahead(list[size - 1].file, list[size - 1].count.widened(), file, count))
}

// The list has the best `size` files by `total`, in order, each with its total.
pub spec fn is_top_list<N: Total>(list: [Entry<N>], size: Int, total: fn(Str) -> Int) -> Bool {
  list.size <= size
    and every entry in list {
      entry.count.widened() > 0 and entry.count.widened() == total(entry.file)
    }
    and every i in 0..list.size {
      every j in 0..i {
        is_ahead(list[j].file, list[j].count.widened(), list[i].file, list[i].count.widened())
      }
    }
    and every file: Text {
      list.any(entry => entry.file == file) or is_shut_out(list, size, file, total(file))
    }
}
