// The order of a top list, and what it means for a list to be the right one.

pub data Entry { file: Text, count: Int }

pub const max_list_size = 1_000

pub type ListSize = Int where 1 <= it <= max_list_size

// The higher count comes first, and of two equal counts, the name that's first in byte order.
pub fn Entry.beats(self, file: Str, count: Int) -> Bool {
  claim result == is_ahead(@file, @count, file, count)

  @count > count or (@count == count and @file < file)
}

pub spec fn is_ahead(file: Str, count: Int, other_file: Str, other_count: Int) -> Bool {
  if count == other_count { file < other_file } else { count > other_count }
}

// A file with this count has no place in the list: nobody asked for it, or the list is full and
// even its last entry is ahead.
pub spec fn is_shut_out(list: [Entry], size: Int, file: Str, count: Int) -> Bool {
  count <= 0
    or (list.size == size
      and size > 0
      and is_ahead(list[size - 1].file, list[size - 1].count, file, count))
}

// The list has the best `size` files by `total`, in order, each with its total.
pub spec fn is_top_list(list: [Entry], size: Int, total: fn(Str) -> Int) -> Bool {
  list.size <= size
    and every entry in list { entry.count > 0 and entry.count == total(entry.file) }
    and every i in 0..list.size {
      every j in 0..i {
        is_ahead(list[j].file, list[j].count, list[i].file, list[i].count)
      }
    }
    and every file: Text {
      list.any(entry => entry.file == file) or is_shut_out(list, size, file, total(file))
    }
}

pub fn top_list(totals: Map<Text, Int>, size: ListSize) -> List<Entry> {
  claim is_top_list(result, size, file => totals.get(file) else 0)

  var entries = List<Entry>()
  for file, count in totals {
    invariant entries.all_distinct(entry => entry.file)
    invariant every entry in entries {
      entry.count > 0 and totals.get(entry.file) == entry.count and not _rest.has(entry.file)
    }

    invariant every name, total in totals {
      _rest.has(name) or total <= 0 or entries.any(entry => entry.file == name)
    }

    if count > 0 { entries.push(Entry { file, count }) }
  }

  entries.sort_with((a, b) => a.beats(b.file, b.count))
  entries.truncate(size)
  entries
}
