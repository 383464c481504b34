// The answers that each day's catch-up has accepted. They're saved, as part of the archive.
import time { Date }
import server/store
import ./exchange { Reply }
import ./ranking { ListSize }
import ./site { Answer, Count, CountOrZero, Counts }

// An answer can be far larger than one of the store's rows, so its counts are saved in pieces.
const counts_per_piece = 1_000

// A catch-up's answers are only good for the terms that it began with. The sites are in byte order.
pub data Terms { size: ListSize, site_names: List<Text> }

// Each time that a day's catch-up starts again, it's a new attempt. They're numbered from 0.
pub data Attempt { day: Date, number: Int }

// Names one question. An attempt asks a site at most one in each round.
pub data Slot { day: Date, round: Int, site: Text }

data Head { files_held: CountOrZero, bytes: Int, pieces: Size }
data FileCount { file: Text, count: Count }

// Only each day's latest attempt has answers. Their keys are a slot's parts, and then a piece's
// number.
pub type SavedAnswers {
  attempts: store.Table<Date, Int> = store.Table(),
  terms: store.Table<Date, Frozen<Terms>> = store.Table(),
  heads: store.Table<(Date, Int, Text), Head> = store.Table(),
  pieces: store.Table<(Date, Int, Text, Int), List<FileCount>> = store.Table(),
}

pub SavedAnswers is store.Tables

pub fn SavedAnswers.new() -> SavedAnswers { SavedAnswers {} }

// The days that have any answers, oldest first.
pub fn SavedAnswers.days(self) -> List<Date> { @terms.all().keys() }

pub fn SavedAnswers.attempt(self, day: Date) -> Attempt {
  Attempt { day, number: @attempts.get(day) else 0 }
}

pub fn SavedAnswers.terms_of(self, day: Date) -> Frozen<Terms>? { @terms.get(day) }

pub fn SavedAnswers.has(self, slot: Slot) -> Bool { @heads.has((slot.day, slot.round, slot.site)) }

// Round 1 asks every site, so one that has any answer has one there.
pub fn SavedAnswers.has_any_from(self, day: Date, site: Str) -> Bool {
  @has(Slot { day, round: 1, site })
}

pub fn SavedAnswers.count(self, day: Date, round: Int) -> Int { @heads.count_under((day, round)) }

pub fn SavedAnswers.get(self, slot: Slot) -> Reply? {
  claim (result is not none) == @has(slot)

  // It's the very reply that was added.
  claim every added: Reply {
    if @holds(slot, added) { result is some(found) and says_the_same(found, added) }
  }

  head = try @heads.get((slot.day, slot.round, slot.site))
  var counts = Counts()
  for at in 0..head.pieces {
    invariant every file, count in counts {
      any i in 0..at { @piece(slot, i).has(FileCount { file, count }) }
    }

    invariant every i in 0..at {
      every item in @piece(slot, i) { counts.has(item.file) }
    }

    piece = @pieces.get((slot.day, slot.round, slot.site, at))
      else panic("an answer is saved with all its pieces")
    for item in piece { counts[item.file] = item.count }
  }

  Reply { answer: Frozen.of(Answer { files_held: head.files_held, counts }), bytes: head.bytes }
}

pub fn SavedAnswers.begin(edit self, day: Date, terms: Terms) { @terms.put(day, Frozen.of(terms)) }

pub fn SavedAnswers.add(edit self, slot: Slot, reply: Reply) {
  claim @holds(slot, reply)
  claim every other: Slot { other == slot or @is_unchanged(old self, other) }

  pieces = split(reply.answer.counts)
  head = Head { files_held: reply.answer.files_held, bytes: reply.bytes, pieces: pieces.size }
  @heads.insert((slot.day, slot.round, slot.site), head)
  @put_pieces(slot, pieces)
}

fn split(counts: Counts) -> List<List<FileCount>> {
  claim every piece in result {
    every item in piece { counts.get(item.file) == item.count }
  }

  claim every file, count in counts { is_in_a_piece(result, FileCount { file, count }) }

  var pieces = List<List<FileCount>>(), last = List<FileCount>()
  for file, count in counts {
    invariant every item in last { counts.get(item.file) == item.count }
    invariant every name, number in counts {
      item = FileCount { file: name, count: number }
      _rest.has(name) or last.has(item) or is_in_a_piece(pieces, item)
    }

    last.push(FileCount { file, count })
    if last.size == counts_per_piece { pieces.push(replace(edit last, [])) }
  }

  if not last.is_empty() { pieces.push(last) }
  pieces
}

fn SavedAnswers.put_pieces(edit self, slot: Slot, take pieces: List<List<FileCount>>) {
  claim every at, piece in old pieces { @piece(slot, at) == piece }
  claim identical(@heads, old @heads)
  claim every other: Slot { other == slot or @is_unchanged(old self, other) }

  for at, piece in take pieces { @pieces.put((slot.day, slot.round, slot.site, at), piece) }
}

pub fn SavedAnswers.drop_day(edit self, day: Date) {
  claim every slot: Slot {
    if slot.day == day { not @has(slot) } else { @is_unchanged(old self, slot) }
  }

  @attempts.remove(day)
  @terms.remove(day)
  _ = @heads.remove_range(:under(day))
  _ = @pieces.remove_range(:under(day))
}

pub fn SavedAnswers.start_again(edit self, day: Date) {
  claim @has_started_again(old self, day)

  number = @attempt(day).number + 1
  @drop_day(day)
  @attempts.put(day, number)
}

// ## The terms that the claims use

spec fn is_in_a_piece(pieces: [List<FileCount>], item: FileCount) -> Bool {
  any at in 0..pieces.size { pieces[at].has(item) }
}

spec fn SavedAnswers.piece(self, slot: Slot, at: Int) -> [FileCount] {
  @pieces.row((slot.day, slot.round, slot.site, at)) else []
}

// The slot's rows have all of this reply, and nothing else.
pub spec fn SavedAnswers.holds(self, slot: Slot, reply: Reply) -> Bool {
  @heads.row((slot.day, slot.round, slot.site)) is some(head)
    and head.files_held == reply.answer.files_held
    and head.bytes == reply.bytes
    and every at in 0..head.pieces {
      every item in @piece(slot, at) { reply.answer.counts.get(item.file) == item.count }
    }
    and every file, count in reply.answer.counts {
      any at in 0..head.pieces { @piece(slot, at).has(FileCount { file, count }) }
    }
}

pub spec fn SavedAnswers.is_unchanged(self, earlier: SavedAnswers, slot: Slot) -> Bool {
  @heads.row((slot.day, slot.round, slot.site))
      == earlier.heads.row((slot.day, slot.round, slot.site))
    and every at: Size { @piece(slot, at) == earlier.piece(slot, at) }
}

// The day has a later attempt, with no answers, and every other day is as it was.
pub spec fn SavedAnswers.has_started_again(self, earlier: SavedAnswers, day: Date) -> Bool {
  @attempt(day).number > earlier.attempt(day).number
    and every other: Date { other == day or @attempt(other) == earlier.attempt(other) }
    and every slot: Slot {
      if slot.day == day { not @has(slot) } else { @is_unchanged(earlier, slot) }
    }
}

pub spec fn says_the_same(reply: Reply, other: Reply) -> Bool {
  reply.bytes == other.bytes
    and reply.answer.files_held == other.answer.files_held
    and every file: Text {
      reply.answer.counts.get(file) == other.answer.counts.get(file)
    }
}
