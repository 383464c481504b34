// The answers that each day's catch-up has accepted. They're saved, as part of the archive.
import time { Date }
import server/store
import ./ranking { ListSize }
import ./site { Answer, Count, CountOrZero, Counts }
import ./switchboard { Reply }

// An answer can be far larger than one of the store's rows, so its counts are saved in pieces.
const counts_per_piece = 1_000

// A catch-up's answers are only good for the terms that it began with. The sites are in byte order.
pub data Terms { size: ListSize, site_names: List<Text> }

// Names one question. A catch-up asks a site at most one in each round.
pub data Slot { day: Date, round: Int, site: Text }

data Head { files_held: CountOrZero, bytes: Int, pieces: Size }
data FileCount { file: Text, count: Count }

// The keys are a slot's parts, and then a piece's number.
pub type SavedAnswers {
  terms: store.Table<Date, Frozen<Terms>> = store.Table(),
  heads: store.Table<(Date, Int, Text), Head> = store.Table(),
  pieces: store.Table<(Date, Int, Text, Int), List<FileCount>> = store.Table(),
}

pub SavedAnswers is store.Tables

pub fn SavedAnswers.new() -> SavedAnswers { SavedAnswers {} }

// The days that have any answers, oldest first.
pub fn SavedAnswers.days(self) -> List<Date> { @terms.all().keys() }

pub fn SavedAnswers.terms_of(self, day: Date) -> Frozen<Terms>? { @terms.get(day) }

pub fn SavedAnswers.has(self, slot: Slot) -> Bool { @heads.has((slot.day, slot.round, slot.site)) }

pub fn SavedAnswers.count(self, day: Date, round: Int) -> Int { @heads.count_under((day, round)) }

pub fn SavedAnswers.get(self, slot: Slot) -> Reply? {
  head = try @heads.get((slot.day, slot.round, slot.site))
  var counts = Counts()
  for at in 0..head.pieces {
    piece = @pieces.get((slot.day, slot.round, slot.site, at))
      else panic("an answer is saved with all its pieces")
    for item in piece { counts[item.file] = item.count }
  }

  Reply { answer: Frozen.of(Answer { files_held: head.files_held, counts }), bytes: head.bytes }
}

pub fn SavedAnswers.begin(edit self, day: Date, terms: Terms) { @terms.put(day, Frozen.of(terms)) }

pub fn SavedAnswers.add(edit self, slot: Slot, reply: Reply) {
  var pieces = List<List<FileCount>>()
  for file, count in reply.answer.counts {
    if pieces.is_empty() or pieces[pieces.size - 1].size == counts_per_piece { pieces.push([]) }
    pieces[pieces.size - 1].push(FileCount { file, count })
  }

  head = Head { files_held: reply.answer.files_held, bytes: reply.bytes, pieces: pieces.size }
  @heads.insert((slot.day, slot.round, slot.site), head)
  for at, piece in take pieces { @pieces.put((slot.day, slot.round, slot.site, at), piece) }
}

pub fn SavedAnswers.drop_day(edit self, day: Date) {
  @terms.remove(day)
  _ = @heads.remove_range(:under(day))
  _ = @pieces.remove_range(:under(day))
}
