import sim
import ./exchange { Addressed, Reply }
import ./model
import ./protocol

const day = Date { year: 2027, month: 1, day: 6 }

fn text_of(item: Addressed) -> Text {
  var text = ""
  protocol.write_question(item.site, item.question, piece => text.add(piece))
  text
}

fn reply_to(item: Addressed, full: Counts) -> Reply {
  var counts = Counts()
  for entry in model.files_to_send(full, text_of(item)) { counts[entry.file] = entry.count }
  Reply { answer: Frozen.of(Answer { files_held: full.size, counts }), bytes: 1 }
}

// Saves one answer at a time, in a drawn order, and plays the rounds again after each.
fn play(full: [Counts], terms: Terms) -> TopList {
  var answers = SavedAnswers.new(), asked = Map<Int, List<Text>>()
  loop {
    return play_saved_answers(answers, day, terms) catch Unfinished(open) {
      // A round's questions don't depend on which of them have been answered.
      texts: List<Text> = open.questions.map(item => "{item.name}: {text_of(item)}")
      expect asked.get_or_insert(open.round, texts) == texts

      waiting = open.questions.filter(item => not answers.has(Slot {
        day,
        round: open.round,
        site: item.name,
      }))

      item = sim.one_of(waiting)
      slot = Slot { day, round: open.round, site: item.name }
      answers.add(slot, reply_to(item, full[model.number(item.name)]))
      continue
    }
  }
}

test "answers that are saved one at a time give the sum of the full counts" {
  simulate(() => {
    for _ in 0..5 {
      (full, size) = (model.draw_sites(), 1 + Sim.below(5))
      list = play(full, Terms { size, site_names: List.filled_by(full.size, at => "{at}") })
      expect list.is_final() and list.entries == model.add_up(full, size)
      expect list.rounds.size == 3 and list.rounds.all(round => round.bytes == round.sites_asked)
    }
  })
}
