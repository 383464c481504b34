// Finds where a catch-up stands, by playing a run's three rounds with its saved answers. The
// questions aren't saved, since the same answers always lead to the same ones. So a release that
// changes what the rounds ask has to drop the saved answers.
import cores
import time { Date }
import ./answers { SavedAnswers, Slot, Terms }
import ./archive { TopList, Traffic }
import ./exchange { Addressed }
import ./ranking
import ./rounds { Stopping }
import ./site { Answer, Counts, Question, Site }
import ./summary

// The first round that lacks an answer. It has all of that round's questions, answered or not.
pub data Unfinished { round: Int, questions: List<Addressed> }

pub fn play_saved_answers(answers: SavedAnswers, day: Date, terms: Terms) -> TopList {
  claim if succeeds { result.is_final() }

  // If the sites did as they were asked, it's the sum of their full counts.
  claim if succeeds {
    every full: List<Counts> {
      if full.size == terms.site_names.size and rounds.all_have_obeyed(full) {
        ranking.is_top_list(result.entries, terms.size, file => rounds.total(full, file))
      }
    }
  }

  claim before recall(saved, asked, names, _, _, _) {
    identical(saved, answers) and asked == day and names == terms.site_names
  }

  claim recall.calls.size <= 3

  var traffic = List<Traffic>()
  outcome = rounds.find_top(terms.site_names.size, terms.size, (sites, questions) => {
    recall(answers, day, terms.site_names, sites, questions, edit traffic)
  })

  summary.summarize(terms.site_names, outcome, traffic)
}

// Returns the saved answers to the next round's questions, and adds what they cost to `traffic`.
fn recall(
  answers: SavedAnswers,
  day: Date,
  names: [Text],
  sites: [Site],
  questions: [Question?],
  edit traffic: List<Traffic>,
) -> List<Frozen<Answer>?> {
  claim if succeeds {
    traffic.size == old traffic.size + 1 and result.size == names.size
  }

  claim if succeeds {
    every at in 0..names.size { not rounds.is_missed(questions, result, at) }
  }

  // Each site's answer is the one that's saved under its name, for this day and round.
  claim if succeeds {
    every at, site in names {
      identical(result[at], answers.get(Slot { day, round: traffic.size, site })?.answer)
    }
  }

  round = traffic.size + 1
  for at, site in names {
    if questions[at] is not none and not answers.has(Slot { day, round, site }) {
      fail Unfinished { round, questions: exchange.address(names, sites, questions) }
    }
  }

  replies = cores.compute(() => names.map(site => answers.get(Slot { day, round, site })))
    else fail Stopping {}
  traffic.push(Traffic {
    sites_asked: questions.count(question => question is not none),
    counts: replies.sum(reply => reply?.answer.counts.size else 0),
    bytes: replies.sum(reply => reply?.bytes else 0),
  })

  replies.map(reply => reply?.answer)
}
