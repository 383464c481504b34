// Finds where a catch-up stands, by playing a run's three rounds with its saved answers. The
// questions aren't saved, since the same answers always lead to the same ones. So a release that
// changes what the rounds ask has to drop the saved answers.
import cores
import time { Date }
import ./answers { SavedAnswers, Slot, Terms }
import ./archive { TopList, Traffic }
import ./coordinator
import ./rounds { Stopping }
import ./site { Answer, Question, Site }
import ./switchboard { Addressed }

// The first round that lacks an answer. It has all of that round's questions, answered or not.
pub data Unfinished { round: Int, questions: List<Addressed> }

pub fn find_list(answers: SavedAnswers, day: Date, terms: Terms) -> TopList {
  var traffic = List<Traffic>()
  outcome = rounds.find_top(terms.site_names.size, terms.size, (sites, questions) => {
    recall(answers, day, terms.site_names, sites, questions, edit traffic)
  })

  coordinator.summarize(terms.site_names, outcome, traffic)
}

// Returns the saved answers to the next round's questions, and adds what they cost to `traffic`.
fn recall(
  answers: SavedAnswers,
  day: Date,
  names: [Text],
  sites: [Site],
  questions: [Question?],
  edit traffic: List<Traffic>,
) -> List<Frozen<Answer>?> {
  round = traffic.size + 1
  for at, site in names {
    if questions[at] is not none and not answers.has(Slot { day, round, site }) {
      fail Unfinished { round, questions: coordinator.address(names, sites, questions) }
    }
  }

  replies = cores.compute(() => names.map(site => answers.get(Slot { day, round, site })))
    else fail Stopping {}
  traffic.push(Traffic {
    sites_asked: questions.count(question => question is not none),
    counts: replies.sum(reply => reply?.answer.counts.size else 0),
    bytes: replies.sum(reply => reply?.bytes else 0),
  })

  replies.map(reply => reply?.answer)
}
