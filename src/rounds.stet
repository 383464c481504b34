// The three rounds that find a top list. Nothing here knows how a question reaches a site.
part proofs/rounds

import cores
import tasks
import ./bounds { excludes_unseen, lower, unseen_upper, upper }
import ./obedience { is_in_step, is_ready, obeys }
import ./protocol { AnswerLimits, answer_limits, counts_sure_to_fit }
import ./ranking { Entry, ListSize, is_ahead, is_shut_out, is_top_list }
import ./site { Answer, Counts, Question, Site, Threshold, count_in }

// The work was canceled, as it is at a shutdown, or its list is no longer needed.
pub data Stopping {}

pub data Outcome { entries: List<Entry>, threshold: Threshold, sites: List<Site> }

// `ask` puts one round's questions to the sites, and returns each one's answer, or none if it had
// no question or stayed silent. It must not return an answer that `Site.objection` refuses.
pub fn find_top<E>(
  site_count: Size,
  size: ListSize,
  ask: fn([Site], [Question?]) -> List<Frozen<Answer>?> fails E,
) -> Outcome fails E | Stopping {
  // ## The promises

  // If the answers were honest, the list is right for the sites' real counts.
  claim if succeeds {
    every full: List<Counts> {
      if full.size == site_count and all_were_honest(full) {
        is_right(result.entries, size, result.sites, full)
      }
    }
  }

  // Sites that go by each question's text alone give honest answers.
  claim if succeeds {
    every full: List<Counts> {
      not (full.size == site_count and all_have_obeyed(full)) or all_were_honest(full)
    }
  }

  // A site is marked silent exactly when it left a question unanswered, in any round.
  claim if succeeds {
    every at in 0..site_count { result.sites[at].is_silent == has_missed_a_question(at) }
  }

  // After that, it's asked nothing more.
  claim before put_questions(sites, questions, _) {
    questions.size == sites.size
      and every at, site in sites { not site.is_silent or questions[at] is none }
  }

  // There are three rounds at most.
  claim put_questions.calls.size <= 3

  // ## The steps toward them

  // Whatever the sites didn't send, adding up their full counts would give this list.
  claim if succeeds {
    every full: List<Counts> {
      if all_agree(result.sites, full) {
        is_top_list(result.entries, size, file => total(full, file))
      }
    }
  }

  // Each question suits what an obedient site has sent, so `obedience_is_accepted` applies to it.
  claim before put_questions(sites, questions, _) {
    every full: List<Counts> {
      if full.size == site_count and all_have_obeyed(full) { all_are_ready(sites, questions, full) }
    }
  }

  claim if succeeds { result.sites.size == site_count }

  var sites = List.filled(site_count, Site.new())
  play_round(edit sites, sites.map(_ => Question.leaders(size)), ask)
  prove honest_sites_are_known(sites) and obedient_sites_are_in_step(sites)

  spec first_sites = sites
  first_leaders = leaders(sites, size)
  threshold = bounds.threshold(sites, first_leaders, size)
  play_round(edit sites, sites.map(site => second_question(site, threshold)), ask)
  prove honest_sites_are_known(sites) and obedient_sites_are_in_step(sites)

  spec second_sites = sites
  second_leaders = leaders(sites, size)
  proof threshold_excludes_unseen(
    first_sites, first_leaders, threshold, sites, second_leaders, size,
  )
  shortlist = find_shortlist(sites, second_leaders, size)
  play_round(edit sites, sites.map(site => third_question(site, shortlist)), ask)
  prove honest_sites_are_known(sites)

  entries = leaders(sites, size)
  proof three_rounds_are_enough(second_sites, second_leaders, shortlist, sites, entries, size)
  Outcome { entries, threshold, sites }
}

// With millions of counts this takes seconds, in which other days' answers must still be read.
fn leaders(sites: [Site], size: ListSize) -> List<Entry> {
  claim if succeeds { is_top_list(result, size, file => lower(sites, file)) }

  cores.compute(() => ranking.top_list(bounds.lower_bounds(sites), size)) else fail Stopping {}
}

fn find_shortlist(sites: [Site], best: [Entry], size: ListSize) -> Frozen<Set<Text>> {
  proved require excludes_unseen(sites, best, size)
  claim if succeeds {
    every file: Text {
      result.has(file) == not is_shut_out(best, size, file, upper(sites, file))
    }
  }

  cores.compute(() => Frozen.of(bounds.shortlist(sites, best, size))) else fail Stopping {}
}

fn second_question(site: Site, threshold: Threshold) -> Question? {
  if site.ceiling <= threshold { none } else { :above(threshold) }
}

fn third_question(site: Site, shortlist: Frozen<Set<Text>>) -> Question? {
  // No answer that could be true is too large.
  claim if result is some(question) {
    every answer: Answer {
      if site.objection(question, answer) is none {
        always_fit(answer.counts.size, answer_limits(site, question))
      }
    }
  }

  // A site is asked for more than the shortlist only if that can't make its answer too large.
  claim result is none
    or identical(result, some(Question.files(shortlist)))
    or (site.files_held is some(held) and always_fit(held - site.counts.size, usual_limits))

  if site.ceiling == 0 or shortlist.all(file => site.counts.has(file)) { return none }

  // When counts are nearly flat, the shortlist can be longer than all that a site has left.
  if site.files_held is some(held) {
    unsent = held - site.counts.size
    if unsent <= counts_sure_to_fit and unsent < site.count_missing(shortlist) { return :above(0) }
  }

  prove every answer: Answer {
    if site.objection(:files(shortlist), answer) is none {
      answer.counts.size <= site.count_missing(shortlist)
    }
  } by {
    answer_has_only_named_files(site, shortlist, answer)
  }

  :files(shortlist)
}

spec fn all_narrow(sites: [Site], earlier: [Site]) -> Bool {
  sites.size == earlier.size and every at in 0..sites.size { sites[at].narrows(earlier[at]) }
}

fn play_round<E>(
  edit sites: List<Site>,
  questions: [Question?],
  ask: fn([Site], [Question?]) -> List<Frozen<Answer>?> fails E,
) fails E | Stopping {
  require questions.size == sites.size
  proved require every at, site in sites { not site.is_silent or questions[at] is none }
  claim sites.size == old sites.size and put_questions.calls.size <= 1
  claim if succeeds {
    every at in 0..sites.size { has_played(old sites[at], questions[at], sites[at]) }
  }

  claim if succeeds {
    every at in 0..sites.size {
      sites[at].is_silent == (old sites[at].is_silent or has_missed_a_question(at))
    }
  }

  claim if succeeds {
    every full: List<Counts> {
      if all_are_true(old sites, full) and all_were_honest(full) { all_are_true(sites, full) }
    }
  }

  claim if succeeds {
    every full: List<Counts> {
      if all_are_ready(old sites, questions, full) and all_have_obeyed(full) {
        all_were_honest(full) and every at in 0..sites.size {
          questions[at] is some(:files(_)) or is_in_step(sites[at], full[at])
        }
      }
    }
  }

  answers = put_questions(sites, questions, ask)
  for at in 0..sites.size {
    if not tasks.yield_now() { fail Stopping {} }
    hear(edit sites[at], questions[at], answers[at])
  }
}

// Every call of `ask` goes through here, so that claims can name its questions and answers.
fn put_questions<E>(
  sites: [Site],
  questions: [Question?],
  ask: fn([Site], [Question?]) -> List<Frozen<Answer>?> fails E,
) -> List<Frozen<Answer>?> fails E {
  ask(sites, questions)
}

spec fn has_played(earlier: Site, question: Question?, site: Site) -> Bool {
  site.narrows(earlier)
    and if question is some(asked) { site.has_settled(asked) } else { identical(site, earlier) }
}

fn hear(edit site: Site, question: Question?, answer: Frozen<Answer>?) {
  proved require not site.is_silent or question is none
  claim has_played(old site, question, site)

  // Neither an honest answer nor silence rules out the site's real counts.
  claim every full: Counts {
    if (old site).is_true_to(full) and is_honest_reply(old site, question, answer, full) {
      site.is_true_to(full)
    }
  }

  // A site is marked silent exactly when it leaves a question unanswered, and the mark stays.
  claim site.is_silent == (old site.is_silent or (question is not none and answer is none))

  claim every full: Counts {
    if is_ready(old site, question, full) and is_obedient_reply(old site, question, answer, full) {
      is_honest_reply(old site, question, answer, full)
        and (question is some(:files(_)) or is_in_step(site, full))
    }
  }

  asked = question else return
  given = answer else return site.fall_silent()
  spec earlier = site
  site.learn(asked, given)
  prove every full: Counts {
    if is_ready(earlier, asked, full) and obeys(earlier, asked, given, full) {
      earlier.is_honest(full, asked, given) and (asked is :files(_) or is_in_step(site, full))
    }
  } by {
    obedience.obedience_is_honest(earlier, asked, given, full)
    obedience.obedience_keeps_in_step(earlier, asked, given, site, full)
  }
}

// ## The terms that the claims use

// README.md's, for rounds 1 and 2.
const usual_limits = AnswerLimits { counts: 2_000_000, bytes: 256 << 20 }

// With README.md's longest numbers, names and line endings.
spec fn always_fit(counts: Int, limits: AnswerLimits) -> Bool {
  head = "COUNTS 1000000000000000 OF 1000000000000000\r\n".size
  line = "1000000000000000 \r\n".size + 2_048
  counts <= limits.counts and head + counts * line <= limits.bytes
}

// `full` has a set of full counts for each site, and none contradicts what's known of that site.
pub spec fn all_agree(sites: [Site], full: [Counts]) -> Bool {
  full.size == sites.size and every at in 0..sites.size { sites[at].agrees_with(full[at]) }
}

pub spec fn total(full: [Counts], file: Str) -> Int { full.sum(counts => count_in(counts, file)) }

// So far, some round has had a question for this site, and no answer from it.
pub spec fn has_missed_a_question(at: Int) -> Bool {
  any put_questions(_, questions, _) returned answers { is_missed(questions, answers, at) }
}

pub spec fn is_missed(questions: [Question?], answers: [Frozen<Answer>?], at: Int) -> Bool {
  0 <= at < min(questions.size, answers.size) and questions[at] is not none and answers[at] is none
}

// So far, every answer has been honest, if `full` has each site's real counts.
pub spec fn all_were_honest(full: [Counts]) -> Bool {
  every put_questions(sites, questions, _) returned answers {
    every at in 0..min(min(full.size, sites.size), min(questions.size, answers.size)) {
      is_honest_reply(sites[at], questions[at], answers[at], full[at])
    }
  }
}

spec fn is_honest_reply(
  site: Site,
  question: Question?,
  answer: Frozen<Answer>?,
  full: Counts,
) -> Bool {
  if question is some(asked) and answer is some(given) {
    site.is_honest(full, asked, given)
  } else {
    true
  }
}

// So far, every answer has been just what the question's text called for.
pub spec fn all_have_obeyed(full: [Counts]) -> Bool {
  every put_questions(sites, questions, _) returned answers {
    every at in 0..min(min(full.size, sites.size), min(questions.size, answers.size)) {
      is_obedient_reply(sites[at], questions[at], answers[at], full[at])
    }
  }
}

spec fn is_obedient_reply(
  site: Site,
  question: Question?,
  answer: Frozen<Answer>?,
  full: Counts,
) -> Bool {
  if question is some(asked) and answer is some(given) {
    obeys(site, asked, given, full)
  } else {
    true
  }
}

spec fn all_are_ready(sites: [Site], questions: [Question?], full: [Counts]) -> Bool {
  full.size == sites.size == questions.size
    and every at in 0..sites.size { is_ready(sites[at], questions[at], full[at]) }
}

spec fn all_are_true(sites: [Site], full: [Counts]) -> Bool {
  full.size == sites.size and every at in 0..sites.size { sites[at].is_true_to(full[at]) }
}

// What a list is made from: the real counts of each site that answered, and what the others sent.
pub spec fn counted(sites: [Site], full: [Counts]) -> [Counts] {
  range_list(0, min(sites.size, full.size))
    .map(at => if sites[at].is_silent { sites[at].counts } else { full[at] })
}

// The list is exact for what was counted, and overstates nothing. If no site was silent, it's exact
// for the real counts.
pub spec fn is_right(entries: [Entry], size: Int, sites: [Site], full: [Counts]) -> Bool {
  is_top_list(entries, size, file => total(counted(sites, full), file))
    and every entry in entries { entry.count <= total(full, entry.file) }
    and (sites.any(site => site.is_silent) or is_top_list(entries, size, file => total(full, file)))
}
