// What it means for a site to do just what each question's text says, as README.md words it. Such a
// site's answers are honest, and are accepted. Nothing here runs.
part proofs/obedience

import ./ranking { is_ahead }
import ./site { Answer, Counts, Question, Site, count_in }

// A site orders its files by count, highest first, and then by name.
spec fn comes_before(full: Counts, file: Str, other: Str) -> Bool {
  is_ahead(file, count_in(full, file), other, count_in(full, other))
}

// How many of the site's files come before this one.
spec fn place(full: Counts, file: Str) -> Int {
  full.keys().count(other => comes_before(full, other, file))
}

// The site sends this file, if it has it. `ABOVE t SKIP n` doesn't name the files to leave out. It
// only says how many the site has sent, and the site skips that many of its first.
spec fn is_called_for(site: Site, question: Question, full: Counts, file: Str) -> Bool {
  match question {
    :leaders(size) => place(full, file) < size
    :above(threshold) => count_in(full, file) > threshold and place(full, file) >= site.counts.size
    :files(names) => names.has(file) and not site.counts.has(file)
  }
}

pub spec fn obeys(site: Site, question: Question, answer: Answer, full: Counts) -> Bool {
  opaque
  answer.files_held == full.size
    and every file, count in answer.counts { count_in(full, file) == count }
    and every file, _ in full {
      answer.counts.has(file) == is_called_for(site, question, full, file)
    }
}

// `sent` has true counts, and every file that it lacks comes later in the site's order.
spec fn is_first_of(sent: Counts, full: Counts) -> Bool {
  every file, count in sent {
    count_in(full, file) == count
      and every other, _ in full { sent.has(other) or comes_before(full, file, other) }
  }
}

// What the site has sent so far is the start of its order, as `SKIP` takes for granted.
pub spec fn is_in_step(site: Site, full: Counts) -> Bool {
  opaque
  site.is_true_to(full)
    and is_first_of(site.counts, full)
    and (site.files_held else full.size) == full.size
}

// The question's text means to the site what the question means to the coordinator.
pub spec fn is_ready(site: Site, question: Question?, full: Counts) -> Bool {
  is_in_step(site, full)
    and (question is none or not site.is_silent)
    and (question is not some(:leaders(_)) or site.counts.size == 0)
}

pub proof fn obedience_is_honest(site: Site, question: Question, answer: Answer, full: Counts) {
  require is_ready(site, question, full) and obeys(site, question, answer, full)
  claim site.is_honest(full, question, answer)

  places_follow_the_order(full)
  skip_leaves_out_what_was_sent(site.counts, full)
  sizes_add_up(site.counts, answer.counts, full)
}

pub proof fn obedience_is_accepted(site: Site, question: Question, answer: Answer, full: Counts) {
  require is_ready(site, question, full) and obeys(site, question, answer, full)
  claim site.objection(question, answer) is none

  places_follow_the_order(full)
  skip_leaves_out_what_was_sent(site.counts, full)
  sizes_add_up(site.counts, answer.counts, full)
  if question is :leaders(size) { first_n_has_n(answer.counts, full, size) }
}

// `after` has learned from the answer. Only the last round's `FILES` can leave a gap in the order.
pub proof fn obedience_keeps_in_step(
  site: Site,
  question: Question,
  answer: Answer,
  after: Site,
  full: Counts,
) {
  require is_ready(site, question, full) and obeys(site, question, answer, full)
  require after.is_true_to(full) and after.files_held == answer.files_held
  require every file: Text {
    after.at_least(file) == site.at_least(file) + count_in(answer.counts, file)
  }

  claim question is :files(_) or is_in_step(after, full)

  places_follow_the_order(full)
  skip_leaves_out_what_was_sent(site.counts, full)
}
