// What the coordinator knows of one site's counts for one day, and how each answer adds to that.
import ./ranking { ListSize }

// With these limits, a total over all sites fits in an Int.
pub const max_count = 1_000_000_000_000_000
pub const max_sites = 5_000

pub type Count = Int where 1 <= it <= max_count
pub type CountOrZero = Int where 0 <= it <= max_count
pub type Counts = Map<Text, Count>
pub type Threshold = Int where it >= 0

// No question is about a file whose count the site has already sent.
pub type Question =
  | leaders(size: ListSize)          // Its most requested files.
  | above(threshold: Threshold)      // Every file with a higher count than this.
  | files(names: Frozen<Set<Text>>)  // Those of these files that it has.

// `files_held` is how many files the site has counts for in all.
pub data Answer { files_held: CountOrZero, counts: Counts }

// Why an answer can't be true.
pub type Objection =
  | changed   // The site gave another number of files before.
  | miscount  // It has more or fewer counts than that number allows.
  | repeated  // It has a file that the site has already sent.
  | unasked   // It has a file that the question didn't ask for.
  | too_high  // It has a count that should have been in an earlier answer.

pub type Site {
  pub readonly counts: Counts = Map(),
  pub readonly ceiling: CountOrZero = max_count,  // No file that it hasn't sent has a higher count.
  pub readonly files_held: CountOrZero? = none,
  pub readonly is_silent: Bool = false,
  pub readonly looked_up: ProofOnly<Set<Text>> = proof_only(Set()),
}
  // Nothing more is expected of a silent site.
  claim not @is_silent or @ceiling == 0

pub fn Site.new() -> Site {
  // Nothing is assumed of a site before it answers, so the claims cover whatever counts it has.
  claim every full: Counts { result.agrees_with(full) }

  Site {}
}

pub spec fn count_in(counts: Counts, file: Str) -> Int { counts.get(file) else 0 }

pub spec fn Site.at_least(self, file: Str) -> Int { count_in(@counts, file) }

pub spec fn Site.at_most(self, file: Str) -> Int { @counts.get(file) else @ceiling }

// The site has sent this file's count, or has shown that it has none.
pub spec fn Site.is_exact(self, file: Str) -> Bool {
  @counts.has(file) or @ceiling == 0 or @looked_up.has(file)
}

// Everything that's known of the site is true, if `full` is its full counts.
pub spec fn Site.agrees_with(self, full: Counts) -> Bool {
  every file: Text {
    @at_least(file) <= count_in(full, file) <= @at_most(file)
      and (not @is_exact(file) or count_in(full, file) == @at_least(file))
  }
}

// The same, except that a silent site may have more than it sent.
pub spec fn Site.is_true_to(self, full: Counts) -> Bool {
  if @is_silent {
    every file: Text { @at_least(file) <= count_in(full, file) }
  } else {
    @agrees_with(full)
  }
}

// No bound is looser than it was.
pub spec fn Site.narrows(self, earlier: Site) -> Bool {
  @ceiling <= earlier.ceiling and every file: Text {
    earlier.at_least(file) <= @at_least(file) and @at_most(file) <= earlier.at_most(file)
  }
}

// The answer has true counts. If it leaves a file out, it admits to having more, and that file
// wasn't asked for.
pub spec fn Site.is_honest(self, full: Counts, question: Question, answer: Answer) -> Bool {
  every file, count in answer.counts { count_in(full, file) == count }
    and every file, count in full {
      if not @counts.has(file) and not answer.counts.has(file) {
        @counts.size + answer.counts.size < answer.files_held and match question {
          :leaders(_) => every _, leader in answer.counts { count <= leader }
          :above(threshold) => count <= threshold
          :files(names) => not names.has(file)
        }
      }
    }
}

// How many of these files the site hasn't sent a count for.
pub fn Site.count_missing(self, files: Set<Text>) -> Int {
  files.size - @counts.count((file, _) => files.has(file))
}

pub fn Site.objection(self, question: Question, answer: Answer) -> Objection? {
  claim if result is none {
    every file, count in answer.counts { not @counts.has(file) and count <= @ceiling }
  }

  if @files_held is some(held) and held != answer.files_held { return :changed }
  if answer.counts.any((file, _) => @counts.has(file)) { return :repeated }
  if answer.counts.any((_, count) => count > @ceiling) { return :too_high }
  if answer.counts.any((file, count) => not question.asks_for(file, count)) { return :unasked }
  if not question.allows(answer.counts.size, answer.files_held - @counts.size) { return :miscount }
  none
}

fn Question.asks_for(self, file: Str, count: Count) -> Bool {
  match self {
    :leaders(_) => true
    :above(threshold) => count > threshold
    :files(names) => names.has(file)
  }
}

// Whether an answer may have `sent` counts, when the site had `unsent` left to choose from.
fn Question.allows(self, sent: Size, unsent: Int) -> Bool {
  match self {
    :leaders(size) => sent == min(size, unsent)
    :above(0) => sent == unsent
    :above(_) | :files(_) => sent <= unsent
  }
}

pub fn Site.learn(edit self, question: Question, answer: Answer) {
  require @objection(question, answer) is none

  // An honest answer never makes the coordinator believe something false.
  claim every full: Counts {
    if (old self).agrees_with(full) and (old self).is_honest(full, question, answer) {
      @agrees_with(full)
    }
  }

  claim every file: Text {
    @at_least(file) == (old self).at_least(file) + count_in(answer.counts, file)
  }

  claim @narrows(old self) and @has_settled(question)
  claim @is_silent == old @is_silent

  has_sent_all = @counts.size + answer.counts.size == answer.files_held
  for file, count in answer.counts {
    invariant every name: Text {
      @counts.get(name)
        == if answer.counts.has(name) and not _rest.has(name) {
          answer.counts.get(name)
        } else {
          (old @counts).get(name)
        }
    }

    @counts[file] = count
  }

  @files_held = answer.files_held
  match question {
    :leaders(_) => if answer.counts.values().min() is some(lowest) { @ceiling = lowest }
    :above(threshold) => @ceiling = min(@ceiling, threshold)
    :files(names) => @looked_up = proof_only(names)
  }

  if has_sent_all { @ceiling = 0 }
}

// What the coordinator can rely on after the question, whether or not the site answered.
pub spec fn Site.has_settled(self, question: Question) -> Bool {
  match question {
    :leaders(_) => true
    :above(threshold) => @ceiling <= threshold
    :files(names) => every file in names { @is_exact(file) }
  }
}

// From now on, the site counts as having just what it has sent.
pub fn Site.fall_silent(edit self) {
  claim @is_silent and @ceiling == 0
  claim identical(@counts, old @counts) and @agrees_with(@counts) and @narrows(old self)

  @is_silent = true
  @ceiling = 0
}
