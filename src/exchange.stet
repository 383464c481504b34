// A question on its way to a site, and the reply, in a run or a catch-up.
import ./site { Answer, Question, Site }

pub data Addressed { name: Text, site: Frozen<Site>, question: Question }

// The bytes are those of the answer and of its question.
pub data Reply { answer: Frozen<Answer>, bytes: Int }

pub fn address(names: [Text], sites: [Site], questions: [Question?]) -> List<Addressed> {
  require names.size == sites.size == questions.size
  claim is_addressed(result, names, sites, questions)

  var addressed = List<Addressed>()
  for at, name in names {
    question = questions[at] else continue
    addressed.push(Addressed { name, site: Frozen.of(sites[at]), question })
  }

  addressed
}

// ## The terms that the claims use

spec fn is_for(item: Addressed, name: Str, site: Site, question: Question?) -> Bool {
  item.name == name
    and identical(item.site.value, site)
    and identical(some(item.question), question)
}

// It has each site's question, and no others.
pub spec fn is_addressed(
  addressed: [Addressed],
  names: [Text],
  sites: [Site],
  questions: [Question?],
) -> Bool {
  names.size <= min(sites.size, questions.size)
    and every item in addressed {
      any at in 0..names.size { is_for(item, names[at], sites[at], questions[at]) }
    }
    and every at in 0..names.size {
      questions[at] is none
        or addressed.any(item => is_for(item, names[at], sites[at], questions[at]))
    }
}
