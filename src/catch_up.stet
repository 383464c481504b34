// Each provisional day's catch-up: a run's three rounds with no deadline, which the sites can
// answer one at a time.
import time { Date }
import ./answers { Slot }
import ./archive { Archive }
import ./coordinator { Plan }
import ./site { Question, Site }

pub data OpenQuestion { slot: Slot, site: Frozen<Site>, question: Question }

// `name` has to be one of the sites that the day needs, as every site with a token is.
pub fn open_question(archive: Archive, plan: Plan, day: Date, name: Str) -> OpenQuestion? {
  slot = Slot { day, round: 1, site: name }
  if not archive.is_provisional(day) or archive.answers.has(slot) { return none }
  OpenQuestion { slot, site: Frozen.of(Site.new()), question: :leaders(plan.size) }
}

// The days that have a question open for this site, oldest first.
pub fn days_owed(archive: Archive, plan: Plan, name: Str) -> List<Date> {
  archive.days().filter(day => open_question(archive, plan, day, name) is not none)
}

// The sites that have a question open, in byte order.
pub fn awaited_sites(archive: Archive, plan: Plan, day: Date) -> List<Text> {
  terms = archive.terms_for(day, plan.site_names, plan.size)
  terms.site_names.filter(name => open_question(archive, plan, day, name) is not none)
}
