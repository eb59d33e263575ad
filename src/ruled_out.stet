// Why a section on a saved short list no longer applies. Staff may change the catalog or a
// transcript after a student submits.
import ./catalog { Catalog, Code }
import ./preferences { Preferences }

pub type Reason = dropped | missing_prerequisite

// `missing` has the prerequisites that the student lacks.
pub data RuledOut { section: Code, reason: Reason, missing: List<Code> }

// Returns the sections that closing would ignore, in the short list's order.
pub fn among(wanted: Preferences, catalog: Catalog, completed: [Code]) -> List<RuledOut> {
  wanted.short_list.filter_map(wish => explain(wish.section, catalog, completed))
}

fn explain(section: Code, catalog: Catalog, completed: [Code]) -> RuledOut? {
  index = catalog.find_section(section)
    else return RuledOut { section, reason: :dropped, missing: [] }
  missing = catalog.missing_prerequisites(completed, catalog.sections[index])
  if missing.is_empty() { return none }
  RuledOut { section, reason: :missing_prerequisite, missing }
}
