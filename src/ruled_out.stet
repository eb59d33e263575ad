// Why a section on a saved short list no longer applies. Staff may change the catalog or a
// transcript after a student submits.
import ./catalog { Catalog, Code }
import ./preferences { Preferences }

pub type Reason = dropped | missing_prerequisite

// `missing` has the prerequisites that the student lacks.
pub data RuledOut { section: Code, reason: Reason, missing: List<Code> }

// Returns the sections that closing would ignore, in the short list's order.
pub fn among(wanted: Preferences, catalog: Catalog, completed: [Code]) -> List<RuledOut> {
  claim explains(result, wanted, catalog, completed)

  wanted.short_list.filter_map(wish => explain(wish.section, catalog, completed))
}

fn explain(section: Code, catalog: Catalog, completed: [Code]) -> RuledOut? {
  claim (result is none) == applies(section, catalog, completed)
  claim if result is some(entry) {
    entry.section == section and entry.is_true(catalog, completed)
  }

  index = catalog.find_section(section)
    else return RuledOut { section, reason: :dropped, missing: [] }
  missing = catalog.missing_prerequisites(completed, catalog.sections[index])
  if missing.is_empty() { return none }
  RuledOut { section, reason: :missing_prerequisite, missing }
}

// ## What the student has to be told
// Claims use these, which share no code with the functions above.

// Each listed section that doesn't apply has one true entry, in order, and there are no others.
pub spec fn explains(
  told: [RuledOut],
  wanted: Preferences,
  catalog: Catalog,
  completed: [Code],
) -> Bool {
  ignored = wanted.short_list.filter(wish => not applies(wish.section, catalog, completed))
  told.map(entry => entry.section) == ignored.map(wish => wish.section)
    and every entry in told { entry.is_true(catalog, completed) }
}

// The allocation's claims use `admits` too, so no section is both left out and unexplained.
spec fn applies(code: Str, catalog: Catalog, completed: [Code]) -> Bool {
  any index, section in catalog.sections {
    section.code == code and catalog.admits(completed, index)
  }
}

spec fn RuledOut.is_true(self, catalog: Catalog, completed: [Code]) -> Bool {
  match @reason {
    :dropped => @missing.is_empty()
      and every section in catalog.sections { section.code != @section }
    :missing_prerequisite => @missing.all_distinct(code => code)
      and any section in catalog.sections {
        section.code == @section and every code: Code {
          @missing.has(code) == (catalog.requires(section, code) and not completed.has(code))
        }
      }
  }
}
