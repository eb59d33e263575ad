// A student's sealed short list. A timetable is worth the sum of its sections' scores, plus the
// adjustment of each marked pair that it has both halves of.
import error
import json { Json }
import ./catalog { Catalog, Code, Timetable, are_distinct }

// Every timetable that a short list allows is ranked, and these limits keep that to 2,517.
pub const max_short_list = 16
pub type SectionCount = Int where 1 <= it <= 4

pub type Score = Int where 0 <= it <= 100
pub data Wish { section: Code, score: Score }

// The range lets a pair cancel, or double, two top scores.
pub type Adjustment = Int where -200 <= it <= 200

pub data Pair { first: Code, second: Code, adjustment: Adjustment }
  where first != second, "must name two different sections"

pub type ShortList = List<Wish>
  where it.size <= max_short_list and are_distinct(it.map(wish => wish.section)),
    "must be at most 16 different sections"

pub type Pairs = List<Pair>
  where Set.of(it.map(pair => pair.unordered())).size == it.size, "must not repeat a pair"

pub data Preferences is Json {
  max_sections: SectionCount,
  short_list: ShortList,
  pairs: Pairs = [],
}
  where pairs.all(pair => is_listed(short_list, pair.first) and is_listed(short_list, pair.second)),
    "must only pair sections that are on the short list"

// A student who submitted no preferences takes part with these.
pub fn Preferences.nothing() -> Preferences { Preferences { max_sections: 1, short_list: [] } }

fn is_listed(short_list: [Wish], section: Str) -> Bool {
  short_list.any(wish => wish.section == section)
}

fn Pair.unordered(self) -> (Text, Text) {
  if @first < @second { (@first, @second) } else { (@second, @first) }
}

// Refuses a short list that has a section which the student could never be given. Errors are
// logged, so they point to the section by its position and don't name it.
pub fn Preferences.check_against(self, catalog: Catalog, completed: [Code]) {
  claim succeeds == @is_admissible(catalog, completed)

  for position, wish in @short_list {
    field = "short_list[{position}].section"
    index = catalog.find_section(wish.section) else {
      refusal = error.bad_request("the round has no such section", code: "unknown_section")
      fail error.with_field(refusal, field)
    }

    if not catalog.is_qualified(completed, catalog.sections[index]) {
      refusal = error.bad_request("you lack a prerequisite", code: "missing_prerequisite")
      fail error.with_field(refusal, field)
    }
  }
}

// ## What a student asked for
// Claims use these, which share no code with the menu.

pub spec fn Preferences.lists(self, section: Str) -> Bool {
  any wish in @short_list { wish.section == section }
}

pub spec fn Preferences.is_admissible(self, catalog: Catalog, completed: [Code]) -> Bool {
  every wish in @short_list {
    any index, section in catalog.sections {
      section.code == wish.section and catalog.admits(completed, index)
    }
  }
}

// The timetable is valid, comes from the short list and isn't too long.
pub spec fn Preferences.allows(
  self,
  catalog: Catalog,
  completed: [Code],
  timetable: Timetable,
) -> Bool {
  catalog.permits(completed, timetable)
    and timetable.size <= @max_sections
    and every index in timetable { @lists(catalog.sections[index].code) }
}

// The two differ only in what they say of sections with no benches, and of those sections' pairs.
pub spec fn Preferences.agrees_where_there_are_benches(
  self,
  other: Preferences,
  catalog: Catalog,
) -> Bool {
  @max_sections == other.max_sections
    and @short_list.filter(wish => catalog.has_benches_in(wish.section))
      == other.short_list.filter(wish => catalog.has_benches_in(wish.section))
    and @pairs.filter(pair => pair.has_benches(catalog))
      == other.pairs.filter(pair => pair.has_benches(catalog))
}

pub spec fn Pair.has_benches(self, catalog: Catalog) -> Bool {
  catalog.has_benches_in(@first) and catalog.has_benches_in(@second)
}

pub spec fn Preferences.value(self, catalog: Catalog, timetable: Timetable) -> Int {
  @short_list.sum(wish => wish.value(catalog, timetable))
    + @pairs.sum(pair => pair.value(catalog, timetable))
}

pub spec fn Wish.value(self, catalog: Catalog, timetable: Timetable) -> Int {
  if catalog.holds(timetable, @section) { @score } else { 0 }
}

pub spec fn Pair.value(self, catalog: Catalog, timetable: Timetable) -> Int {
  if catalog.holds(timetable, @first) and catalog.holds(timetable, @second) {
    @adjustment
  } else {
    0
  }
}
