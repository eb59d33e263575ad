// Small catalogs and students that several modules' tests share.
import time { TimeOfDay }
import ./catalog { Benches, Catalog, Course, Meeting, Section, Weekday }
import ./preferences { Adjustment, Pair, Preferences, Score, SectionCount, Wish }

pub fn meeting(day: Weekday, start_hour: Int, end_hour: Int) -> Meeting {
  start = TimeOfDay.of(start_hour, 0, 0) else panic("not an hour")
  end = TimeOfDay.of(end_hour, 0, 0) else panic("not an hour")
  Meeting { day, start, end }
}

// A section that meets on one afternoon. Its course is the part of its code before the hyphen.
pub fn section(code: Str, benches: Benches, day: Weekday) -> Section {
  Section { code, course: code.cut('-').0, benches, meetings: [meeting(day, 14, 17)] }
}

// ORG needs GEN first. ORG-A clashes with PHYS-A.
pub fn chemistry() -> Catalog {
  Catalog {
    courses: [
      Course { code: "ORG", prerequisites: ["GEN"] },
      Course { code: "PHYS" },
      Course { code: "BIO" },
    ],
    sections: [
      section("ORG-A", 1, :monday),
      section("ORG-B", 1, :tuesday),
      section("PHYS-A", 2, :monday),
      section("BIO-A", 2, :friday),
    ],
  }
}

pub fn wanting(
  max_sections: SectionCount,
  scores: [(Str, Score)],
  pairs: [(Str, Str, Adjustment)] = [],
) -> Preferences {
  Preferences {
    max_sections,
    short_list: scores.map(((code, score)) => Wish { section: code, score }),
    pairs: pairs.map(((first, second, adjustment)) => Pair { first, second, adjustment }),
  }
}
