// Small catalogs and students that several modules' tests share.
import random { Rng }
import time { TimeOfDay }
import ./catalog { Benches, Catalog, Code, Course, Meeting, Section, Weekday }
import ./preferences { Adjustment, Pair, Preferences, Score, SectionCount, Wish }

pub fn meeting(day: Weekday, start_hour: Int, end_hour: Int) -> Meeting {
  start = TimeOfDay.of(start_hour, 0, 0) else panic("not an hour")
  end = TimeOfDay.of(end_hour, 0, 0) else panic("not an hour")
  Meeting { day, start, end }
}

// A section that meets on one afternoon. Its course is the part of its code before the hyphen.
pub fn section(code: Str, benches: Benches, day: Weekday) -> Section {
  Section { code, course: code.cut('-').0, benches, meetings: [meeting(day, 14, 17)] }
}

// ORG needs GEN first. ORG-A clashes with PHYS-A.
pub fn chemistry() -> Catalog {
  Catalog {
    courses: [
      Course { code: "ORG", prerequisites: ["GEN"] },
      Course { code: "PHYS" },
      Course { code: "BIO" },
    ],
    sections: [
      section("ORG-A", 1, :monday),
      section("ORG-B", 1, :tuesday),
      section("PHYS-A", 2, :monday),
      section("BIO-A", 2, :friday),
    ],
  }
}

// ORG needs GEN and then SAFE. Nothing clashes, and there's room for everyone.
pub fn roomy_term() -> Catalog {
  Catalog {
    courses: [
      Course { code: "ORG", prerequisites: ["GEN", "SAFE"] },
      Course { code: "PHYS" },
      Course { code: "BIO" },
    ],
    sections: [
      section("ORG-A", 12, :monday),
      Section { code: "PHYS-A", course: "PHYS", benches: 8, meetings: [meeting(:friday, 9, 12)] },
      Section { code: "BIO-A", course: "BIO", benches: 8, meetings: [meeting(:tuesday, 9, 12)] },
    ],
  }
}

pub fn wanting(
  max_sections: SectionCount,
  scores: [(Str, Score)],
  pairs: [(Str, Str, Adjustment)] = [],
) -> Preferences {
  Preferences {
    max_sections,
    short_list: scores.map(((code, score)) => Wish { section: code, score }),
    pairs: pairs.map(((first, second, adjustment)) => Pair { first, second, adjustment }),
  }
}

// ## Random samples
// These draw from few courses, days and scores, so that clashes, shortages and ties are common.

pub fn random_catalog(edit rng: Rng) -> Catalog {
  courses =
    List.filled_by(5, i => Course { code: "C{i}", prerequisites: random_transcript(edit rng, 0.2) })
  sections = List.filled_by(rng.between(0, 8), i => {
    meetings = List.filled_by(rng.between(1, 2), _ => {
      start = rng.between(9, 14)
      meeting(Weekday.all[rng.below(4)], start, start + rng.between(1, 3))
    })

    Section { code: "S{i}", course: "C{rng.below(5)}", benches: rng.below(4), meetings }
  })

  Catalog { courses, sections }
}

pub fn random_transcript(edit rng: Rng, chance: F64 = 0.7) -> List<Code> {
  var completed = List<Code>()
  for code in ["GEN", "C0"] {
    if rng.chance(chance) { completed.push(code) }
  }

  completed
}

pub fn random_wishes(edit rng: Rng, catalog: Catalog) -> Preferences {
  var short_list = List<Wish>(), pairs = List<Pair>()
  for each in catalog.sections {
    if rng.chance(0.25) { continue }
    for earlier in short_list {
      adjustment = 40 * rng.between(-5, 5)
      if rng.chance(0.2) {
        pairs.push(Pair { first: each.code, second: earlier.section, adjustment })
      }
    }

    short_list.push(Wish { section: each.code, score: 20 * rng.below(6) })
  }

  rng.shuffle(edit short_list)
  Preferences { max_sections: rng.between(1, 4), short_list, pairs }
}

// Staff drop some sections, move others to another course, reorder them and give every course new
// prerequisites, which may repeat.
pub fn random_revision(edit rng: Rng, catalog: Catalog) -> Catalog {
  needed: List<Code> = ["GEN", "C0", "SAFE"]
  courses = catalog.courses.map(course => {
    Course { ..course, prerequisites: List.filled_by(rng.below(5), _ => needed[rng.below(3)]) }
  })

  var sections = catalog.sections.filter(_ => rng.chance(0.7))
  for edit each in sections {
    if rng.chance(0.3) { each.course = courses[rng.below(courses.size)].code }
  }

  rng.shuffle(edit sections)
  Catalog { courses, sections }
}

// An odd number of one-bench sections stand in a ring, and each student wants two neighbors, which
// are worthless apart. No prices fill such a ring, which often leaves work for the repair. Each
// student would settle for one of the two with a third section, so spare places are wanted too.
pub fn ring_of_pairs(edit rng: Rng) -> (Catalog, List<Preferences>) {
  size = 3 + 2 * rng.below(3)
  catalog = Catalog {
    courses: List.filled_by(size, i => Course { code: "C{i}" }),
    sections: List.filled_by(size, i => section("C{i}-A", 1, Weekday.all[i])),
  }

  wanted = List.filled_by(size + rng.below(2), student => {
    steps = [0, 1, rng.between(2, size - 1)]
    codes = steps.map(step => catalog.sections[(student + step) % size].code)
    Preferences {
      max_sections: 2,
      short_list: codes.map(code => Wish { section: code, score: 0 }),
      pairs: [
        Pair { first: codes[0], second: codes[1], adjustment: 100 },
        Pair { first: codes[rng.below(2)], second: codes[2], adjustment: rng.below(100) },
      ],
    }
  })

  (catalog, wanted)
}

// ## A realistic term

// Each course has four sections, spread over 15 slots of the week.
pub fn term_catalog(edit rng: Rng, sections: Size, benches: Benches) -> Catalog {
  Catalog {
    courses: List.filled_by(sections.ceil_div(4), i => Course { code: "C{i}" }),
    sections: List.filled_by(sections, i => {
      start = 9 + 3 * rng.below(3)
      meetings: List<Meeting> = [meeting(Weekday.all[rng.below(5)], start, start + 3)]
      Section { code: "S{i}", course: "C{i / 4}", benches, meetings }
    }),
  }
}

// Sections that come later in the catalog are more popular.
pub fn term_wishes(edit rng: Rng, catalog: Catalog, listed: Size) -> Preferences {
  var wishes = List<Wish>()
  for index, each in catalog.sections {
    wishes.push(Wish {
      section: each.code,
      score: 40 * index / catalog.sections.size + rng.below(60),
    })
  }

  wishes.sort_by(wish => -wish.score)
  wishes.truncate(listed)
  pair = Pair {
    first: wishes[0].section,
    second: wishes[1].section,
    adjustment: rng.between(-50, 50),
  }

  Preferences { max_sections: rng.between(1, 4), short_list: wishes, pairs: [pair] }
}

// Each section is a course of its own, and none clash.
pub fn separate_sections(benches: [Benches]) -> Catalog {
  Catalog {
    courses: List.filled_by(benches.size, i => Course { code: "C{i}" }),
    sections: List.filled_by(benches.size, i => {
      meetings: List<Meeting> = [meeting(Weekday.all[i % 7], i / 7, i / 7 + 1)]
      Section { code: "S{i}", course: "C{i}", benches: benches[i], meetings }
    }),
  }
}

// Lists the whole catalog, in order. Each section scores `drop` less than the one before.
pub fn wanting_all(catalog: Catalog, max_sections: SectionCount, drop: Int) -> Preferences {
  short_list = List.filled_by(catalog.sections.size, i => {
    Wish { section: catalog.sections[i].code, score: 100 - drop * i }
  })

  Preferences { max_sections, short_list }
}

// The students copy one, two or three short lists, which mostly agree on the best sections and may
// be full of ties. There are benches for 40% to 90% of the places that they want.
pub fn like_minded_crowd(edit rng: Rng) -> (Catalog, List<Preferences>) {
  (students, sections) = (rng.between(40, 120), rng.between(4, 12))
  max_sections: SectionCount = rng.between(1, 4)
  usual = students * max_sections * rng.between(40, 90) / (100 * sections)
  spread = rng.below(usual / 2 + 1)
  catalog = separate_sections(List.filled_by(sections, _ => {
    Benches(rng.between(usual - spread, usual + spread))
  }))

  common = wanting_all(catalog, max_sections, drop: 3 * rng.below(3))
  lists = List.filled_by(rng.between(1, 3), _ => {
    var own = copy common
    own.short_list[rng.below(sections)].score -= 10 * rng.below(3)
    own
  })

  (catalog, List.filled_by(students, student => lists[student % lists.size]))
}

// Each student wants two of three one-bench sections, and has no use for just one. Any two of them
// want the same bench, so no prices fill all three.
pub fn no_clearing_prices() -> (Catalog, List<Preferences>) {
  catalog = Catalog {
    courses: [Course { code: "A" }, Course { code: "B" }, Course { code: "C" }],
    sections: [section("A-1", 1, :monday), section("B-1", 1, :tuesday), section("C-1", 1, :friday)],
  }

  pairs = [("A-1", "B-1"), ("B-1", "C-1"), ("C-1", "A-1")]
  (catalog, pairs.map(((a, b)) => wanting(2, [(a, 0), (b, 0)], [(a, b, 100)])))
}
