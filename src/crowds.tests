// How close the search comes to clearing a crowded round, and what a crowd does to everyone else.
import random { Rng }
import ./allocation { Allocation, Applicant, SectionOutcome, allocate }
import ./catalog { Benches, Catalog, Code, Timetable }
import ./market { Price, choices, count_by_section, draw_budgets, search }
import ./menu { Menu }
import ./preferences { Pair, Preferences, Wish }
import ./samples { chemistry, wanting }

// Each group has `size` sections of its own, and a student for each of their benches, who ranks
// them as the rest of the group does. Those sections and students come first. After them come one
// big section, and `others` who list only that.
data Groups {
  count: Size = 1,
  size: Size = 16,
  benches: Benches = 1,
  big: Benches = 300,
  others: Size = 400,
}

fn Groups.sections(self) -> Size { @count * @size }
fn Groups.members(self) -> Size { @sections() * @benches }

// These are the codes of the sections that `round` makes.
fn Groups.first_section(self) -> Code { "S0" }
fn Groups.big_section(self) -> Code { "S{@sections()}" }
fn Groups.extra_section(self, at: Int) -> Code { "S{@sections() + 1 + at}" }

// `extra` has the benches of any further sections, which come last and which nobody lists.
fn Groups.round(self, extra: [Benches] = []) -> (Catalog, List<Preferences>) {
  catalog = samples.separate_sections(List.filled(@sections(), @benches) + [@big] + extra)
  members = List.filled_by(@members(), student => {
    first = student / (@size * @benches) * @size
    short_list = List.filled_by(@size, i => Wish { section: "S{first + i}", score: 100 - 5 * i })
    Preferences { max_sections: 4, short_list }
  })

  (catalog, members + List.filled(@others, wanting(1, [(@big_section(), 100)])))
}

// Counts the places that are overbooked, and the benches that have a price but no buyer.
fn misfits(offered: Catalog, prices: [Price], timetables: [Timetable]) -> Int {
  List
    .filled_by(prices.size, index => {
      gap = timetables.count(timetable => timetable.has(index)) - offered.sections[index].benches
      if gap > 0 or prices[index] > 0 { gap.abs() } else { 0 }
    })
    .sum()
}

// Returns, for each lottery, how many of the groups' students got none of their group's sections.
// There's a bench for each, so if that's 0 then each got exactly one.
fn left_out(groups: Groups, offered: Catalog, wanted: [Preferences], lotteries: Size) -> List<Int> {
  applicants = wanted.map(each => Applicant { completed: [], wanted: each })
  List.filled_by(lotteries, seed => {
    placements = allocate(offered, applicants, seed).placements
    placements[..groups.members()].count(each => {
      each.timetable.all(index => index >= groups.sections())
    })
  })
}

fn random_part(edit rng: Rng) -> (Catalog, List<Preferences>) {
  match rng.below(3) {
    0 => samples.ring_of_pairs(edit rng)
    1 => Groups { size: rng.between(1, 6), big: rng.below(60), others: rng.below(60) }.round()
    else => {
      offered = samples.separate_sections(List.filled_by(5, _ => Benches(rng.below(5))))
      (offered, List.filled_by(rng.below(12), _ => samples.random_wishes(edit rng, offered)))
    }
  }
}

// Returns the same wishes for a catalog in which this part's sections begin at `first`.
fn moved(wanted: Preferences, part: Catalog, first: Int) -> Preferences {
  Preferences {
    max_sections: wanted.max_sections,
    short_list: wanted.short_list.map(wish => {
      Wish { ..wish, section: moved_code(wish.section, part, first) }
    }),
    pairs: wanted.pairs.map(pair => Pair {
      ..pair,
      first: moved_code(pair.first, part, first),
      second: moved_code(pair.second, part, first),
    }),
  }
}

fn moved_code(code: Str, part: Catalog, first: Int) -> Code {
  "S{first + (part.find_section(code) else panic("it's in the catalog"))}"
}

// ## Clearing a crowd

test "prices nearly clear a crowded term" {
  set_time_limit(120s)
  var rng = random.new(each(0..3))
  offered = samples.term_catalog(edit rng, sections: 20, benches: 15)
  wanted = List.filled_by(200, _ => samples.term_wishes(edit rng, offered, listed: 8))
  (prices, timetables) = search(offered, wanted, draw_budgets(200, edit rng))

  expect prices.count(price => price > 0) >= 15
  expect misfits(offered, prices, timetables) <= 4
}

test "prices clear even if everyone wants the same" {
  var rng = random.new(1), offered = chemistry()
  for edit section in offered.sections { section.benches = 20 }
  wanted = wanting(3, [("ORG-A", 90), ("ORG-B", 70), ("PHYS-A", 50), ("BIO-A", 30)])
  (_, timetables) = search(offered, List.filled(60, wanted), draw_budgets(60, edit rng))
  expect count_by_section(timetables, 4) == [20, 20, 20, 20]
}

test "prices clear four courses that are each a tenth short, when everyone ranks them alike" {
  var rng = random.new(1)
  offered = samples.separate_sections(List.filled(4, Benches(270)))
  wanted = List.filled(300, samples.wanting_all(offered, 4, drop: 10))
  budgets = draw_budgets(300, edit rng)

  // Such prices exist.
  menus = wanted.map(each => Menu(offered, [], each))
  expect count_by_section(choices(menus, budgets, [99_000, 1_500, 1_000, 500]), 4)
    == [270, 270, 270, 270]
  expect count_by_section(search(offered, wanted, budgets).1, 4) == [270, 270, 270, 270]
}

// Such students all switch at nearly the same prices, which is the hardest case for a search. No
// search is sure to succeed, so the seeds are fixed.
test "prices nearly clear crowds of students who think alike" {
  set_time_limit(5m)
  percents_off = List.filled_by(100, seed => {
    var rng = random.new(seed)
    (offered, wanted) = samples.like_minded_crowd(edit rng)
    (prices, timetables) = search(offered, wanted, draw_budgets(wanted.size, edit rng))
    (100 * misfits(offered, prices, timetables)).ceil_div(offered.benches().sum())
  })

  expect percents_off.filter(percent => percent > 5).is_empty()
  expect percents_off.count(percent => percent <= 2) >= 90
}

// ## What one part of a round may do to another

// The catalog begins with S0, which has room for everyone.
test "students who don't compete for any bench make no difference to each other's prices" (
  seed: u32,
) {
  set_time_limit(5m)
  var rng = random.new(seed), benches: List<Benches> = [1_000]
  var parts = List<(Int, Int, List<Preferences>)>()
  for _ in 0..2 {
    (part, wishes) = random_part(edit rng)
    var wanted = wishes.map(each => moved(each, part, benches.size))
    if rng.chance(0.5) {
      for edit each in wanted { each.short_list.push(Wish { section: "S0", score: 1 }) }
    }

    parts.push((benches.size, benches.size + part.sections.size, wanted))
    benches.append(part.sections.map(section => section.benches))
  }

  offered = samples.separate_sections(benches)
  everyone = parts[0].2 + parts[1].2
  budgets = draw_budgets(everyone.size, edit rng)
  together = search(offered, everyone, budgets).0
  for at, (first, end, wanted) in parts {
    alone = search(offered, wanted, budgets[at * parts[0].2.size..][..wanted.size]).0
    expect together[first..end] == alone[first..end]
  }
}

// Here the group does compete with the crowd, through students who list sections of both.
test "prices clear a small group's sections, whatever the size of a crowd that it's linked to" {
  set_time_limit(5m)
  misses = List.filled_by(40, seed => {
    var rng = random.new(seed)
    others = rng.between(100, 600)
    groups = Groups {
      size: rng.between(8, 15),
      benches: rng.between(1, 2),
      big: rng.between(1, others - 1),
      others,
    }

    var (offered, wanted) = groups.round()
    if rng.chance(0.5) {
      wanted.push(wanting(1, [(groups.big_section(), 100), (groups.first_section(), 50)]))
    } else {
      for edit each in wanted[..groups.members()] {
        each.short_list.push(Wish { section: groups.big_section(), score: 1 })
      }
    }

    (prices, timetables) = search(offered, wanted, draw_budgets(wanted.size, edit rng))
    misfits(offered, prices[..groups.sections()], timetables)
  })

  expect misses.count(places => places == 0) >= 34 and misses.all(places => places <= 4)
}

// Three more students each want two of three one-bench sections, which no prices can fill. They
// also list one of the group's.
test "a few students whose sections can't clear don't spoil a group that they're linked to" {
  set_time_limit(5m)
  groups = Groups { others: 0 }
  var (offered, wanted) = groups.round(extra: [1, 1, 1])
  for at in 0..3 {
    (a, b) = (groups.extra_section(at), groups.extra_section((at + 1) % 3))
    wanted.push(wanting(2, [(a, 0), (b, 0), (groups.first_section(), 0)], [(a, b, 100)]))
  }

  misses = List.filled_by(10, seed => {
    var rng = random.new(seed)
    (prices, timetables) = search(offered, wanted, draw_budgets(wanted.size, edit rng))
    misfits(offered, prices[..groups.sections()], timetables)
  })

  expect misses.count(places => places == 0) >= 9
}

// ## What a group ends up with, beside a crowd

test "a group gets a bench each, though another section is crowded" {
  set_time_limit(10m)
  groups = each(Groups {}, Groups { benches: 3, big: 600, others: 800 })
  (offered, wanted) = groups.round()
  expect left_out(groups, offered, wanted, lotteries: 30).count(students => students == 0) >= 25
}

test "ten groups get nearly a bench each, though another section is crowded" {
  set_time_limit(10m)
  groups = Groups { count: 10, big: 100 }
  (offered, wanted) = groups.round()
  expect left_out(groups, offered, wanted, lotteries: 10).filter(students => students > 3) == []
}

test "ten groups get nearly a bench each, though everyone also lists a section with room for all" {
  set_time_limit(10m)
  groups = Groups { count: 10, size: 15, big: 100 }
  var (offered, wanted) = groups.round(extra: [1_000])
  roomy = groups.extra_section(0)
  for edit each in wanted { each.short_list.push(Wish { section: roomy, score: 1 }) }
  expect left_out(groups, offered, wanted, lotteries: 10).filter(students => students > 3) == []
}

test "a section with no benches costs more than anyone has, whether or not it's listed" {
  set_time_limit(5m)
  groups = Groups {}
  var (offered, wanted) = groups.round(extra: [0, 0])
  hopeful = wanted.size  // the one student who lists either of the two
  wanted.push(wanting(1, [(groups.extra_section(0), 100)]))
  applicants = wanted.map(each => Applicant { completed: [], wanted: each })
  Allocation { sections, placements } = allocate(offered, applicants, each(0..10))
  expect sections.last_items(2)
    == List.filled(2, SectionOutcome { price: 105_001, demand: 0, filled: 0 })
  expect placements[hopeful].bought.is_empty() and placements[hopeful].lost().is_empty()
}
