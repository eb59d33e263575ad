// What the proofs need to know about a single move, and about sections with no benches.
part of spare_places

spec fn shortfall(student: Int, menus: [Menu], timetables: [Timetable]) -> Int {
  claim result >= 0

  if menus.get(student) is some(menu) and timetables.get(student) is some(held) {
    menu.shortfall(held)
  } else {
    0
  }
}

spec fn total_shortfall(menus: [Menu], timetables: [Timetable]) -> Int {
  claim result >= 0

  range_list(0, menus.size).sum(student => shortfall(student, menus, timetables))
}

spec fn opens_nothing(move: Move, benches: [Size]) -> Bool {
  every index, limit in benches {
    if move.before[move.student].has(index) and not move.timetable.has(index) {
      holders(move.before, index) < limit
    }
  }
}

// Unless a move opens a full section, those who have had their turn needn't be asked again.
proof fn effects_of_move(move: Move, after: [Timetable], menus: [Menu], benches: [Size]) {
  require identical(after, move.before.with_item_at(move.student, move.timetable))
  require is_open_to(move.student, move.timetable, move.before, benches)
  require is_best_for(move.student, move.timetable, menus, move.before, benches)
  claim if fits(move.before, benches) { fits(after, benches) }
  claim if opens_nothing(move, benches) {
    every student: Int {
      if student == move.student or is_content(student, menus, move.before, benches) {
        is_content(student, menus, after, benches)
      }
    }
  }

  prove every student: Int {
    every other: Timetable {
      if opens_nothing(move, benches) and is_open_to(student, other, after, benches) {
        is_open_to(student, other, move.before, benches)
      }
    }
  }
}

proof fn agree_on_timetable(
  catalog: Catalog,
  completed: [Code],
  wanted: Preferences,
  rescored: Preferences,
  timetable: Timetable,
) {
  require wanted.agrees_where_there_are_benches(rescored, catalog)
  require has_benches(timetable, catalog.benches())
  claim wanted.allows(catalog, completed, timetable)
    == rescored.allows(catalog, completed, timetable)
  claim wanted.value(catalog, timetable) == rescored.value(catalog, timetable)

  sums_agree(
    wanted.short_list,
    rescored.short_list,
    wish => catalog.has_benches_in(wish.section),
    wish => wish.value(catalog, timetable),
  )
  sums_agree(
    wanted.pairs,
    rescored.pairs,
    pair => pair.has_benches(catalog),
    pair => pair.value(catalog, timetable),
  )
}

// Two lists have the same sum if they only differ in items that add nothing.
proof fn sums_agree<T: Exact>(a: [T], b: [T], counts: fn(T) -> Bool, amount: fn(T) -> Int) {
  require identical(a.filter(counts), b.filter(counts))
  require every item in a + b { counts(item) or amount(item) == 0 }
  claim a.sum(amount) == b.sum(amount)

  // Each sum equals that of the items that count, which the lists share.
  filter_sum(a, counts, amount)
  filter_sum(b, counts, amount)
}
