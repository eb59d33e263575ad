// Lemmas that tie a menu's bits to the timetables that they stand for.
part of menu

proof fn offers_what_is_allowed(
  menu: Menu,
  catalog: Catalog,
  completed: [Code],
  wanted: Preferences,
  timetable: Timetable,
) {
  require is_listing(menu.listed, catalog, completed, wanted)
  require every picks: Picks {
    menu.ranked.has(picks) == is_possible(picks, catalog, menu.listed, wanted.max_sections)
  }

  claim if menu.offers(timetable) { wanted.allows(catalog, completed, timetable) }
  claim if wanted.allows(catalog, completed, timetable) { menu.offers(timetable) }

  own = menu.picks_of(timetable)
  if menu.ranked.first_where(picks => menu.is_made_from(picks, timetable)) is some(picks) {
    prove is_possible(picks, catalog, menu.listed, wanted.max_sections)
    sizes_agree(menu, own, timetable)
    prove every position in 0..16 { picks.has(position) or not own.has(position) }
    fewer_picks_are_smaller(own, picks)
  }

  if wanted.allows(catalog, completed, timetable) {
    sizes_agree(menu, own, timetable)
    prove is_possible(own, catalog, menu.listed, wanted.max_sections)
    prove menu.ranked.has(own)
  }
}

proof fn sizes_agree(menu: Menu, picks: Picks, timetable: Timetable) {
  require menu.matches(picks, timetable), picks.is_within(menu.listed.size)
  claim picks.size() == timetable.size

  size_counts_picks(picks)
  sums_agree(menu, picks, timetable, [1; 16], _ => 1)
}

// Adding up over the picked positions is the same as adding up over the timetable's sections.
proof fn sums_agree(
  menu: Menu,
  picks: Picks,
  timetable: Timetable,
  amounts: [Int],
  amount: fn(Int) -> Int,
) {
  require menu.matches(picks, timetable), amounts.size == max_short_list
  require picks.is_within(menu.listed.size)
  require every position, each in menu.listed { amounts[position] == amount(each.index) }

  claim picks.sum(amounts) == timetable.keys().sum(amount)

  indexes = menu.listed.map(each => each.index)
  sum_of_subset(timetable.keys(), indexes, amount)
  sum_of_picks(picks, amounts, indexes, index => if timetable.keys().has(index) {
    amount(index)
  } else {
    0
  })
}

proof fn sum_of_picks<T: Exact>(picks: Picks, amounts: [Int], items: [T], amount: fn(T) -> Int) {
  require items.size <= amounts.size
  require every position in 0..amounts.size {
    picks.part(amounts, position) == if position < items.size { amount(items[position]) } else { 0 }
  }

  claim picks.sum(amounts) == items.sum(amount)

  prove every done in 0..=amounts.size {
    range_list(0, done).sum(position => picks.part(amounts, position))
      == items[..min(done, items.size)].sum(amount)
  }
}

proof fn sum_of_subset(subset: [Int], whole: [Int], amount: fn(Int) -> Int) {
  require subset.all_distinct(x => x), whole.all_distinct(x => x)
  require every x in subset { whole.has(x) }
  claim subset.sum(amount) == whole.sum(x => if subset.has(x) { amount(x) } else { 0 })

  if subset.last() is some(last) and whole.find_where(x => x == last) is some(at) {
    rest = subset[..subset.size - 1]
    sum_of_subset(rest, whole, amount)
    sum_differs_at(
      whole,
      at,
      x => if subset.has(x) { amount(x) } else { 0 },
      x => if rest.has(x) { amount(x) } else { 0 },
    )
  }
}
