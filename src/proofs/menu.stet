// Lemmas that tie a menu's bits to the timetables that they stand for.
part of menu

proof fn indexes_are_distinct(catalog: Catalog, completed: [Code], wishes: [Wish]) {
  require wishes.all_distinct(wish => wish.section)
  claim wishes
    .filter_map(wish => available(catalog, completed, wish))
    .all_distinct(each => each.index)

  if wishes.last() is some(last) {
    earlier = wishes[..wishes.size - 1]
    indexes_are_distinct(catalog, completed, earlier)
  }
}

proof fn menu_suits(menu: Menu, catalog: Catalog, completed: [Code], wanted: Preferences) {
  require is_listing(menu.listed, catalog, completed, wanted)
  require is_scored_from(menu, catalog, completed, wanted)
  require every picks: Picks {
    menu.ranked.has(picks) == is_possible(picks, catalog, menu.listed, wanted.max_sections)
  }

  claim menu.suits(catalog, completed, wanted)

  prove every timetable: Timetable {
    menu.offers(timetable) == wanted.allows(catalog, completed, timetable)
  } by {
    offers_what_is_allowed(menu, catalog, completed, wanted, timetable)
  }

  prove every timetable: Timetable {
    if catalog.permits(completed, timetable) {
      menu.value(timetable) == wanted.value(catalog, timetable)
    }
  } by {
    values_agree(menu, catalog, completed, wanted, timetable)
  }
}

spec fn is_scored_from(
  menu: Menu,
  catalog: Catalog,
  completed: [Code],
  wanted: Preferences,
) -> Bool {
  menu.listed == wanted.short_list.filter_map(wish => available(catalog, completed, wish))
    and menu.pairs == wanted.pairs.filter_map(pair => marked(menu.listed, pair))
}

proof fn values_agree(
  menu: Menu,
  catalog: Catalog,
  completed: [Code],
  wanted: Preferences,
  timetable: Timetable,
) {
  require is_listing(menu.listed, catalog, completed, wanted)
  require is_scored_from(menu, catalog, completed, wanted), catalog.permits(completed, timetable)
  claim menu.value(timetable) == wanted.value(catalog, timetable)

  own = menu.picks_of(timetable)
  prove every index, section in catalog.sections {
    catalog.holds(timetable, section.code) == timetable.has(index)
  }

  sum_of_picks(own, scores_of(menu.listed), menu.listed, each => each.value(timetable))
  sum_of_survivors(
    wanted.short_list,
    wish => available(catalog, completed, wish),
    wish => wish.value(catalog, timetable),
    each => each.value(timetable),
  )
  sum_of_survivors(
    wanted.pairs,
    pair => marked(menu.listed, pair),
    pair => pair.value(catalog, timetable),
    pair => pair.value(own),
  )
}

spec fn Listed.value(self, timetable: Timetable) -> Int {
  if timetable.has(@index) { @score } else { 0 }
}

// A `filter_map` keeps a sum, if it only drops items that add nothing.
proof fn sum_of_survivors<T: Exact, U: Exact>(
  items: [T],
  convert: fn(T) -> U?,
  before: fn(T) -> Int,
  after: fn(U) -> Int,
) {
  require every item in items {
    before(item) == if convert(item) is some(kept) { after(kept) } else { 0 }
  }

  claim items.filter_map(convert).sum(after) == items.sum(before)
}

proof fn offers_what_is_allowed(
  menu: Menu,
  catalog: Catalog,
  completed: [Code],
  wanted: Preferences,
  timetable: Timetable,
) {
  require is_listing(menu.listed, catalog, completed, wanted)
  require every picks: Picks {
    menu.ranked.has(picks) == is_possible(picks, catalog, menu.listed, wanted.max_sections)
  }

  claim if menu.offers(timetable) { wanted.allows(catalog, completed, timetable) }
  claim if wanted.allows(catalog, completed, timetable) { menu.offers(timetable) }

  own = menu.picks_of(timetable)
  if menu.ranked.first_where(picks => menu.is_made_from(picks, timetable)) is some(picks) {
    prove is_possible(picks, catalog, menu.listed, wanted.max_sections)
    sizes_agree(menu, own, timetable)
    prove every position in 0..16 { picks.has(position) or not own.has(position) }
    fewer_picks_are_smaller(own, picks)
  }

  if wanted.allows(catalog, completed, timetable) {
    sizes_agree(menu, own, timetable)
    prove is_possible(own, catalog, menu.listed, wanted.max_sections)
    prove menu.ranked.has(own)
  }
}

proof fn parts_are_possible(ranked: [Picks], catalog: Catalog, listed: Listing, max_sections: Int) {
  require every picks: Picks {
    ranked.has(picks) == is_possible(picks, catalog, listed, max_sections)
  }

  claim has_every_part(ranked)
}

// A timetable that's worth more than the one at `rank` comes before it.
proof fn better_is_earlier(menu: Menu, rank: Int, chosen: Timetable, other: Timetable) {
  require 0 <= rank < menu.ranked.size and menu.matches(menu.ranked[rank], chosen)
  require menu.offers(other)
  claim menu.matches(menu.picks_of(other), other)
  claim menu.value(other) <= menu.value(chosen) or menu.ranked[..rank].has(menu.picks_of(other))

  same_positions_are_equal(menu.ranked[rank], menu.picks_of(chosen))
  if menu.ranked.first_where(picks => menu.is_made_from(picks, other)) is some(picks) {
    prove picks.has_all(menu.picks_of(other))
  }

  prove menu.ranked.has(menu.picks_of(other))
}

proof fn first_affordable_is_best(
  menu: Menu,
  rank: Int,
  chosen: Timetable,
  amounts: Amounts,
  prices: [Int],
  budget: Int,
) {
  require 0 <= rank < menu.ranked.size and menu.matches(menu.ranked[rank], chosen)
  require every position, each in menu.listed {
    amounts[position] == (prices.get(each.index) else 0)
  }

  require menu.ranked[rank].sum(amounts) <= budget
  require every picks in menu.ranked[..rank] { picks.sum(amounts) > budget }
  claim menu.is_best_buy(chosen, prices, budget)

  sums_agree(menu, menu.ranked[rank], chosen, amounts, index => prices.get(index) else 0)
  prove every other: Timetable {
    if menu.offers(other) and cost(other, prices) <= budget {
      menu.value(other) <= menu.value(chosen)
    }
  } by {
    better_is_earlier(menu, rank, chosen, other)
    sums_agree(menu, menu.picks_of(other), other, amounts, index => prices.get(index) else 0)
  }
}

proof fn sizes_agree(menu: Menu, picks: Picks, timetable: Timetable) {
  require menu.matches(picks, timetable), picks.is_within(menu.listed.size)
  claim picks.size() == timetable.size

  size_counts_picks(picks)
  sums_agree(menu, picks, timetable, [1; 16], _ => 1)
}

// Adding up over the picked positions is the same as adding up over the timetable's sections.
proof fn sums_agree(
  menu: Menu,
  picks: Picks,
  timetable: Timetable,
  amounts: [Int],
  amount: fn(Int) -> Int,
) {
  require menu.matches(picks, timetable), amounts.size == max_short_list
  require picks.is_within(menu.listed.size)
  require every position, each in menu.listed { amounts[position] == amount(each.index) }

  claim picks.sum(amounts) == timetable.keys().sum(amount)

  indexes = menu.listed.map(each => each.index)
  sum_of_subset(timetable.keys(), indexes, amount)
  sum_of_picks(picks, amounts, indexes, index => if timetable.keys().has(index) {
    amount(index)
  } else {
    0
  })
}

proof fn sum_of_picks<T: Exact>(picks: Picks, amounts: [Int], items: [T], amount: fn(T) -> Int) {
  require items.size <= amounts.size
  require every position in 0..amounts.size {
    picks.part(amounts, position) == if position < items.size { amount(items[position]) } else { 0 }
  }

  claim picks.sum(amounts) == items.sum(amount)

  prove every done in 0..=amounts.size {
    range_list(0, done).sum(position => picks.part(amounts, position))
      == items[..min(done, items.size)].sum(amount)
  }
}

proof fn sum_of_subset(subset: [Int], whole: [Int], amount: fn(Int) -> Int) {
  require subset.all_distinct(x => x), whole.all_distinct(x => x)
  require every x in subset { whole.has(x) }
  claim subset.sum(amount) == whole.sum(x => if subset.has(x) { amount(x) } else { 0 })

  if subset.last() is some(last) and whole.find_where(x => x == last) is some(at) {
    rest = subset[..subset.size - 1]
    sum_of_subset(rest, whole, amount)
  }
}
