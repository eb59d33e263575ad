// Lemmas that tie a menu's bits to the timetables that they stand for.
part of menu

// Adding up over the picked positions is the same as adding up over the timetable's sections.
proof fn sums_agree(
  menu: Menu,
  picks: Picks,
  timetable: Timetable,
  amounts: [Int],
  amount: fn(Int) -> Int,
) {
  require menu.matches(picks, timetable), amounts.size == max_short_list
  require every position, each in amounts {
    each == if position < menu.listed.size { amount(menu.listed[position].index) } else { 0 }
  }

  claim picks.sum(amounts) == timetable.keys().sum(amount)

  indexes = menu.listed.map(each => each.index)
  sum_of_subset(timetable.keys(), indexes, amount)
  sum_of_picks(picks, amounts, indexes, index => if timetable.keys().has(index) {
    amount(index)
  } else {
    0
  })
}

proof fn sum_of_picks<T: Exact>(picks: Picks, amounts: [Int], items: [T], amount: fn(T) -> Int) {
  require items.size <= amounts.size
  require every position in 0..amounts.size {
    picks.part(amounts, position) == if position < items.size { amount(items[position]) } else { 0 }
  }

  claim picks.sum(amounts) == items.sum(amount)

  prove every done in 0..=amounts.size {
    range_list(0, done).sum(position => picks.part(amounts, position))
      == items[..min(done, items.size)].sum(amount)
  }
}

proof fn sum_of_subset(subset: [Int], whole: [Int], amount: fn(Int) -> Int) {
  require subset.all_distinct(x => x), whole.all_distinct(x => x)
  require every x in subset { whole.has(x) }
  claim subset.sum(amount) == whole.sum(x => if subset.has(x) { amount(x) } else { 0 })

  if subset.last() is some(last) and whole.find_where(x => x == last) is some(at) {
    rest = subset[..subset.size - 1]
    sum_of_subset(rest, whole, amount)
    sum_differs_at(
      whole,
      at,
      x => if subset.has(x) { amount(x) } else { 0 },
      x => if rest.has(x) { amount(x) } else { 0 },
    )
  }
}
