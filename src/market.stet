// Budgets, and the search for prices at which students' choices fit the benches.
import graph { UnionFind }
import random { Rng }
import ./catalog { Timetable }
import ./menu { Menu }

// Equal budgets may have no prices that work, since two students who want the last bench can always
// both afford it or both not. So a lottery spreads the budgets over a narrow range.
const least_budget = 100_000
const budget_spread = 5_000
pub type Budget = Int where least_budget <= it <= least_budget + budget_spread

pub proof fn budgets_differ_by_at_most_five_percent(a: Budget, b: Budget) {
  claim 0 < 100 * a <= 105 * b
}

// Nobody can afford the highest price.
const highest_price = least_budget + budget_spread + 1
pub type Price = Int where 0 <= it <= highest_price

// Up to 5,000 students all get different budgets.
pub fn draw_budgets(students: Size, edit rng: Rng) -> List<Budget> {
  claim result.size == students

  var budgets =
    List.filled_by(students, rank => Budget(least_budget + rank * budget_spread / students))
  rng.shuffle(edit budgets)
  budgets
}

pub spec fn holders(timetables: [Timetable], index: Int) -> Int {
  timetables.count(timetable => timetable.has(index))
}

// Returns how many of the timetables have each section. They may be the ones that students want or
// hold, or any other sets of sections.
pub fn count_by_section(timetables: [Timetable], sections: Size) -> List<Int> {
  claim result.size == sections
  claim every index, count in result { count == holders(timetables, index) }

  var counts = List.filled(sections, 0)
  for timetable in timetables {
    spec before = counts
    for index in timetable {
      invariant every other, count in counts {
        count == before[other] + Int(timetable.has(other) and not _rest.has(other))
      }

      counts[index] += 1
    }
  }

  counts
}

pub fn choices(menus: [Menu], budgets: [Budget], prices: [Price]) -> List<Timetable> {
  claim result.size == menus.size
  claim every student, menu in menus { menu.is_best_buy(result[student], prices, budgets[student]) }

  List.filled_by(menus.size, student => menus[student].best_affordable(prices, budgets[student]))
}

// Returns how far a section is from clearing: above 0 if it's overbooked, and below if it has empty
// benches that a lower price might fill.
fn excess(wanted: Int, benches: Int, price: Price) -> Int {
  if price == 0 { max(wanted - benches, 0) } else { wanted - benches }
}

// Sections that may be overbooked, and all the students who list any of them. No student is in two
// markets, so one's prices make no difference to the demand in another.
data Market { sections: List<Int>, students: List<Int> }

// `scarce` has the sections that may be overbooked, and `scarce_by_student` has those of them that
// each student lists.
fn separate_markets(scarce: [Int], scarce_by_student: [List<Int>]) -> List<Market> {
  claim every market in result {
    every index in market.sections { scarce.has(index) }
  }

  var links = UnionFind()
  for own in scarce_by_student {
    for index in own { _ = links.union(own[0], index) }
  }

  students = List
    .filled_by(scarce_by_student.size, student => student)
    .filter(student => not scarce_by_student[student].is_empty())
  students.group_by(student => links.find(scarce_by_student[student][0])).map((root, members) => {
    Market { sections: scarce.filter(index => links.find(index) == root), students: members }
  })
}

// Returns the catalog's prices, with those of the market's sections replaced by `own`.
fn Market.repriced(self, take prices: List<Price>, own: [Price]) -> List<Price> {
  claim result.size == (old prices).size
  claim every index, price in result { @sections.has(index) or price == (old prices)[index] }

  for at, index in @sections { prices[index] = own[at] }
  prices
}

fn Market.gaps_at(
  self,
  prices: [Price],
  menus: [Menu],
  budgets: [Budget],
  benches: [Size],
) -> List<Int> {
  chosen = @students.map(student => menus[student].best_affordable(prices, budgets[student]))
  wanted = count_by_section(chosen, benches.size)
  @sections.map(index => excess(wanted[index], benches[index], prices[index]))
}

// The prices that have come closest to clearing so far. `error` is 0 if they clear.
type Closest { prices: List<Price>, error: Int = Int.max_value() }

fn Closest.consider(edit self, prices: [Price], gaps: [Int]) {
  require prices.size == @prices.size

  error = gaps.sum(gap => gap * gap)
  if error < @error { (@prices, @error) = (copy prices, error) }
}

// Returns the prices that came closest to clearing every section. Exact ones may not exist.
pub fn find_prices(menus: [Menu], budgets: [Budget], benches: [Size]) -> List<Price> {
  claim result.size == benches.size
  claim every index, limit in benches {
    if limit == 0 { result[index] == 105_001 }
  }

  // A section with no benches stays out of reach, and one with room for all who list it stays free.
  short_lists = menus.map(menu => menu.sections())
  interest = count_by_section(short_lists, benches.size)  // how many students list each section
  scarce = List.filled_by(benches.size, index => index).filter(i => 0 < benches[i] < interest[i])
  scarce_by_student = short_lists.map(sections => scarce.filter(index => sections.has(index)))
  var prices = benches.map(limit => Price(if limit == 0 { highest_price } else { 0 }))
  for market in separate_markets(scarce, scarce_by_student) {
    found = search_market(market.sections.map(index => interest[index]), own => {
      market.gaps_at(market.repriced(prices, own), menus, budgets, benches)
    })

    prices = market.repriced(prices, found)
  }

  prices
}

// Finds one market's prices. `interest` has how many students list each of its sections.
fn search_market(interest: [Int], find_gaps: fn([Price]) -> List<Int>) -> List<Price> {
  var closest = Closest { prices: interest.map(_ => Price(0)) }
  adjust_together(edit closest, interest, find_gaps)
  adjust_separately(edit closest, find_gaps)
  closest.prices
}

const joint_adjustments = 700
const first_joint_step = 10_000

// Where fewer students than this list a section, its gap counts as a share of this many. Otherwise
// two students who can't be parted would hold back every other price, as a crowd could.
const least_interest = 16

// A fraction, which is kept in two parts so that a change of price is only rounded once.
data Share { part: Int, whole: Int }

fn Share.magnitude(self) -> F64 { F64(@part.abs()) / F64(@whole) }

// Divides by the other's magnitude, and so keeps its own sign.
fn Share.relative_to(self, other: Share) -> Share {
  Share { part: @part * other.whole, whole: @whole * other.part.abs() }
}

fn Share.of(self, amount: Int) -> Int { amount * @part / @whole }

// Moves the price with the widest gap by a step that slowly shrinks, and the others in proportion.
// Students who think alike rush from one section to the next, and this way those swings cancel out,
// while the prices that they all overbook keep rising together. A gap counts as a share of the
// students who list the section, or a crowd's swings would leave the small sections' prices
// standing still.
fn adjust_together(edit closest: Closest, interest: [Int], find_gaps: fn([Price]) -> List<Int>) {
  var prices = copy closest.prices, step = first_joint_step
  for _ in 0..joint_adjustments {
    gaps = find_gaps(prices)
    closest.consider(prices, gaps)
    if closest.error == 0 { return }
    shares = List.filled_by(gaps.size, at => {
      Share { part: gaps[at], whole: max(interest[at], least_interest) }
    })

    widest = shares.max_by(share => share.magnitude()) else panic("some section hasn't cleared")
    for at, share in shares {
      change = share.relative_to(widest).of(step)
      prices[at] = (prices[at] + change).clamp(0, highest_price)
    }

    step -= step / 150
  }
}

// One section's price. Its step grows while the price keeps moving one way, and halves when it
// turns, so it can both cross the whole range and land between two budgets.
type Dial { price: Price, step: Int = first_step, direction: Int = 0 }

const first_step = 100
const largest_step = 20_000

fn Dial.turn(edit self, direction: Int) {
  if direction * @direction > 0 { @step = min(@step + @step / 5 + 1, largest_step) }
  if direction * @direction < 0 { @step = max(@step / 2, 1) }
  @direction = direction
  @price = (@price + direction * @step).clamp(0, highest_price)
}

// Once the dials' steps have shrunk, prices that hold each other in place barely move. So there are
// several attempts, and each begins where the last one ended, with the first step again.
const attempts = 3
const adjustments_per_attempt = 100

// Closes the last small gaps, with a dial for each section.
fn adjust_separately(edit closest: Closest, find_gaps: fn([Price]) -> List<Int>) {
  var dials = closest.prices.map(price => Dial { price })
  for adjustment in 0..attempts * adjustments_per_attempt {
    if closest.error == 0 { return }
    if adjustment % adjustments_per_attempt == 0 {
      for edit dial in dials { dial.step = first_step }
    }

    prices = dials.map(dial => dial.price)
    gaps = find_gaps(prices)
    closest.consider(prices, gaps)
    for index, gap in gaps { dials[index].turn(gap.sign()) }
  }
}
