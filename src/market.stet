// Budgets, and the search for prices at which students' choices fit the benches.
import random { Rng }
import ./catalog { Timetable }
import ./menu { Menu }

// Equal budgets may have no prices that work, since two students who want the last bench can always
// both afford it or both not. So a lottery spreads the budgets over a narrow range.
const least_budget = 100_000
const budget_spread = 5_000
pub type Budget = Int where least_budget <= it <= least_budget + budget_spread

pub proof fn budgets_differ_by_at_most_five_percent(a: Budget, b: Budget) {
  claim 0 < 100 * a <= 105 * b
}

// Nobody can afford the highest price.
const highest_price = least_budget + budget_spread + 1
pub type Price = Int where 0 <= it <= highest_price

// Up to 5,000 students all get different budgets.
pub fn draw_budgets(students: Size, edit rng: Rng) -> List<Budget> {
  claim result.size == students

  var budgets =
    List.filled_by(students, rank => Budget(least_budget + rank * budget_spread / students))
  rng.shuffle(edit budgets)
  budgets
}

pub spec fn holders(timetables: [Timetable], index: Int) -> Int {
  timetables.count(timetable => timetable.has(index))
}

// Returns how many of the timetables have each section.
pub fn demand(timetables: [Timetable], sections: Size) -> List<Int> {
  claim result.size == sections
  claim every index, count in result { count == holders(timetables, index) }

  var counts = List.filled(sections, 0)
  for timetable in timetables {
    spec before = counts
    for index in timetable {
      invariant every other, count in counts {
        count == before[other] + Int(timetable.has(other) and not _rest.has(other))
      }

      counts[index] += 1
    }
  }

  counts
}

pub fn choices(menus: [Menu], budgets: [Budget], prices: [Price]) -> List<Timetable> {
  claim result.size == menus.size
  claim every student, menu in menus { menu.is_best_buy(result[student], prices, budgets[student]) }

  List.filled_by(menus.size, student => menus[student].best_affordable(prices, budgets[student]))
}

// Returns how far a section is from clearing: above 0 if it's overbooked, and below if it has empty
// benches that a lower price might fill.
fn excess(wanted: Int, benches: Int, price: Price) -> Int {
  if price == 0 { max(wanted - benches, 0) } else { wanted - benches }
}

// One section's price during the search. Its step grows while the price keeps moving one way, and
// halves when it turns, so it can both cross the whole range and land between two budgets.
type Dial { price: Price = 0, step: Int = first_step, direction: Int = 0 }

const first_step = 4_000
const largest_step = 20_000

fn Dial.turn(edit self, direction: Int) {
  if direction * @direction > 0 { @step = min(@step + @step / 5 + 1, largest_step) }
  if direction * @direction < 0 { @step = max(@step / 2, 1) }
  @direction = direction
  @price = (@price + direction * @step).clamp(0, highest_price)
}

// Once the steps have shrunk, prices that hold each other in place barely move. So the search makes
// several attempts, and each begins where the last one ended, with large steps again.
const attempts = 10
const adjustments_per_attempt = 100

// Returns the prices that came closest to clearing every section. Exact ones may not exist.
pub fn find_prices(menus: [Menu], budgets: [Budget], benches: [Size]) -> List<Price> {
  claim result.size == benches.size

  var dials = benches.map(_ => Dial {})
  var best = dials.map(dial => dial.price), least_error = Int.max_value()
  for adjustment in 0..attempts * adjustments_per_attempt {
    if adjustment % adjustments_per_attempt == 0 {
      for edit dial in dials { dial.step = first_step }
    }

    prices = dials.map(dial => dial.price)
    wanted = demand(choices(menus, budgets, prices), benches.size)
    gaps =
      List.filled_by(benches.size, index => excess(wanted[index], benches[index], prices[index]))
    error = gaps.sum(gap => gap * gap)
    if error < least_error { (best, least_error) = (prices, error) }
    if error == 0 { break }
    for index, gap in gaps { dials[index].turn(gap.sign()) }
  }

  best
}
