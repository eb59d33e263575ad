// The routes that show a published round's prices, each student's result and the class lists.
import json { Json }
import server/http { MaybeStaff, Request, SignedIn, Staff }
import server/verbs { Verbs }
import ./allocation { Placement }
import ./catalog { Meeting, Timetable, cost }
import ./ruled_out { RuledOut }
import ./state { database, Published }

pub fn add_routes(edit router: http.Router<Text>) {
  router.read("GET /rounds/:round/prices", show_prices)
  router.read("GET /rounds/:round/result", show_result)
  router.read("GET /rounds/:round/class-lists", show_class_lists)
}

data PriceView { section: Text, price: Int, benches: Int, demand: Int, filled: Int }
data PricesView is Json { prices: List<PriceView> }

fn price_view(round: Published, index: Int) -> PriceView {
  (section, outcome) = (round.catalog.sections[index], round.sections[index])
  PriceView {
    section: section.code,
    price: outcome.price,
    benches: section.benches,
    demand: outcome.demand,
    filled: outcome.filled,
  }
}

fn show_prices(viewer: MaybeStaff<Text>, request: Request, round: Str) -> PricesView {
  database.read(request, state => {
    published = state.round(viewer, round).published()
    PricesView { prices: List.filled_by(published.sections.size, i => price_view(published, i)) }
  })
}

type Source = bought | spare
data PlaceView { section: Text, course: Text, meetings: List<Meeting>, source: Source }
data LossView { section: Text, notice: Text }

// - `bought` is the best timetable that the budget could buy, which cost `spent`.
// - `given_up` is what the student did better without, once spare places were offered.
// - `prices` covers the student's short list, apart from any section that was dropped.
data ResultView is Json {
  timetable: List<PlaceView>,
  budget: Int,
  spent: Int,
  bought: List<Text>,
  lost: List<LossView>,
  given_up: List<Text>,
  prices: List<PriceView>,
  ruled_out: List<RuledOut>,
}

fn show_result(caller: SignedIn<Text>, request: Request, round: Str) -> ResultView {
  database.read(request, state => {
    student = state.student(caller, round)
    own = state.own_result(student)
    result_view(own.round, own.placement, own.short_list, state.own_ruled_out(student))
  })
}

fn result_view(
  round: Published,
  placement: Placement,
  short_list: [Int],
  ruled_out: [RuledOut],
) -> ResultView {
  claim tells_of_every_loss(round, placement, result.lost)
  claim every loss in result.lost { is_lost(round, placement, loss.section) }
  claim round.catalog.names(result.timetable.map(place => place.section), placement.timetable)
  claim round.catalog.names(result.bought, placement.bought)
  claim result.ruled_out == ruled_out

  // The figures are the ones that `allocate` makes its claims about.
  claim result.budget == placement.budget
  claim result.spent == cost(placement.bought, round.sections.map(outcome => Int(outcome.price)))
  claim result.prices.size == short_list.size
  claim every at, index in short_list {
    result.prices[at].section == round.catalog.sections[index].code
      and result.prices[at].price == round.sections[index].price
  }

  ResultView {
    timetable: places(round, placement),
    budget: placement.budget,
    spent: total_price(round, placement.bought),
    bought: round.catalog.codes(placement.bought),
    lost: losses(round, placement),
    given_up: round.catalog.codes(placement.kept.difference(placement.timetable)),
    prices: short_list.map(index => price_view(round, index)),
    ruled_out,
  }
}

fn in_order(timetable: Timetable) -> List<Int> { timetable.keys().sorted() }

fn total_price(round: Published, timetable: Timetable) -> Int {
  claim result == cost(timetable, round.sections.map(outcome => Int(outcome.price)))

  timetable.keys().sum(index => Int(round.sections[index].price))
}

fn places(round: Published, placement: Placement) -> List<PlaceView> {
  claim round.catalog.names(result.map(place => place.section), placement.timetable)

  held = in_order(placement.timetable)
  views = held.map(index => place_view(round, placement, index))
  prove every at, index in held {
    views.map(place => place.section)[at] == round.catalog.sections[index].code
  }

  views
}

fn place_view(round: Published, placement: Placement, index: Int) -> PlaceView {
  claim 0 <= index < round.catalog.sections.size
    and result.section == round.catalog.sections[index].code

  section = round.catalog.sections[index]
  source: Source = if placement.kept.has(index) { :bought } else { :spare }
  PlaceView { section: section.code, course: section.course, meetings: section.meetings, source }
}

fn losses(round: Published, placement: Placement) -> List<LossView> {
  claim tells_of_every_loss(round, placement, result)
  claim every loss in result { is_lost(round, placement, loss.section) }

  lost = in_order(placement.lost())
  views = lost.map(index => loss_view(round, placement, index))
  prove every at, index in lost { views[at].section == round.catalog.sections[index].code }
  views
}

spec fn is_lost(round: Published, placement: Placement, code: Str) -> Bool {
  any index, section in round.catalog.sections {
    section.code == code and placement.bought.has(index) and not placement.kept.has(index)
  }
}

spec fn tells_of_every_loss(round: Published, placement: Placement, told: [LossView]) -> Bool {
  every index, section in round.catalog.sections {
    if placement.bought.has(index) and not placement.kept.has(index) {
      any loss in told { loss.section == section.code }
    }
  }
}

fn loss_view(round: Published, placement: Placement, index: Int) -> LossView {
  claim result.section == round.catalog.sections[index].code

  code = round.catalog.sections[index].code
  ending = if placement.timetable.has(index) { ", and got this one back." } else { "." }
  notice = "{code} was overbooked at the final prices, and you lost your place in the final repair."
    + " You had priority for spare places{ending}"
  LossView { section: code, notice }
}

data ClassList { section: Text, benches: Int, students: List<Text> = [] }
data ClassListsView is Json { sections: List<ClassList> }

fn show_class_lists(staff: Staff<Text>, request: Request, round: Str) -> ClassListsView {
  database.read(request, state => {
    (occupancy, timetables) = state.timetables(staff, round)
    var sections = List.filled_by(occupancy.benches.size, index => ClassList {
      section: occupancy.catalog.sections[index].code,
      benches: occupancy.benches[index],
    })

    for (name, timetable) in timetables.sorted_by(((name, _)) => name[..]) {
      for index in timetable { sections[index].students.push(name) }
    }

    ClassListsView { sections }
  })
}
