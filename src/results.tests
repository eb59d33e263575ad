import ./allocation { SectionOutcome }
import ./samples { chemistry }

fn sample_view(bought: [Int], kept: [Int], timetable: [Int]) -> ResultView {
  sections = List.filled_by(4, i => SectionOutcome { price: 1_000 * (i + 1), demand: 2, filled: 1 })
  placement = Placement {
    budget: 100_000,
    bought: Set.of(bought),
    kept: Set.of(kept),
    timetable: Set.of(timetable),
  }

  result_view(Published { catalog: chemistry(), sections }, placement, [3, 0], ruled_out: [])
}

test "a result tells the story of each place" {
  view = sample_view(bought: [3, 2, 1], kept: [2, 1], timetable: [1, 0])
  expect view.bought == ["ORG-B", "PHYS-A", "BIO-A"] and view.spent == 9_000
  expect view.lost.map(loss => loss.section) == ["BIO-A"] and view.given_up == ["PHYS-A"]
  expect view.timetable.map(place => (place.section, place.source.name))
    == [("ORG-A", "spare"), ("ORG-B", "bought")]
  expect view.prices.map(each => (each.section, each.price)) == [("BIO-A", 4_000), ("ORG-A", 1_000)]
}

test "a student is told if a place that they lost came back" {
  expect sample_view([0], [], []).lost[0].notice.ends_with("priority for spare places.")
  expect sample_view([0], [], [0]).lost[0].notice.ends_with("got this one back.")
}
