import random
import ./plain
import ./preferences { Score }
import ./samples { chemistry, wanting }

// The prices are of ORG-A, ORG-B, PHYS-A and BIO-A.
fn bought(wanted: Preferences, prices: [Int], completed: [Code] = ["GEN"]) -> List<Code> {
  chemistry().codes(Menu(chemistry(), completed, wanted).best_affordable(prices, 100))
}

const free = [0, 0, 0, 0]

test "a timetable has no clash and one section of each course, whatever its score" {
  expect bought(wanting(4, [("ORG-A", 90), ("ORG-B", 80)]), free) == ["ORG-A"]
  expect bought(wanting(4, [("ORG-A", 9), ("PHYS-A", 8)], [("ORG-A", "PHYS-A", 200)]), free)
    == ["ORG-A"]
  expect bought(wanting(4, [("ORG-A", 90), ("ORG-B", 80), ("PHYS-A", 20)]), free)
    == ["ORG-B", "PHYS-A"]
}

test "a section that's gone, or that needs a missing course, drops out with its pairs" {
  wanted = wanting(4, [("ORG-A", 90), ("ART-A", 90), ("BIO-A", 5)], [("ORG-A", "BIO-A", -50)])
  expect bought(wanted, free, completed: []) == ["BIO-A"]
}

test "a budget can be spent to the last point" {
  wanted = wanting(2, [("ORG-A", 60), ("BIO-A", 50)])
  expect bought(wanted, [70, 0, 0, 30]) == ["ORG-A", "BIO-A"]
  expect bought(wanted, [70, 0, 0, 31]) == ["ORG-A"]
  expect bought(wanted, [101, 0, 0, 101]).is_empty()
}

test "a marked pair changes the choice" {
  scores: List<(Str, Score)> = [("ORG-B", 50), ("PHYS-A", 40), ("BIO-A", 0)]
  expect bought(wanting(2, scores), free) == ["ORG-B", "PHYS-A"]
  expect bought(wanting(2, scores, [("BIO-A", "PHYS-A", 51)]), free) == ["PHYS-A", "BIO-A"]
  expect bought(wanting(2, scores, [("ORG-B", "PHYS-A", -41)]), free) == ["ORG-B"]
}

test "a tie goes to the section that's listed first, and nothing worthless is added" {
  expect bought(wanting(1, [("BIO-A", 5), ("ORG-A", 5)]), free) == ["BIO-A"]
  expect bought(wanting(2, [("BIO-A", 0), ("ORG-A", 5)]), free) == ["ORG-A"]
}

test "no affordable timetable beats the one that's picked" (seed: u32) {
  var rng = random.new(seed)
  offered = samples.random_catalog(edit rng)
  (completed, wanted) =
    (samples.random_transcript(edit rng), samples.random_wishes(edit rng, offered))
  prices = offered.sections.map(_ => rng.below(8))
  budget = rng.below(12)

  menu = Menu(offered, completed, wanted)
  picked = menu.best_affordable(prices, budget)
  affordable = plain.timetables(offered, completed, wanted)
    .filter(timetable => { plain.cost(timetable, prices) <= budget })

  expect affordable.has(picked)
  expect menu.score(picked) == plain.score(offered, wanted, picked)
  expect affordable.all(other => plain.score(offered, wanted, other) <= menu.score(picked))
}

test "the best among some sections is the best buy when only those are affordable" (seed: u32) {
  var rng = random.new(seed)
  offered = samples.random_catalog(edit rng)
  menu = Menu(offered, ["GEN", "C0"], samples.random_wishes(edit rng, offered))
  prices = offered.sections.map(_ => rng.below(2))
  expect menu.best_among(index => prices[index] == 0) == menu.best_affordable(prices, 0)
}
