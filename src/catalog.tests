import random
import ./plain
import ./samples { meeting }

fn meeting_at(code: Str, meetings: [Meeting]) -> Section {
  Section { code, course: code, benches: 1, meetings }
}

test "sections clash if any two of their meetings share a moment" {
  lab = meeting_at("A", [meeting(:monday, 9, 12), meeting(:friday, 14, 17)])
  expect lab.conflicts_with(meeting_at("B", [meeting(:tuesday, 9, 12), meeting(:friday, 16, 18)]))
  expect lab.conflicts_with(meeting_at("B", [meeting(:monday, 10, 11)]))
  expect not lab.conflicts_with(meeting_at("B", [meeting(:monday, 12, 15), meeting(:monday, 8, 9)]))
}

test "a timetable is valid exactly when the plain version says so" (seed: u32) {
  var rng = random.new(seed)
  (offered, completed) = (samples.random_catalog(edit rng), samples.random_transcript(edit rng))
  timetable = Set.of(List.filled_by(offered.sections.size, i => i).filter(_ => rng.chance(0.4)))
  expect offered.is_valid_timetable(completed, timetable)
    == plain.is_valid(offered, completed, timetable)
}
