import ./sample_manifests { empty_manifest, station_one, whole_manifest }
import ./sample_times { midnight }

fn read_back(text: Str, directions: Str = "ZNE") -> Earlier {
  parse(text, "q", station_one(directions), Span { start: midnight, end: midnight + 2_000_000 })
}

test "a manifest gives each direction's samples, and their archive" {
  grid = Grid { rate: Rate.of(1, 1) else panic("a valid rate"), origin: midnight }
  positions = Positions { first: 0, end: 2 }
  expect read_back(whole_manifest("q", 0, "b")).stretches
    == List.filled_by(3, direction => Stretch { direction, archive: "b", grid, positions })
  expect read_back(empty_manifest("q", 0)).stretches == []
}

test "directions are matched by name, whatever their order" {
  stretches = read_back(whole_manifest("q", 0), "EZN").stretches
  expect stretches.map(stretch => stretch.direction) == [1, 2, 0]
}

test "another recording's manifest is refused, even if it has no samples" {
  text = each(whole_manifest("q", 0), empty_manifest("q", 0))
  (from, to, what) = each(
    (`"q"`, `"Q"`, "another earthquake"),
    (`"XX.ONE..BH"`, `"XX.ONE.00.BH"`, "another station"),
    (":00.000000Z", ":01.000000Z", "another window"),
    (":02.000000Z", ":03.000000Z", "another window"),
    ("BHE", "BH2", "other directions"),
  )
  expect read_back(text.replace(from, to)) fails Unfit { problem } and problem == "is for {what}"
}

test "a manifest that no run could have written can't be read" {
  (from, to) = each(
    ("}\n", ""),
    (`"troubles"`, `"trouble"`),
    (`"sample_rate": 1`, `"sample_rate": 0`),
    (`"sample_rate": 1`, `"sample_rate": "NaN"`),
    (`"rows": 2`, `"rows": 3`),
    (`"rows": 2`, `"rows": 0`),
    (`"rows": 2`, `"rows": 9223372036854775807`),
    (`"first_row": 0`, `"first_row": 1`),
    (`"first_row": 0`, `"first_row": -9223372036854775808`),
    (`      "start": "2020`, `      "start": "0020`),
  )
  expect read_back(whole_manifest("q", 0).replace(from, to)) fails Unfit { problem }
    and problem.starts_with("can't be read: ")
}
