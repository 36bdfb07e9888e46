import ./lines { InputError }
import ./samples { county_limits, site_with }
import ./site { LinkId, PlaceId }
import ./writer

// Whether a remedy removes the first fault of a link, or of a place if there's no link.
fn helps(remedy: Str, survey_line: Str) -> Bool {
  site = site_with(survey_line)
  limits = county_limits()
  (spot, found) = if site.links.first() is some(link) {
    (Spot.link(LinkId(0)), faults.of_link(link, limits))
  } else {
    (Spot.place(PlaceId(2)), faults.of_place(site.places[2], limits))
  }

  parse(remedy)[0].removes(found[0], spot, site, limits)
}

test "a portable ramp has to meet the limits for ramps, exactly" {
  steps = "steps s lot hall width=1000 rise=150"
  expect helps("ramp r width=915 run=1800", steps)
  expect not helps("ramp r width=915 run=1799", steps)
  expect not helps("ramp r width=914 run=1800", steps)
  expect helps("ramp r width=915 run=99999", "steps s lot hall width=1000 rise=760")
  expect not helps("ramp r width=915 run=99999", "steps s lot hall width=1000 rise=761")
}

test "a portable ramp has to be known to fit" {
  ramp = "ramp r width=915 run=1800"
  expect helps(ramp, "steps s lot hall width=915 rise=150")
  expect not helps(ramp, "steps s lot hall {each("width=914 rise=150", "rise=150", "width=915")}")
}

test "a portable ramp covers a short steep slope or a threshold, but not a cross slope" {
  ramp = "ramp r width=915 run=1800"
  expect helps(ramp, "{each("path", "ramp")} s lot hall width=915 rise=150 run=900")
  expect not helps(ramp, "path s lot hall width=915 rise=150 run=1801")
  expect not helps(ramp, "ramp s lot hall width=915 rise=10 run=900 cross_slope=1:10")
  expect helps(ramp, "door d lot hall width=815 threshold=150")
  expect not helps(ramp, "door d lot hall width=815 threshold=151")
  expect not helps(ramp, "door d lot hall width=700 threshold=20")
}

test "an enlargement has to gain enough, in the right measurement of the right feature" {
  hinges = "enlarge e for=door width=50"
  expect helps(hinges, "door d lot hall width=765")
  expect not helps(
    hinges,
    each("door d lot hall width=764", "door d lot hall", "path p lot hall width=914"),
  )
  expect helps("enlarge e for=parking aisle=1525", "parking p width=2440 aisle=0")
  expect not helps("enlarge e for=parking aisle=1525", "parking p width=2439")
}

test "unlocking helps with a door that's known to be locked" {
  door = "door d lot hall width=900 threshold=0"
  expect helps("unlock u", "{door} voting_day=locked")
  expect not helps("unlock u", each(door, "steps s lot hall"))
}

test "a mistake in a remedy is refused" {
  (line, message) = each(
    ("lift l", "a remedy is ramp, unlock or enlarge, not 'lift'"),
    ("ramp r width=915", "ramp needs run"),
    ("ramp width=915 run=900", "ramp takes one name, in quotes if it has spaces"),
    ("enlarge e width=5", "enlarge needs for"),
    ("enlarge e for=gate width=5", "there's no such thing as 'gate'"),
    ("enlarge e for=steps width=5", "'steps' has no size to enlarge"),
    ("enlarge e for=room", "enlarge needs width or length"),
    ("enlarge e for=door aisle=5", "enlarge has no field 'aisle' (it has for, width)"),
  )
  expect parse(line) fails InputError { line_number: 1, message }
}

test "any remedies are read as they were written" (
  ramp: PortableRamp,
  a: Length,
  b: Length,
  seed: Int,
) {
  enlargements: List<(Feature, List<(Measure, Length)>)> = [
    (:parking, [(:width, a), (:aisle, b)]),
    (:parking, [(:aisle, a)]),
    (:landing, [(:width, a), (:length, b)]),
    (:room, [(:width, b), (:length, a)]),
    (:room, [(:width, a)]),
    (:path, [(:width, a)]),
    (:ramp, [(:width, b)]),
    (:door, [(:width, a)]),
  ]

  var listed: List<Remedy> = [
    Remedy { name: "ramp #1", kind: :ramp(ramp) },
    Remedy { name: "key", kind: :unlock },
  ]

  for at, (feature, gains) in enlargements {
    kind = RemedyKind.enlarge(Enlargement { feature, gains: Map.of_pairs(gains) })
    listed.push(Remedy { name: "e{at}", kind })
  }

  expect parse(writer.remedies_file(listed, seed)) == listed
}
