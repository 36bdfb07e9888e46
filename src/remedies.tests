import ./lines { InputError }
import ./site { Incline, LinkId, PlaceId }
import ./testing/drawn { Case }
import ./testing/samples { county_limits, site_with, spots_of }
import ./testing/writer

// Whether a remedy removes the first fault of a link, or of a place if there's no link.
fn helps(remedy: Str, survey_line: Str) -> Bool {
  site = site_with(survey_line)
  limits = county_limits()
  (spot, found) = if site.links.first() is some(link) {
    (Spot.link(LinkId(0)), faults.of_link(link, limits))
  } else {
    (Spot.place(PlaceId(2)), faults.of_place(site.places[2], limits))
  }

  parse(remedy)[0].removes(found[0], spot, site, limits)
}

test "a portable ramp has to meet the limits for ramps, exactly" {
  steps = "steps s lot hall width=1000 rise=150"
  expect helps("ramp r width=915 run=1800", steps)
  expect not helps("ramp r width=915 run=1799", steps)
  expect not helps("ramp r width=914 run=1800", steps)
  expect helps("ramp r width=915 run=99999", "steps s lot hall width=1000 rise=760")
  expect not helps("ramp r width=915 run=99999", "steps s lot hall width=1000 rise=761")
}

test "a portable ramp has to be known to fit" {
  ramp = "ramp r width=915 run=1800"
  expect helps(ramp, "steps s lot hall width=915 rise=150")
  expect not helps(ramp, "steps s lot hall {each("width=914 rise=150", "rise=150", "width=915")}")
}

test "a portable ramp covers a short steep slope or a threshold, but not a cross slope" {
  ramp = "ramp r width=915 run=1800"
  expect helps(ramp, "{each("path", "ramp")} s lot hall width=915 rise=150 run=900")
  expect not helps(ramp, "path s lot hall width=915 rise=150 run=1801")
  expect not helps(ramp, "ramp s lot hall width=915 rise=10 run=900 cross_slope=1:10")
  expect helps(ramp, "door d lot hall width=815 threshold=150")
  expect not helps(ramp, "door d lot hall width=815 threshold=151")
  expect not helps(ramp, "door d lot hall width=700 threshold=20")
}

test "a portable ramp has to climb all of the rise that a slope gives" {
  ramp = "ramp r width=915 run=1800"
  expect helps(ramp, "ramp s lot hall width=915 slope=15% run=1000")
  expect not helps(ramp, "ramp s lot hall width=915 slope=15.01% run=1000")

  site = site_with("ramp s lot hall width=915 slope=15%")
  for fault in faults.of_link(site.links[0], county_limits()) {
    expect not parse(ramp)[0].removes(fault, :link(LinkId(0)), site, county_limits())
  }
}

test "an enlargement has to gain enough, in the right measurement of the right feature" {
  hinges = "enlarge e for=door width=50"
  expect helps(hinges, "door d lot hall width=765")
  expect not helps(
    hinges,
    each("door d lot hall width=764", "door d lot hall", "path p lot hall width=914"),
  )
  expect helps("enlarge e for=parking aisle=1525", "parking p width=2440 aisle=0")
  expect not helps("enlarge e for=parking aisle=1525", "parking p width=2439")
}

test "unlocking helps with a door that's known to be locked" {
  door = "door d lot hall width=900 threshold=0"
  expect helps("unlock u", "{door} voting_day=locked")
  expect not helps("unlock u", each(door, "steps s lot hall"))
}

test "a mistake in a remedy is refused" {
  (line, message) = each(
    ("lift l", "a remedy is ramp, unlock or enlarge, not 'lift'"),
    ("ramp r width=915", "ramp needs run"),
    ("ramp width=915 run=900", "ramp takes one name, in quotes if it has spaces"),
    ("enlarge e width=5", "enlarge needs for"),
    ("enlarge e for=gate width=5", "there's no such thing as 'gate'"),
    ("enlarge e for=steps width=5", "'steps' has no size to enlarge"),
    ("enlarge e for=room", "enlarge needs width or length"),
    ("enlarge e for=door aisle=5", "enlarge has no field 'aisle' (it has for, width, stock)"),
  )
  expect parse(line) fails InputError { line_number: 1, message }
}

test "any remedy may have a stock, which is a whole number from 0 up" {
  line = each("ramp r width=915 run=900", "unlock u", "enlarge e for=door width=5")
  expect parse(line)[0].stock is none
  expect parse("{line} stock=0")[0].stock == 0 and parse("{line} stock=12")[0].stock == 12

  value = each("?", "", "-1", "+1", "1.5", "two")
  message = "stock has to be a whole number with no sign, not '{value}'"
  expect parse("{line} stock={value}") fails InputError { line_number: 1, message }
}

test "two remedies can't share a name, or the report couldn't say which one fits" {
  expect parse("ramp r width=915 run=1800\nramp r width=915 run=10") fails InputError {
    line_number: 2,
    message: "there's already a remedy named 'r'",
  }
}

test "any remedies are read as they were written" (
  ramp: PortableRamp,
  a: Length,
  b: Length,
  stock: Count?,
  seed: Int,
) {
  enlargements: List<(Feature, List<(Measure, Length)>)> = [
    (:parking, [(:width, a), (:aisle, b)]),
    (:parking, [(:aisle, a)]),
    (:landing, [(:width, a), (:length, b)]),
    (:room, [(:width, b), (:length, a)]),
    (:room, [(:width, a)]),
    (:path, [(:width, a)]),
    (:ramp, [(:width, b)]),
    (:door, [(:width, a)]),
  ]

  var listed: List<Remedy> = [
    Remedy { name: "ramp #1", kind: :ramp(ramp), stock },
    Remedy { name: "key", kind: :unlock },
  ]

  for at, (feature, gains) in enlargements {
    kind = RemedyKind.enlarge(Enlargement { feature, gains: Map.of_pairs(gains) })
    listed.push(Remedy { name: "e{at}", kind, stock })
  }

  expect parse(writer.remedies_file(listed, seed)) == listed
}

// All that any route could meet there. A remedy doesn't depend on a missing landing's numbers.
fn faults_at(spot: Spot, site: Site, limits: Limits) -> List<Fault> {
  match spot {
    :place(id) => faults.of_place(site.places[id], limits)
      + if faults.is_landing(site.places[id], limits) { [] } else { [Fault.no_landing(1, 0)] }
    :link(id) => faults.of_link(site.links[id], limits)
      + if site.links[id].is_one_way() { [Fault.wrong_way] } else { [] }
  }
}

fn Enlargement.grow(self, edit size: Length?, measure: Measure) {
  if size is some(before) { size = before + (@gains.get(measure) else 0) }
}

// The site as staff would measure it, once they had used the remedy at this spot.
fn with_remedy(remedy: Remedy, spot: Spot, take site: Site) -> Site {
  match (remedy.kind, spot) {
    (:enlarge(it), :place(id)) => match edit site.places[id].kind {
      :parking(space) => {
        it.grow(edit space.width, :width)
        it.grow(edit space.aisle, :aisle)
      }
      :landing(floor) | :room(floor) => {
        it.grow(edit floor.width, :width)
        it.grow(edit floor.length, :length)
      }
      :junction => {}
    }
    (:enlarge(it), :link(id)) => match edit site.links[id].kind {
      :path(way) | :ramp(way) => it.grow(edit way.width, :width)
      :door(door) => it.grow(edit door.width, :width)
      :steps(_) => {}
    }
    (:unlock, :link(id)) => if edit site.links[id].kind is :door(door) {
      door.voting_day = :unlocked
    }
    (:ramp(ramp), :link(id)) => {
      rise = match site.links[id].kind {
        :path(way) | :ramp(way) => way.rise()
        :steps(steps) => steps.rise
        :door(door) => door.threshold
      }

      (incline, level) = (rise.map(it => Incline.rise(it)), Slope { rise: 0, run: 1 })
      site.links[id].kind =
        :ramp(Way { width: ramp.width, incline, run: ramp.run, cross_slope: level })
    }
    (:unlock | :ramp(_), :place(_)) => {}
  }

  site
}

test "once an offered remedy is in place, its barrier is gone and there's no new one" {
  var offers = Map<Text, Int>()
  for seed in 0..2000 {
    Case { limits, remedies, site } = drawn.case(seed, most_places: 8)
    for spot in spots_of(site) {
      before = faults_at(spot, site, limits)
      for fault in before {
        for remedy in remedies.filter(it => it.removes(fault, spot, site, limits)) {
          after = faults_at(spot, with_remedy(remedy, spot, site), limits)
          expect after.size < before.size
          expect after.all(left => before.any(had => subject(had) == subject(left)))
          expect not after.any(left => subject(left) == subject(fault))
          offers.increment("{site.feature_at(spot).name} {subject(fault)}")
        }
      }
    }
  }

  // That's each size of each feature, a slope on a path or a ramp, steps, three of a door's, and a
  // landing in a room.
  expect offers.size == 16
}

test "an enlargement is offered for every barrier that's gone once it's in place" {
  for seed in 0..2000 {
    Case { limits, remedies, site } = drawn.case(seed, most_places: 8)
    for spot in spots_of(site) {
      for remedy in remedies {
        if not (remedy.kind is :enlarge(it) and it.feature == site.feature_at(spot)) { continue }
        after = faults_at(spot, with_remedy(remedy, spot, site), limits).map(subject)
        for fault in faults_at(spot, site, limits) {
          expect remedy.removes(fault, spot, site, limits) == not after.has(subject(fault))
        }
      }
    }
  }
}

// What a fault is about, without its numbers.
fn subject(fault: Fault) -> Text {
  match fault {
    :too_small(measure, _, _) | :too_high(measure, _, _) | :too_steep(measure, _, _) => measure.name
    else => "{fault}"
  }
}
