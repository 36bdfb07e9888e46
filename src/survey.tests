import ./limits
import ./slope { Slope }
import ./testing/drawn
import ./testing/writer

const hall = """
  site "Town Hall"
  arrive lot curb
  check_in hall
  vote hall
  path walk lot curb width=1 rise=2 run=3 cross_slope=4:5
  ramp side curb porch width=?
  steps front curb porch width=6 rise=7
  door main porch hall width=8 threshold=9 voting_day=one_way
  parking lot width=10 aisle=11 slope=12:13
  junction curb
  landing porch width=14 length=15 slope=16:17
  room hall
  """

test "each measurement goes where it belongs, and one that's left out is none" {
  (lot, curb, porch, room) = (PlaceId(0), PlaceId(1), PlaceId(2), PlaceId(3))
  site = parse(hall)
  expect site.name == "Town Hall"
  expect site.arrivals == [lot, curb] and site.check_ins == [room] and site.booths == [room]
  expect site.places.map(place => place.name) == ["lot", "curb", "porch", "hall"]
  expect site.places.map(place => place.kind) == [
    :parking(Parking { width: 10, aisle: 11, slope: Slope { rise: 12, run: 13 } }),
    :junction,
    :landing(Floor { width: 14, length: 15, slope: Slope { rise: 16, run: 17 } }),
    :room(Floor { width: none, length: none, slope: none }),
  ]
  expect site.links.map(link => (link.from, link.to))
    == [(lot, curb), (curb, porch), (curb, porch), (porch, room)]
  expect site.links.map(link => link.kind) == [
    :path(Way { width: 1, incline: :rise(2), run: 3, cross_slope: Slope { rise: 4, run: 5 } }),
    :ramp(Way { width: none, incline: none, run: none, cross_slope: none }),
    :steps(Steps { width: 6, rise: 7 }),
    :door(Door { width: 8, threshold: 9, voting_day: :one_way }),
  ]
}

test "a slope gives the rise, which is rounded up to a whole millimeter" {
  cases: List<(Str, Int?)> = [
    ("slope=8% run=5000", 400),
    ("slope=1:12 run=1200", 100),
    ("slope=1:12 run=1201", 101),
    ("slope=0.01% run=1", 1),
    ("slope=0% run=9000", 0),
    ("slope=100% run=9223372036854775807", Int.max_value()),
    ("slope=8% rise=? run=5000", 400),
    ("slope=? rise=7 run=5000", 7),
    ("slope=? rise=? run=5000", none),
    ("slope=8% run=?", none),
  ]
  for (fields, rise) in cases {
    kind = parse("{hall}\n{each("path", "ramp")} back curb porch {fields}").links[4].kind
    expect (kind is :path(way) | :ramp(way)) and way.rise() == rise
  }
}

test "a mistake in a line is refused, with the line's number" {
  (line, message) = each(
    ("site Annex", "a survey has only one site line"),
    ("lift up curb porch", "a survey's line can't begin with 'lift'"),
    ("room hall", "there's already a place named 'hall'"),
    ("room voting room", "room takes one name, in quotes if it has spaces"),
    ("junction bend width=900", "junction has no field 'width' (it has none)"),
    ("door main porch hall", "there's already a link named 'main'"),
    ("door back porch", "door takes a name and the two places that it joins"),
    ("door back porch gym", "there's no place named 'gym'"),
    ("door back hall hall", "'back' has to join two different places"),
    (
      "door back porch hall voting_day=yes",
      "voting_day has to be unlocked, locked or one_way, not 'yes'",
    ),
    ("ramp back curb porch rise=280 slope=7% run=4000", "ramp takes a rise or a slope, not both"),
    ("path back curb porch rise=0 slope=0:1", "path takes a rise or a slope, not both"),
    ("steps back curb porch slope=50%", "steps has no field 'slope' (it has width, rise)"),
    ("steps back curb porch slope=?", "steps has no field 'slope' (it has width, rise)"),
    (
      "path back curb porch slope=100.01% run=9223372036854775807",
      "that slope and run give too large a rise",
    ),
    ("vote", "vote takes one or more places"),
    ("vote gym", "there's no place named 'gym'"),
    ("vote curb", "the place to vote, 'curb', has to be a room"),
    ("check_in porch", "the place to check in, 'porch', has to be a room"),
    ("arrive hall", "the place to arrive, 'hall', can't be a room"),
  )
  expect parse("{hall}\n{line}") fails InputError { line_number: 13, message }
}

test "a survey needs a site, an arrival, a check-in and a booth" {
  keyword = each("site", "arrive", "check_in", "vote")
  expect parse(hall.replace("{keyword} ", "# ")) fails InputError {
    line_number: none,
    message: "the survey has no {keyword} line",
  }
}

// Names that look like other parts of a line.
const odd_names: List<Text> = ["a", "A", "two words", "#1", "width=9", "?", "Café", "room", " a"]

fn odd_name(index: Int) -> Text {
  odd_names[index % odd_names.size] + "'".repeat(index / odd_names.size)
}

test "any survey is read as it was written" (
  kinds: List<PlaceKind>,
  joins: List<(LinkKind, u8, u8)>,
  room: Floor,
  seed: Int,
) {
  all_kinds = kinds + [:junction, :room(room)]
  places = List.filled_by(all_kinds.size, at => Place { name: odd_name(at), kind: all_kinds[at] })
  links = List.filled_by(joins.size, at => {
    (kind, start, offset) = joins[at]
    from = Int(start) % places.size
    to = (from + 1 + Int(offset) % (places.size - 1)) % places.size
    Link { name: odd_name(at), from: PlaceId(from), to: PlaceId(to), kind }
  })

  ids = List.filled_by(places.size, at => PlaceId(at))
  rooms = ids.filter(id => all_kinds[Int(id)] is :room(_))
  site = Site {
    name: odd_name(joins.size),
    places,
    links,
    arrivals: ids.filter(id => not rooms.has(id)),
    check_ins: rooms.first_items(3),
    booths: rooms.last_items(3).reversed(),
  }

  expect parse(writer.survey_file(site, seed)) == site
}

// A generated Slope is hardly ever a percent.
test "surveys and limits that have percents are read as they were written" {
  for seed in 0..500 {
    case = drawn.with_levels(drawn.case(seed, most_places: 8), seed)
    expect parse(writer.survey_file(case.site, seed)) == case.site
    expect limits.parse(writer.limits_file(case.limits, seed)) == case.limits
  }
}
