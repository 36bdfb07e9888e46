// Writes limits, remedies and surveys as README.md describes them, and calls none of the code that
// reads them. A seed varies all that shouldn't matter: the order of lines and fields, spacing,
// quotes, comments, line endings, and how a missing measurement is written.
import random { Rng }
import /src/limits { FloorLimits, Limits, WayLimits }
import /src/remedies { Remedy }
import /src/site { Floor, Link, Place, PlaceId, Site, Way }
import /src/slope { Slope }

type Field = (Text, Text?)
type Row { keyword: Text, names: List<Text> = [], fields: List<Field> = [] }

pub fn limits_file(limits: Limits, seed: Int) -> Text {
  rows: List<Row> = [
    Row {
      keyword: "parking",
      fields: [
        length("min_width", limits.parking.min_width),
        length("min_aisle", limits.parking.min_aisle),
        ratio("max_slope", limits.parking.max_slope),
      ],
    },
    Row { keyword: "landing", fields: floor_limits(limits.landing) },
    Row { keyword: "room", fields: floor_limits(limits.room) },
    Row { keyword: "path", fields: way_limits(limits.path) },
    Row { keyword: "ramp", fields: way_limits(limits.ramp) },
    Row {
      keyword: "door",
      fields: [
        length("min_width", limits.door.min_width),
        length("max_threshold", limits.door.max_threshold),
      ],
    },
    Row {
      keyword: "rise",
      fields: [
        length("max_between_landings", limits.rise.max_between_landings),
        ratio("exempt_up_to", limits.rise.exempt_up_to),
      ],
    },
  ]
  file(rows.map(row => [row]), seed)
}

pub fn remedies_file(remedies: [Remedy], seed: Int) -> Text {
  file([remedies.map(remedy_row)], seed)
}

pub fn survey_file(site: Site, seed: Int) -> Text {
  groups: List<List<Row>> = [
    [Row { keyword: "site", names: [site.name] }],
    site.places.map(place_row),
    site.links.map(link => link_row(link, site)),
    role_rows("arrive", site.arrivals, site),
    role_rows("check_in", site.check_ins, site),
    role_rows("vote", site.booths, site),
  ]
  file(groups, seed)
}

fn length(key: Str, value: Int?) -> Field { (key, value.map(n => "{n}")) }

fn ratio(key: Str, value: Slope?) -> Field { (key, value.map(slope_text)) }

// A percent always gets both of its decimals.
fn slope_text(slope: Slope) -> Text {
  if not slope.is_percent { return "{slope.rise}:{slope.run}" }
  "{slope.rise / 100}.{(slope.rise % 100).zero_pad(2)}%"
}

fn floor_limits(limits: FloorLimits) -> List<Field> {
  [
    length("min_width", limits.min_width),
    length("min_length", limits.min_length),
    ratio("max_slope", limits.max_slope),
  ]
}

fn way_limits(limits: WayLimits) -> List<Field> {
  [
    length("min_width", limits.min_width),
    ratio("max_slope", limits.max_slope),
    ratio("max_cross_slope", limits.max_cross_slope),
  ]
}

fn remedy_row(remedy: Remedy) -> Row {
  (keyword, fields): (Str, List<Field>) = match remedy.kind {
    :ramp(ramp) => ("ramp", [length("width", ramp.width), length("run", ramp.run)])
    :unlock => ("unlock", [])
    :enlarge(enlargement) => {
      var gains = enlargement.gains.map((measure, gain) => length(measure.name, gain))
      gains.push(("for", enlargement.feature.name))
      ("enlarge", gains)
    }
  }

  stock: List<Field> = if remedy.stock is none { [] } else { [length("stock", remedy.stock)] }
  Row { keyword, names: [remedy.name], fields: fields + stock }
}

fn place_row(place: Place) -> Row {
  (keyword, fields): (Str, List<Field>) = match place.kind {
    :parking(space) => (
      "parking",
      [length("width", space.width), length("aisle", space.aisle), ratio("slope", space.slope)],
    )
    :landing(floor) => ("landing", floor_fields(floor))
    :room(floor) => ("room", floor_fields(floor))
    :junction => ("junction", [])
  }

  Row { keyword, names: [place.name], fields }
}

fn floor_fields(floor: Floor) -> List<Field> {
  [length("width", floor.width), length("length", floor.length), ratio("slope", floor.slope)]
}

fn link_row(link: Link, site: Site) -> Row {
  (keyword, fields): (Str, List<Field>) = match link.kind {
    :path(way) => ("path", way_fields(way))
    :ramp(way) => ("ramp", way_fields(way))
    :door(door) => {
      lock: Field = ("voting_day", door.voting_day.map(it => "{it.name}"))
      ("door", [length("width", door.width), length("threshold", door.threshold), lock])
    }
    :steps(steps) => ("steps", [length("width", steps.width), length("rise", steps.rise)])
  }

  Row {
    keyword,
    names: [link.name, site.places[link.from].name, site.places[link.to].name],
    fields,
  }
}

fn way_fields(way: Way) -> List<Field> {
  [
    length("width", way.width),
    length("rise", if way.incline is some(:rise(rise)) { rise } else { none }),
    ratio("slope", if way.incline is some(:slope(given)) { given } else { none }),
    length("run", way.run),
    ratio("cross_slope", way.cross_slope),
  ]
}

fn role_rows(keyword: Str, ids: [PlaceId], site: Site) -> List<Row> {
  ids.chunks(2).map(pair => Row { keyword, names: pair.map(id => site.places[id].name) })
}

// Mixes the groups' lines together, and keeps the order within each group.
fn file(groups: [List<Row>], seed: Int) -> Text {
  var rng = random.new(seed), turns = List<Int>(), written = List.filled(groups.size, 0)
  for at, group in groups { turns.grow_by(group.size, at) }
  rng.shuffle(edit turns)

  var text = pick(edit rng, ["", "\u{feff}"])
  for at in turns {
    text.add(line(groups[at][written[at]], edit rng))
    text.add(pick(edit rng, ["", " ", " # width=1 run=\"2"]))
    text.add(pick(edit rng, ["\n", "\r\n", "\n\t\n", "\n#room x\n"]))
    written[at] += 1
  }

  if rng.chance(0.5) { text.trim_end() } else { text }
}

fn line(row: Row, edit rng: Rng) -> Text {
  var words: List<Text> = [row.keyword], fields = copy row.fields
  for name in row.names {
    is_plain = not name.starts_with("#") and not name.has(' ') and not name.has('=')
    words.push(if is_plain and rng.chance(0.5) { name } else { "\"{name}\"" })
  }

  rng.shuffle(edit fields)
  for (key, value) in fields {
    if value is none and rng.chance(0.5) { continue }
    words.push("{key}={value else "?"}")
  }

  pick(edit rng, ["", "  "]) + words.join(pick(edit rng, [" ", "\t", " \t  "]))
}

fn pick(edit rng: Rng, choices: [Str]) -> Text { choices[rng.below(choices.size)] }
