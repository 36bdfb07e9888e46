// Reads the survey of one polling place. Its lines can be in any order.
part proofs/survey

import ./lines { InputError, Line }
import ./site {
  Door, Feature, Floor, Incline, Link, LinkKind, Lock, Parking, Place, PlaceId, PlaceKind, Site,
  Steps, Way, rise_fits,
}
import ./written

// A voter arrives outside the rooms, so a route always has to get in. Check-in and booths are in
// rooms, so the space around them is always checked.
table Role | is_in_room: Bool {
  arrive   | false
  check_in | true
  vote     | true
}

type Places { list: List<Place> = [], ids: Map<Text, PlaceId> = Map() }
  claim every name, id in @ids { written.is_named(id, name, @list) }
  claim every place in @list { @ids.has(place.name) }
  claim @list.all_distinct(place => place.name)

// Links and roles wait here until all the places are known.
type Draft {
  name: Text? = none,
  places: Places = Places {},
  links: List<(Line, LinkKind)> = [],
  roles: List<(Line, Role)> = [],
}

pub fn parse(text: Str) -> Site {
  claim if succeeds { written.give_site(lines.parse(text), result) }
  claim if succeeds {
    every line in lines.parse(text) { written.is_in_site(line, result) }
  }

  all = lines.parse(text)
  var draft = Draft {}
  for at, line in all {
    invariant draft.is_from(all) and every done in all[..at] { draft.holds(done) }

    draft.add(line)
  }

  draft.finish()
}

fn Draft.add(edit self, line: Line) {
  claim if succeeds {
    every all: List<Line> {
      if is_among(line, all) and (old self).is_from(all) { @is_from(all) }
    }
  }

  claim if succeeds {
    @holds(line) and every other: Line {
      if (old self).holds(other) { @holds(other) }
    }
  }

  if line.keyword == "site" {
    if @name is not none { fail line.error("a survey has only one site line") }
    line.allow_fields([])
    @name = line.only_name()
  } else if Role.from_name(line.keyword) is some(role) {
    @roles.push((line, role))
  } else {
    feature = Feature.from_name(line.keyword)
      else fail line.error("a survey's line can't begin with '{line.keyword}'")
    match feature {
      :parking => @places.add(line, :parking(parking(line)))
      :landing => @places.add(line, :landing(floor(line)))
      :room => @places.add(line, :room(floor(line)))
      :junction => {
        line.allow_fields([])
        @places.add(line, :junction)
      }
      :path => @links.push((line, :path(way(line))))
      :ramp => @links.push((line, :ramp(way(line))))
      :door => @links.push((line, :door(door(line))))
      :steps => @links.push((line, :steps(steps(line))))
    }
  }
}

fn Draft.finish(self) -> Site {
  claim if succeeds {
    every all: List<Line> {
      if @is_from(all) { written.give_site(all, result) }
    }
  }

  claim if succeeds {
    every line: Line {
      if @holds(line) { written.is_in_site(line, result) }
    }
  }

  Site {
    name: @name else fail InputError { message: "the survey has no site line" },
    places: @places.list,
    links: @places.connect(@links),
    arrivals: @places.with_role(:arrive, @roles),
    check_ins: @places.with_role(:check_in, @roles),
    booths: @places.with_role(:vote, @roles),
  }
}

fn Places.add(edit self, line: Line, kind: PlaceKind) {
  claim if succeeds {
    line.names is [name] and @list == old @list + [Place { name, kind }]
  }

  name = line.only_name()
  if @ids.has(name) { fail line.error("there's already a place named '{name}'") }
  @ids[name] = PlaceId(@list.size)
  @list.push(Place { name, kind })
}

fn Places.id(self, line: Line, name: Str) -> PlaceId {
  @ids.get(name) else fail line.error("there's no place named '{name}'")
}

fn Places.connect(self, surveyed: [(Line, LinkKind)]) -> List<Link> {
  claim if succeeds {
    result.size == surveyed.size and every at, link in result {
      link.kind == surveyed[at].1 and written.gives_ends(surveyed[at].0, link, @list)
    }
  }

  var links = List<Link>(), names = Set<Text>()
  for (line, kind) in surveyed {
    [name, from, to] = line.names
      else fail line.error("{line.keyword} takes a name and the two places that it joins")
    if not names.add(name) { fail line.error("there's already a link named '{name}'") }
    if from == to { fail line.error("'{name}' has to join two different places") }
    links.push(Link { name, from: @id(line, from), to: @id(line, to), kind })
  }

  links
}

fn Places.with_role(self, role: Role, roles: [(Line, Role)]) -> List<PlaceId> {
  claim if succeeds {
    every id in result { @has_role(id, role, roles) }
  }

  claim if succeeds {
    every pair in roles { pair.1 != role or written.are_among(pair.0, result, @list) }
  }

  var ids = Set<PlaceId>()
  for at, (line, line_role) in roles {
    invariant every pair in roles[..at] { pair.1 != role or @are_in(pair.0.names, ids) }
    invariant every id in ids { @has_role(id, role, roles) }

    if line_role != role { continue }
    line.allow_fields([])
    if line.names.is_empty() { fail line.error("{role.name} takes one or more places") }
    for position, name in line.names {
      invariant every pair in roles[..at] { pair.1 != role or @are_in(pair.0.names, ids) }
      invariant @are_in(line.names[..position], ids)
      invariant every id in ids { @has_role(id, role, roles) }

      id = @id(line, name)
      if (@list[Int(id)].kind is :room(_)) != role.is_in_room {
        must = if role.is_in_room { "has to be" } else { "can't be" }
        fail line.error("the place to {role.name.replace("_", " ")}, '{name}', {must} a room")
      }

      ids.add(id)
    }
  }

  if ids.is_empty() {
    fail InputError { message: "the survey has no {role.name} line" }
  }

  ids.keys()
}

fn parking(line: Line) -> Parking {
  line.allow_fields(["width", "aisle", "slope"])
  Parking { width: line.length("width"), aisle: line.length("aisle"), slope: line.slope("slope") }
}

fn floor(line: Line) -> Floor {
  line.allow_fields(["width", "length", "slope"])
  Floor { width: line.length("width"), length: line.length("length"), slope: line.slope("slope") }
}

fn way(line: Line) -> Way {
  claim if succeeds { written.gives_way(line, result) }

  line.allow_fields(["width", "rise", "slope", "run", "cross_slope"])
  (width, rise, slope) = (line.length("width"), line.length("rise"), line.slope("slope"))
  (run, cross_slope) = (line.run("run"), line.slope("cross_slope"))
  incline: Incline? = match (rise, slope) {
    (some(_), some(_)) => fail line.error("{line.keyword} takes a rise or a slope, not both")
    (some(measured), none) => :rise(measured)
    (none, some(given)) => :slope(given)
    (none, none) => none
  }

  if not rise_fits(incline, run) { fail line.error("that slope and run give too large a rise") }
  Way { width, incline, run, cross_slope }
}

fn door(line: Line) -> Door {
  line.allow_fields(["width", "threshold", "voting_day"])
  Door { width: line.length("width"), threshold: line.length("threshold"), voting_day: lock(line) }
}

fn lock(line: Line) -> Lock? {
  value = try line.field("voting_day")
  Lock.from_name(value)
    else fail line.error("voting_day has to be unlocked, locked or one_way, not '{value}'")
}

fn steps(line: Line) -> Steps {
  line.allow_fields(["width", "rise"])
  Steps { width: line.length("width"), rise: line.length("rise") }
}
