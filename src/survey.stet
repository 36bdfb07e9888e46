// Reads the survey of one polling place. Its lines can be in any order.
import ./lines { InputError, Line }
import ./site {
  Door, Feature, Floor, Link, LinkKind, Lock, Parking, Place, PlaceId, PlaceKind, Site, Steps, Way,
}

// A voter arrives outside the rooms, so a route always has to get in. Check-in and booths are in
// rooms, so the space around them is always checked.
table Role | is_in_room: Bool {
  arrive   | false
  check_in | true
  vote     | true
}

type Places { list: List<Place> = [], ids: Map<Text, PlaceId> = Map() }

pub fn parse(text: Str) -> Site {
  var name: Text? = none, places = Places {}
  var links = List<(Line, LinkKind)>(), roles = List<(Line, Role)>()
  for line in lines.parse(text) {
    if line.keyword == "site" {
      if name is not none { fail line.error("a survey has only one site line") }
      line.allow_fields([])
      name = line.only_name()
    } else if Role.from_name(line.keyword) is some(role) {
      roles.push((line, role))
    } else {
      feature = Feature.from_name(line.keyword)
        else fail line.error("a survey's line can't begin with '{line.keyword}'")
      match feature {
        :parking => places.add(line, :parking(parking(line)))
        :landing => places.add(line, :landing(floor(line)))
        :room => places.add(line, :room(floor(line)))
        :junction => {
          line.allow_fields([])
          places.add(line, :junction)
        }
        :path => links.push((line, :path(way(line))))
        :ramp => links.push((line, :ramp(way(line))))
        :door => links.push((line, :door(door(line))))
        :steps => links.push((line, :steps(steps(line))))
      }
    }
  }

  Site {
    name: name else fail InputError { message: "the survey has no site line" },
    places: places.list,
    links: places.connect(links),
    arrivals: places.with_role(:arrive, roles),
    check_ins: places.with_role(:check_in, roles),
    booths: places.with_role(:vote, roles),
  }
}

fn Places.add(edit self, line: Line, kind: PlaceKind) {
  name = line.only_name()
  if @ids.has(name) { fail line.error("there's already a place named '{name}'") }
  @ids[name] = PlaceId(@list.size)
  @list.push(Place { name, kind })
}

fn Places.id(self, line: Line, name: Str) -> PlaceId {
  @ids.get(name) else fail line.error("there's no place named '{name}'")
}

fn Places.connect(self, surveyed: [(Line, LinkKind)]) -> List<Link> {
  var links = List<Link>(), names = Set<Text>()
  for (line, kind) in surveyed {
    [name, from, to] = line.names
      else fail line.error("{line.keyword} takes a name and the two places that it joins")
    if not names.add(name) { fail line.error("there's already a link named '{name}'") }
    if from == to { fail line.error("'{name}' has to join two different places") }
    links.push(Link { name, from: @id(line, from), to: @id(line, to), kind })
  }

  links
}

fn Places.with_role(self, role: Role, roles: [(Line, Role)]) -> List<PlaceId> {
  var ids = Set<PlaceId>()
  for (line, line_role) in roles {
    if line_role != role { continue }
    line.allow_fields([])
    if line.names.is_empty() { fail line.error("{role.name} takes one or more places") }
    for name in line.names {
      id = @id(line, name)
      if (@list[Int(id)].kind is :room(_)) != role.is_in_room {
        must = if role.is_in_room { "has to be" } else { "can't be" }
        fail line.error("the place to {role.name.replace("_", " ")}, '{name}', {must} a room")
      }

      ids.add(id)
    }
  }

  if ids.is_empty() {
    fail InputError { message: "the survey has no {role.name} line" }
  }

  ids.keys()
}

fn parking(line: Line) -> Parking {
  line.allow_fields(["width", "aisle", "slope"])
  Parking { width: line.length("width"), aisle: line.length("aisle"), slope: line.slope("slope") }
}

fn floor(line: Line) -> Floor {
  line.allow_fields(["width", "length", "slope"])
  Floor { width: line.length("width"), length: line.length("length"), slope: line.slope("slope") }
}

fn way(line: Line) -> Way {
  line.allow_fields(["width", "rise", "run", "cross_slope"])
  Way {
    width: line.length("width"),
    rise: line.length("rise"),
    run: line.run("run"),
    cross_slope: line.slope("cross_slope"),
  }
}

fn door(line: Line) -> Door {
  line.allow_fields(["width", "threshold", "voting_day"])
  Door { width: line.length("width"), threshold: line.length("threshold"), voting_day: lock(line) }
}

fn lock(line: Line) -> Lock? {
  value = try line.field("voting_day")
  Lock.from_name(value)
    else fail line.error("voting_day has to be unlocked, locked or one_way, not '{value}'")
}

fn steps(line: Line) -> Steps {
  line.allow_fields(["width", "rise"])
  Steps { width: line.length("width"), rise: line.length("rise") }
}
