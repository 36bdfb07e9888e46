// What a draft knows about the lines that it has read.
part of survey

spec fn is_among(line: Line, all: [Line]) -> Bool {
  any it in all { identical(it, line) }
}

// All that the draft has came from these lines.
spec fn Draft.is_from(self, all: [Line]) -> Bool {
  every place in @places.list {
    any line in all { written.gives_place(line, place) }
  }
    and every pair in @links {
      is_among(pair.0, all) and written.gives_link_kind(pair.0, pair.1)
    }
    and every pair in @roles { is_among(pair.0, all) and pair.0.keyword == pair.1.name }
}

// The draft has what this line gives.
spec fn Draft.holds(self, line: Line) -> Bool {
  (line.keyword == "site" and line.names is [name] and @name == name)
    or any place in @places.list { written.gives_place(line, place) }
    or any pair in @links {
      identical(pair.0, line) and written.gives_link_kind(line, pair.1)
    }
    or any pair in @roles { identical(pair.0, line) and line.keyword == pair.1.name }
}

spec fn Places.has_role(self, id: PlaceId, role: Role, roles: [(Line, Role)]) -> Bool {
  any pair in roles {
    pair.1 == role and any name in pair.0.names { written.is_named(id, name, @list) }
  }
}

spec fn Places.are_in(self, names: [Text], ids: Set<PlaceId>) -> Bool {
  every name in names { @ids.get(name) is some(id) and ids.has(id) }
}
