// A surveyed polling place: a network of places, and the links between them. A measurement that
// wasn't taken is none.
import ./rules
import ./slope { Length, Run, Slope }

pub type PlaceId = index of Site.places
pub type LinkId = index of Site.links

pub data Site {
  name: Text,
  places: List<Place>,
  links: List<Link>,
  arrivals: List<PlaceId>,
  check_ins: List<PlaceId>,
  booths: List<PlaceId>,
}

pub data Place { name: Text, kind: PlaceKind }

// A junction is only a point where links meet, so it has nothing to measure.
pub type PlaceKind = parking(Parking) | landing(Floor) | room(Floor) | junction

pub data Parking { width: Length?, aisle: Length?, slope: Slope? }
pub data Floor { width: Length?, length: Length?, slope: Slope? }

pub data Link { name: Text, from: PlaceId, to: PlaceId, kind: LinkKind }
pub type LinkKind = path(Way) | ramp(Way) | door(Door) | steps(Steps)

pub data Way { width: Length?, incline: Incline?, run: Run?, cross_slope: Slope? }
  where rise_fits(incline, run)

// A survey gives either how far a way rises, or how steep it is.
pub type Incline = rise(Length) | slope(Slope)

pub data Door { width: Length?, threshold: Length?, voting_day: Lock? }
pub data Steps { width: Length?, rise: Length? }

// A one-way door opens only for someone going from its link's `from` to its `to`.
pub type Lock = unlocked | locked | one_way

// What a place or a link is, without its measurements. These are a survey's keywords.
pub type Feature = parking | landing | room | junction | path | ramp | door | steps

pub type Spot = place(PlaceId) | link(LinkId)

pub fn Site.name_at(self, spot: Spot) -> Str {
  match spot {
    :place(id) => @places[id].name
    :link(id) => @links[id].name
  }
}

pub fn Site.feature_at(self, spot: Spot) -> Feature {
  match spot {
    :place(id) => match @places[id].kind {
      :parking(_) => :parking
      :landing(_) => :landing
      :room(_) => :room
      :junction => :junction
    }
    :link(id) => match @links[id].kind {
      :path(_) => :path
      :ramp(_) => :ramp
      :door(_) => :door
      :steps(_) => :steps
    }
  }
}

// Whether a way that has these would rise by no more than a Length can hold.
pub fn rise_fits(incline: Incline?, run: Run?) -> Bool {
  (some(:slope(given)), some(long)) = (incline, run) else return true
  i128(long) * i128(given.rise) <= i128(Int.max_value()) * i128(given.run)
}

// A rise that's worked out from a slope is rounded up to a whole millimeter.
pub fn Way.rise(self) -> Length? {
  claim result == rules.way_rise(self)

  match try @incline {
    :rise(measured) => measured
    :slope(given) => given.rise_over(try @run)
  }
}

// The slope along the way, which is never rounded.
pub fn Way.slope(self) -> Slope? {
  match try @incline {
    :rise(rise) => Slope { rise, run: try @run }
    :slope(given) => given
  }
}

pub fn Link.other_end(self, end: PlaceId) -> PlaceId {
  if end == @from { @to } else { @from }
}

pub fn Link.joins(self, here: PlaceId, there: PlaceId) -> Bool {
  (@from == here or @to == here) and @other_end(here) == there
}

pub fn Link.is_one_way(self) -> Bool { @kind is :door(door) and door.voting_day == :one_way }

pub fn Link.is_wrong_way_from(self, end: PlaceId) -> Bool { @is_one_way() and end != @from }
