// A coordinate system, reduced to what a comparison needs. Each `source` is the part as its file
// gives it, which is only for showing.
import ./aliases { Meaning }
import ./axes { Axis }
import ./ground { Micrometers }

pub data System {
  kind: Kind,
  source: Text,
  axes: Axes,
  datum: Name = Name { meaning: :unfamiliar(""), source: not_given },
  measures: Map<Part, Measure> = Map(),
  extras: Map<Topic, Extra> = Map(),
}

pub type Kind = geographic | geocentric

pub data Axes { list: List<Axis>, source: Text }

pub data Name { meaning: Meaning, source: Text }

// The parts of a system that are compared by their numbers, in the order of a report.
pub table Part   | title: Str {
  ellipsoid      | "ellipsoid"
  wgs84_shift    | "shift to WGS 84"
  prime_meridian | "prime meridian"
  unit           | "unit of the coordinates"
}

// Returns the value that has the same effect as leaving the part out, if there is one.
pub fn Part.neutral_value(self) -> List<Micrometers>? {
  match self {
    :wgs84_shift => [0, 0, 0, 0, 0, 0, 0]
    else => none
  }
}

pub data Measure {
  distances: List<Micrometers>,
  alternative: List<Micrometers>? = none,  // This is set if some programs read it another way.
  source: Text,
}

pub fn Measure.readings(self) -> List<List<Micrometers>> {
  if @alternative is some(other) { [@distances, other] } else { [@distances] }
}

// Whatever the program doesn't interpret is kept as an extra, so that it's never overlooked.
pub data Extra {
  contents: Set<Text>,  // Letter case and the spelling of numbers have been evened out.
  source: Text,
}

// What an extra is about, which pairs it with one in the other system.
pub type Topic = element(Text)

pub fn Topic.title(self) -> Text {
  match self {
    :element(description) => description
  }
}

pub const not_given = "(not given)"
