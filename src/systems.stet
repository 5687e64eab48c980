// A coordinate system, reduced to what a comparison needs. Each `source` is the part as its file
// gives it, which is only for showing.
import ./aliases { Meaning }
import ./axes { Axis }
import ./ground { Micrometers, Quantity }

// A compound system has no record of its own. It's read as a list of these, and the first of them
// carries the rest of it, in `compound_extras` and `unfamiliar_names`.
pub data System {
  kind: Kind,
  source: Text,
  source_without_codes: Text,
  codes: Codes,
  axes: Axes,
  datum: Name = Name { meaning: :nameless, source: not_given },
  is_on_wgs84: Bool = false,
  projection: Name? = none,
  is_conic: Bool = false,  // It doesn't matter which of a cone's standard parallels is the first.
  base: Base? = none,
  measures: Map<Part, Measure> = Map(),
  extras: List<Extra> = [],
  compound_extras: List<Extra> = [],     // These are in the compounds that begin with this system.
  unfamiliar_names: List<Mention> = [],  // These are anywhere in its text, or in those extras.
}

pub fn System.has_extras(self) -> Bool { not (@extras.is_empty() and @compound_extras.is_empty()) }

pub type Kind = projected | geographic | geocentric | vertical | local

// These are a system's own, and not those of its parts. Few systems have more than one.
pub data Codes { list: List<Code>, source: Text }

// What an AUTHORITY says, without its letter case or its quotes.
pub data Code { authority: Text, value: Text }

pub data Axes { list: List<Axis>, source: Text }

pub data Name { meaning: Meaning, source: Text }

// A datum or a projection, wherever it's named.
pub data Mention { kind: aliases.Kind, meaning: Meaning, source: Text }

// The latitudes and longitudes that a projection starts from.
pub data Base { source: Text, unit: Measure, axes: Axes? }

// The parts of a system that are compared by their numbers, in the order of a report. A parameter's
// case is named as in the built-in alias list.
pub table Part         | title: Str                 | parameter: Quantity? {
  ellipsoid            | "ellipsoid"                | none
  wgs84_shift          | "shift to WGS 84"          | none
  prime_meridian       | "prime meridian"           | none
  unit                 | "unit of the coordinates"  | none
  central_meridian     | "central meridian"         | :angle
  latitude_of_origin   | "latitude of origin"       | :angle
  standard_parallel_1  | "first standard parallel"  | :angle
  standard_parallel_2  | "second standard parallel" | :angle
  azimuth              | "azimuth"                  | :angle
  rectified_grid_angle | "rectified grid angle"     | :angle
  scale_factor         | "scale factor"             | :scale
  false_easting        | "false easting"            | :length
  false_northing       | "false northing"           | :length
  vertical_shift       | "vertical shift"           | :length
}

pub fn Part.wraps_around(self) -> Bool {
  self is :prime_meridian | :central_meridian | :azimuth | :rectified_grid_angle
}

// Returns the value that has the same effect as leaving a part out, if there is one. A program
// that's given no shift for another datum uses one of its own, which needn't be zero.
pub fn System.neutral_value(self, part: Part) -> List<Micrometers>? {
  match part {
    :wgs84_shift if @is_on_wgs84 => [0, 0, 0, 0, 0, 0, 0]
    :false_easting | :false_northing | :vertical_shift => [0]
    :scale_factor => [ground.true_scale]
    else => none
  }
}

pub data Measure {
  distances: List<Micrometers>,
  alternative: List<Micrometers>? = none,  // This is set if some programs read it another way.
  source: Text,
}

pub fn Measure.readings(self) -> List<List<Micrometers>> {
  if @alternative is some(other) { [@distances, other] } else { [@distances] }
}

// Whatever the program doesn't interpret is kept as an extra, so that it's never overlooked.
pub data Extra {
  topic: Topic,
  contents: Text,  // Harmless differences have been evened out.
  source: Text,
}

// What an extra is about, which pairs it with those in the other system.
pub type Topic = element(keyword: Text, Place) | datum_type | parameter(Meaning)

pub fn Topic.title(self) -> Text {
  match self {
    :element(keyword, place) => "{keyword} in {place.title()}"
    :datum_type => "type of datum"
    :parameter(_) => "unfamiliar parameter"
  }
}

// The node that an extra was found in.
pub type Place =
  | compound(systems: Size)  // The count tells apart nested compounds that start together.
  | system
  | base
  | datum
  | unit
  | base_unit
  | projection
  | direction
  | axis(index: Size, system_keyword: Text)
  | part(Part)
  // This has the value too, since standard parallels may be paired crosswise.
  | parameter(Part, Micrometers)

fn Place.title(self) -> Text {
  match self {
    :compound(_) => "the compound system"
    :system => "the system"
    :base => "the geographic base"
    :datum => "the datum"
    :unit => "the unit"
    :base_unit => "the unit of angles"
    :projection => "the projection"
    :direction => "the direction"
    :axis(index, system_keyword) => "axis {index + 1} of {system_keyword}"
    :part(part) | :parameter(part, _) => "the {part.title}"
  }
}

pub const not_given = "(not given)"
