// Made-up definitions of every kind, and the many ways in which a contractor might write one.
import random
import unicode

pub type Kind = grid | geographic | geocentric | local | heights
pub type Shape = grid | grid_and_heights | geographic | geocentric | local | heights

pub fn Shape.kinds(self) -> List<Kind> {
  match self {
    :grid => [:grid]
    :grid_and_heights => [:grid, :heights]
    :geographic => [:geographic]
    :geocentric => [:geocentric]
    :local => [:local]
    :heights => [:heights]
  }
}

pub table Datum | name_in_gdal: Str | name_in_esri: Str {
  wgs84         | "WGS_1984"        | "D_WGS_1984"
  listed        | "Өмнөд уурхай"    | "Өмнөд_Уурхай"
  unlisted      | "Pit"             | "Pit"
}

pub const alias_list = "datum: Өмнөд уурхай\nprojection: Pit Grid"

pub table Method | name_in_gdal: Str             | name_in_esri: Str         | is_familiar: Bool | is_conic: Bool {
  transverse     | "Transverse_Mercator"         | "Gauss_Kruger"            | true              | false
  cassini        | "Cassini_Soldner"             | "Cassini"                 | true              | false
  lambert        | "Lambert_Conformal_Conic_2SP" | "Lambert_Conformal_Conic" | true              | true
  albers         | "Albers_Conic_Equal_Area"     | "Albers"                  | true              | true
  equidistant    | "Equidistant_Conic"           | "Equidistant Conic"       | true              | true
  listed         | "Pit Grid"                    | "Pit_Grid"                | true              | false
  unlisted       | "Mine Oblique"                | "Mine_Oblique"            | false             | false
  also_unlisted  | "Bonne"                       | "Bonne"                   | false             | false
}

// A step moves a number by only a few millimeters on the ground.
pub table Number   | step: F64 | name_in_gdal: Str                   | name_in_esri: Str {
  radius           | 0.002     | ""                                  | ""
  flattening       | 0.00003   | ""                                  | ""
  shift            | 0.002     | ""                                  | ""
  prime_meridian   | 2e-8      | ""                                  | ""
  unit             | 2e-10     | ""                                  | ""
  central_meridian | 2e-8      | "longitude_of_center"               | "Central_Meridian"
  latitude         | 2e-8      | "latitude_of_center"                | "Latitude_Of_Origin"
  first_parallel   | 2e-8      | "Latitude of 1st standard parallel" | "Standard_Parallel_1"
  second_parallel  | 2e-8      | "Latitude of 2nd standard parallel" | "Standard_Parallel_2"
  azimuth          | 2e-8      | "azimuth"                           | "Azimuth"
  grid_angle       | 2e-8      | "rectified_grid_angle"              | "Rectified_Grid_Angle"
  scale            | 2e-10     | "scale_factor"                      | "Scale_Factor"
  easting          | 0.002     | "false_easting"                     | "False_Easting"
  northing         | -0.002    | "false_northing"                    | "False_Northing"
  height_shift     | 0.002     | ""                                  | "Vertical_Shift"
}

// Misnamed axes point the usual ways, but each has the other's name.
pub type Axes = usual | swapped | misnamed | reversed | one_more

// Each system in a definition has this code, if its style gives codes.
pub table Code | authority: Str | value: Str {
  ours         | "Us"           | "1"
  also_ours    | "Us"           | "2"
  theirs       | "Them"         | "2"
}

pub data Definition {
  shape: Shape,
  method: Method,
  datum: Datum = :listed,
  axes: Axes = :usual,
  code: Code = :ours,
  in_feet: Bool = false,
  has_extension: Bool = false,
  has_tilt: Bool = false,  // This is an unfamiliar parameter.
  moved: List<Number> = [],
  missing: List<Number> = [],
}

pub type Edit =
  | move(Number)
  | omit(Number)
  | shape(Shape)
  | method(Method)
  | datum(Datum)
  | axes(Axes)
  | code(Code)
  | feet
  | extension
  | tilt

pub fn all_edits() -> List<Edit> {
  Number.all.map(number => Edit.move(number))
    + Number.all.map(number => Edit.omit(number))
    + Shape.all.map(shape => Edit.shape(shape))
    + Method.all.map(method => Edit.method(method))
    + Datum.all.map(datum => Edit.datum(datum))
    + Axes.all.map(axes => Edit.axes(axes))
    + Code.all.map(code => Edit.code(code))
    + [:feet, :extension, :tilt]
}

pub fn edited(original: Definition, edits: [Edit]) -> Definition {
  var definition = copy original
  for change in edits {
    match change {
      :move(number) => definition.moved.push(number)
      :omit(number) => definition.missing.push(number)
      :shape(shape) => definition.shape = shape
      :method(method) => definition.method = method
      :datum(datum) => definition.datum = datum
      :axes(axes) => definition.axes = axes
      :code(code) => definition.code = code
      :feet => definition.in_feet = not definition.in_feet
      :extension => definition.has_extension = not definition.has_extension
      :tilt => definition.has_tilt = not definition.has_tilt
    }
  }

  definition
}

// This is where a grid is, in degrees.
pub data Site { meridian: Meridian, latitude: Latitude, has_true_scale: Bool, has_zero_shift: Bool }
pub type Meridian = Int where -180 <= it <= 180
pub type Latitude = Int where -80 <= it <= 80

pub table AngleUnit | radians: Str          | per_degree: F64 {
  degree            | "0.0174532925199433"  | 1.0
  grad              | "0.01570796326794897" | 1.1111111111111112
  radian            | "1"                   | 0.017453292519943295
}

pub type EastName = easting | e | east | lon | long | longitude
pub type NorthName = northing | n | north | lat | latitude
pub type Case = mixed | upper | lower
pub type CodeStyle = quoted | bare | left_out
pub type Turns = Int where -1 <= it <= 1

pub data Style {
  is_esri: Bool = false,
  angle_unit: AngleUnit = :degree,
  east_name: EastName = :easting,
  north_name: NorthName = :northing,
  letter_case: Case = :mixed,
  codes: CodeStyle = :quoted,
  order_seed: u64 = 1,
  turns: Turns = 0,  // These are added to the central meridian, the azimuth and the grid angle.
  is_rounded: Bool = false,
  crosses_parallels: Bool = false,
}

// A change that a kind of system can't have leaves it with the usual axes.
pub fn Definition.axes_of(self, kind: Kind) -> Axes {
  if (kind, @axes) is (:heights, :swapped | :misnamed | :one_more) | (:geocentric, :one_more) {
    :usual
  } else {
    @axes
  }
}

pub fn Definition.gives(self, number: Number, kind: Kind, style: Style) -> Bool {
  is_on_earth = kind is :grid | :geographic | :geocentric
  match number {
    :unit => true
    :radius | :flattening | :prime_meridian => is_on_earth
    :shift => is_on_earth and not @missing.has(number)
    :height_shift => kind == :heights and style.is_esri and not @missing.has(number)
    else => kind == :grid and not @missing.has(number)
  }
}

pub fn Definition.text(self, site: Site, style: Style) -> Text {
  writer = Writer { definition: self, site, style }
  systems = @shape.kinds().map(kind => writer.system(kind))
  text = if systems.size == 1 or style.is_esri {
    systems.join(",")
  } else {
    node("COMPD_CS", "Site", systems)
  }

  match style.letter_case {
    :mixed => text
    :upper => unicode.upper(text)
    :lower => unicode.lower(text)
  }
}

fn node(keyword: Str, name: Str, items: [Text]) -> Text {
  "{keyword}[\"{name}\"" + items.map(item => ",{item}").join("") + "]"
}

data Writer { definition: Definition, site: Site, style: Style }

// Returns a number in meters or degrees. Rounding takes a hundredth of a step off.
fn Writer.value(self, number: Number) -> F64 {
  usual = match number {
    :radius => 6378137.0
    :flattening => 298.257223563
    :shift => if @site.has_zero_shift { 0.0 } else { 5.0 }
    :prime_meridian | :northing | :height_shift => 0.0
    :unit => 1.0
    :central_meridian => F64(@site.meridian + 360 * @style.turns)
    :latitude => F64(@site.latitude) + 0.1
    :first_parallel => F64(@site.latitude - 3)
    :second_parallel => F64(@site.latitude + 3)
    :azimuth => 323.1 + F64(360 * @style.turns)
    :grid_angle => 53.1 + F64(360 * @style.turns)
    :scale => if @site.has_true_scale { 1.0 } else { 0.9996 }
    :easting => 500000.0
  }

  steps = (if @definition.moved.has(number) { 1.0 } else { 0.0 })
    - if @style.is_rounded { 0.01 } else { 0.0 }
  usual + steps * number.step
}

fn Writer.meters_per_unit(self) -> F64 {
  if @definition.in_feet { 0.3048 } else { 1.0 }
}

fn Writer.system(self, kind: Kind) -> Text {
  var loose = @parameters(kind)
  if @definition.has_tilt { loose.push(node("PARAMETER", "Tilt", ["2.5"])) }
  var rng = random.new(@style.order_seed)
  rng.shuffle(edit loose)

  size = if kind == :geographic { @radians_per_unit() } else { @meters_per_unit() }
  var rest = loose + [node("UNIT", "Unit", ["{size * @value(:unit)}"])] + @axes(kind)
  if @definition.has_extension { rest.push(`EXTENSION["Grid","Site.gsb"]`) }

  code = @definition.code
  match @style.codes {
    :quoted => rest.push(node("AUTHORITY", code.authority, ["\"{code.value}\""]))
    :bare => rest.push("AUTHORITY[{code.authority},{code.value}]")
    :left_out => {}
  }

  name = "System {@style.order_seed}"
  per_degree = @style.angle_unit.per_degree
  match kind {
    :grid => {
      method = if @style.is_esri {
        @definition.method.name_in_esri
      } else {
        @definition.method.name_in_gdal
      }

      unit = node("UNIT", "Angle", [@style.angle_unit.radians])
      base = node("GEOGCS", "", @earth_model(kind, per_degree) + [unit])
      node("PROJCS", name, [base, node("PROJECTION", method, [])] + rest)
    }
    :geographic => node("GEOGCS", name, @earth_model(kind, per_degree) + rest)
    :geocentric => node("GEOCCS", name, @earth_model(kind, 1.0) + rest)
    :local => node("LOCAL_CS", name, [node("LOCAL_DATUM", @datum_name(), ["0"])] + rest)
    :heights if @style.is_esri => node("VERTCS", name, [node("VDATUM", @datum_name(), [])] + rest)
    :heights => node("VERT_CS", name, [node("VERT_DATUM", @datum_name(), ["2005"])] + rest)
  }
}

fn Writer.radians_per_unit(self) -> F64 {
  @style.angle_unit.radians.to_float() else panic("the table's numbers are well formed")
}

fn Writer.datum_name(self) -> Str {
  if @style.is_esri { @definition.datum.name_in_esri } else { @definition.datum.name_in_gdal }
}

fn Writer.earth_model(self, kind: Kind, per_degree: F64) -> List<Text> {
  var in_datum: List<Text> = [node("SPHEROID", "", ["{@value(:radius)}", "{@value(:flattening)}"])]
  if @definition.gives(:shift, kind, @style) { in_datum.push("TOWGS84[0,{@value(:shift)},0]") }
  [
    node("DATUM", @datum_name(), in_datum),
    node("PRIMEM", "Greenwich", ["{@value(:prime_meridian) * per_degree}"]),
  ]
}

fn Writer.parameters(self, kind: Kind) -> List<Text> {
  given = Number.all.filter(
    number => number.name_in_esri != "" and @definition.gives(number, kind, @style)
  )
  is_crossed = @style.crosses_parallels
    and @definition.method.is_conic
    and given.has(:first_parallel)
    and given.has(:second_parallel)

  given.map(number => {
    named: Number = match number {
      :first_parallel if is_crossed => :second_parallel
      :second_parallel if is_crossed => :first_parallel
      else => number
    }

    value = match number {
      :scale => @value(number)
      :easting | :northing | :height_shift => @value(number) / @meters_per_unit()
      else => @value(number) * @style.angle_unit.per_degree
    }

    node("PARAMETER", if @style.is_esri { named.name_in_esri } else { named.name_in_gdal }, [
      "{value}",
    ])
  })
}

fn Writer.axes(self, kind: Kind) -> List<Text> {
  (east_name, north_name) = (@style.east_name.name, @style.north_name.name)
  (east, north) = (node("AXIS", east_name, ["East"]), node("AXIS", north_name, ["North"]))
  first: List<Text> = if kind == :geocentric { [`AXIS["X",Other]`] } else { [] }
  match (kind, @definition.axes_of(kind), @style.is_esri) {
    (:heights, :reversed, true) => [`PARAMETER["Direction",-1]`]
    (:heights, :reversed, false) => [`AXIS["Depth",Down]`]
    (:heights, _, true) => [`PARAMETER["Direction",1]`]
    (:heights, _, false) => [`AXIS["Height",Up]`]
    (:grid | :geographic | :local, :usual, true) => []
    (_, :usual, _) => first + [east, north]
    (_, :swapped, _) => first + [north, east]
    (_, :misnamed, _) =>
      first + [node("AXIS", north_name, ["East"]), node("AXIS", east_name, ["North"])]
    (_, :reversed, _) => first + [`AXIS["Westing",West]`, `AXIS["Southing",South]`]
    (_, :one_more, _) => [east, north, `AXIS["Height",Up]`]
  }
}
