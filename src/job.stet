// What the user enters. All of it is checked here, as it's read.
import json { Json }
import ./allowance
import ./circuit { Magnetization }
import ./core_loss
import ./units { Amount, Celsius, Length, Millimeters, Percent, Positive, Price, Spacing }
import ./winding { Window }

pub type Name = Text
  where not it.is_blank(), "can't be blank",
    not it.char_list().any(c => c.is_unsafe_to_print()), "can't have control characters"

pub data Requirement is Json {
  inductance_uh: Positive,
  peak_a: Positive,
  ripple_a: Amount,  // peak to peak
  frequency_khz: Positive,
  ambient_c: Celsius,
  max_temperature_c: Celsius,
  cooling_w_per_m2_k: Positive,
  layer_tape_mm: Spacing = 0,
}
  where (peak_a - ripple_a).abs() <= peak_a, "ripple_a can't be more than twice peak_a",
    ambient_c < max_temperature_c, "max_temperature_c must be above ambient_c"

pub fn Requirement.is_met_by(self, inductance_uh: F64) -> Bool {
  allowance.reaches(inductance_uh, @inductance_uh)
}

pub data Material is Json {
  name: Name,
  magnetization: Magnetization,
  loss: core_loss.Curves,
  tolerance_percent: Percent = 0.0,  // of its permeability
}

pub data Wire is Json { name: Name, copper_mm: Length, outer_mm: Length, price_per_m: Price }
  where copper_mm <= outer_mm, "outer_mm can't be less than copper_mm"

// The air gaps that a core can be had with. `price` is charged for one that's ground to order.
pub data Gaps is Json {
  min_mm: Spacing,
  max_mm: Spacing,
  step_mm: Length = 0.01,
  price: Price = 0,
  tolerance_mm: Spacing = 0,
  stock_mm: List<Spacing> = [],
}
  where min_mm <= max_mm, "max_mm can't be less than min_mm",
    stock_mm.all(gap => gap > 0), "each gap in stock_mm must be above 0",
    stock_mm.all(gap => min_mm <= gap <= max_mm and (gap - min_mm).units % step_mm.units == 0),
    "each gap in stock_mm must be one that min_mm, max_mm and step_mm offer"

// Returns the narrowest and the widest that a nominal gap may really be.
pub fn Gaps.extremes(self, gap: Spacing) -> (Spacing, Spacing) {
  if gap == 0 { (0, 0) } else { (max(gap - @tolerance_mm, 0), gap + @tolerance_mm) }
}

pub spec fn Gaps.offers(self, gap: Spacing) -> Bool {
  @min_mm <= gap <= @max_mm and (gap.units - @min_mm.units) % @step_mm.units == 0
}

pub fn Gaps.list(self) -> List<Spacing> {
  claim every gap in result { @offers(gap) }
  claim every gap: Spacing {
    if @offers(gap) { result.has(gap) }
  }

  var gaps = List<Spacing>()
  for units in @min_mm.units..=@max_mm.units by @step_mm.units {
    gaps.push(Millimeters.units(units))
  }

  gaps
}

pub data Core is Json {
  name: Name,
  material: Name,
  price: Price,
  area_mm2: Positive,
  path_mm: Length,
  surface_mm2: Positive,  // of the wound part, which the air cools
  window: Window,
  gap: Gaps = Gaps { min_mm: 0, max_mm: 0 },
}
  where gap.tolerance_mm == 0 or gap.max_mm + gap.tolerance_mm < min(window.length_mm, path_mm),
    "gap.max_mm plus gap.tolerance_mm must be less than both window.length_mm and path_mm",
    gap.max_mm < window.length_mm and gap.max_mm < path_mm,
    "gap.max_mm must be less than both window.length_mm and path_mm"

type Listed<T> = List<T> where not it.is_empty(), "can't be empty"

data File is Json {
  requirement: Requirement,
  materials: Listed<Frozen<Material>>,
  wires: Listed<Wire>,
  cores: Listed<Core>,
}

// Cores share their material, since its curves may have thousands of points.
pub data Candidate { core: Core, material: Frozen<Material> }

// Returns true if the parts that are ordered with this gap may differ from the nominal one.
pub fn Candidate.has_tolerance(self, gap: Spacing) -> Bool {
  @material.tolerance_percent > 0.0 or (gap > 0 and @core.gap.tolerance_mm > 0)
}

// Returns true if that's so for any gap up to the largest, which has a tolerance if any of them
// does.
pub fn Candidate.has_any_tolerance(self) -> Bool { @has_tolerance(@core.gap.max_mm) }

pub fn Candidate.without_tolerances(self) -> Candidate {
  Candidate {
    ..self,
    core: Core { ..@core, gap: Gaps { ..@core.gap, tolerance_mm: 0 } },
    material: Frozen.of(Material { ..@material.value, tolerance_percent: 0.0 }),
  }
}

pub data Job { requirement: Requirement, wires: List<Wire>, candidates: List<Candidate> }

pub data Invalid { message: Text }

spec fn are_unique(names: [Name]) -> Bool {
  every j in 0..names.size {
    every i in 0..j { names[i] != names[j] }
  }
}

// Says that no list has a name twice, and that each core names one of the materials.
spec fn File.is_consistent(self) -> Bool {
  are_unique(@materials.map(material => material.name))
    and are_unique(@wires.map(wire => wire.name))
    and are_unique(@cores.map(core => core.name))
    and every core in @cores {
      any material in @materials { material.name == core.material }
    }
}

spec fn Candidate.is_from(self, core: Core, materials: [Frozen<Material>]) -> Bool {
  identical(@core, core)
    and @material.name == core.material
    and any material in materials { identical(material, @material) }
}

// Says that the job has just what the file has, with each core beside the material that it names.
spec fn Job.is_from(self, file: File) -> Bool {
  identical(@requirement, file.requirement)
    and @wires == file.wires
    and @candidates.size == file.cores.size
    and every i, core in file.cores { @candidates[i].is_from(core, file.materials) }
}

fn check_unique(list: Str, names: [Name]) {
  claim succeeds == are_unique(names)

  var seen = Set<Text>()
  for at, name in names {
    invariant every other: Text {
      seen.has(other) == any i in 0..at { names[i] == other }
    }

    if seen.has(name) {
      fail Invalid { message: "{list}[{at}].name: \"{name}\" is used twice" }
    }

    seen.add(name)
  }
}

fn decode(source: [u8]) -> File { json.decode_strict<File>(source, accepts_non_finite: false) }

pub fn read(source: [u8]) -> Job {
  claim succeeds == (decode(source) returns file and file.is_consistent())
  claim if succeeds { decode(source) returns file and result.is_from(file) }

  file = decode(source) catch e {
    place = if e.path.is_empty() { "the job" } else { "{e.path}:" }
    fail Invalid { message: "{place} {e.reason}" }
  }

  check_unique("materials", file.materials.map(material => material.name))
  check_unique("wires", file.wires.map(wire => wire.name))
  check_unique("cores", file.cores.map(core => core.name))

  var candidates = List<Candidate>()
  for at, core in file.cores {
    material = file.materials.first_where(each => each.name == core.material) else fail Invalid {
      message: "cores[{at}].material: no material is named \"{core.material}\"",
    }

    candidates.push(Candidate { core, material })
  }

  Job { requirement: file.requirement, wires: file.wires, candidates }
}
