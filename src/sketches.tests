// Walls and rates for generated tests. Each is built from a sketch, whose types only allow sizes
// that could be real, and which has few choices wherever a tie or a boundary matters.
import ./rates { Detail, Machine, MachineKind, PermitFees, Rates, Surface, WorkingWeek }
import ./samples { round_rates, wall_of }
import ./units { Factor, Feet, Price, Usd }
import ./wall { Ground, Opening, OpeningKind, Strip, Wall }

// Heights and reaches come from the same few values, so that they're often equal.
pub type Level = Int where 1 <= it <= 6
pub type Hundredths = Int where 100 <= it <= 4000
pub type Cents = Int where 0 <= it <= 30_000
pub type Few = Int where 1 <= it <= 3
pub type FewOrNone = Int where 0 <= it <= 3

// What takes up a bay, from one side of it to the other.
pub type Filling =
  | solid
  | stacked(OpeningKind, Few, Bool)  // that many openings above each other, and if they're painted
  | full_height(OpeningKind, Bool)

// A strip is a row of bays, which gives each opening a position for a cut to go through.
pub data Bay { width: Hundredths, filling: Filling }

pub type Bays = List<Bay> where 1 <= it.size <= 3

pub data StripSketch {
  bays: Bays,
  level: Level,
  is_a_hair_higher: Bool,
  is_brick: Bool,
  is_simple: Bool,
  ground: Ground,
  pick: u8?,  // which machine it names, in a wall that has names
}

pub type StripSketches = List<StripSketch> where 1 <= it.size <= 8

fn height_at(level: Int) -> Feet { Feet.units(555 * level) }

// In hundredths of a foot.
pub fn StripSketch.width(self) -> Int { @bays.sum(bay => bay.width) }

// The part of the strip between two points, with the part of each opening that lies there.
pub fn StripSketch.between(self, from: Int, to: Int) -> Strip {
  height = height_at(@level) + if @is_a_hair_higher { Feet(0.01) } else { Feet(0) }
  var openings = List<Opening>(), left = 0
  for bay in @bays {
    width = Feet.units(min(to, left + bay.width) - max(from, left))
    left += bay.width
    if width <= 0 { continue }

    match bay.filling {
      :solid => {}
      :stacked(kind, count, painted) =>
        openings.push(Opening { kind, width, height: 1.83, count, painted })
      :full_height(kind, painted) => openings.push(Opening { kind, width, height, painted })
    }
  }

  Strip {
    width: Feet.units(to - from),
    height,
    surface: if @is_brick { "brick" } else { "stucco" },
    detail: if @is_simple { "simple" } else { "fine" },
    ground: @ground,
    openings,
  }
}

pub fn wall_from(sketches: StripSketches) -> Wall {
  wall_of(sketches.map(sketch => sketch.between(0, sketch.width())))
}

// The name that the sketch picks from these, which wraps around if it's past the end.
pub fn StripSketch.pick_from(self, names: [Text]) -> Text? {
  if names.is_empty() { return none }
  names[Int(try @pick) % names.size]
}

// The same wall, where some strips name a machine that's safe for them.
pub fn named_wall_from(sketches: StripSketches, rates: Rates) -> Wall {
  var mural = wall_from(sketches)
  for at, edit strip in mural.strips {
    safe = rates.equipment.keys().filter(name => {
      machine = rates.equipment[name]
      machine.reach >= strip.height and machine.stands_on.has(strip.ground)
    })

    strip.machine = sketches[at].pick_from(safe)
  }

  mural
}

// Runs the rest of a test with no names, and again with some.
pub fn each_wall_from(sketches: StripSketches, rates: Rates) -> Wall {
  if each(false, true) { named_wall_from(sketches, rates) } else { wall_from(sketches) }
}

// The round prices make ties likely, both between two machines and between two sets of them.
pub type PriceSketch = round(FewOrNone) | exactly(Cents)

fn PriceSketch.usd(self) -> Usd {
  match self {
    :round(fifties) => Usd(50 * fifties)
    :exactly(cents) => Usd.units(cents)
  }
}

// A week or a month often costs just what some days do, which makes ties between bookings.
pub type PeriodSketch = not_offered | like_days(DayCount) | priced(PriceSketch)
pub type DayCount = Int where 0 <= it <= 30

pub fn PeriodSketch.rate(self, daily_rate: Price) -> Price? {
  match self {
    :not_offered => none
    :like_days(days) => Usd.units(days * daily_rate.units)
    :priced(price) => Usd.units(4 * price.usd().units)
  }
}

pub type SetupCents = Int where 0 <= it <= 300

pub data MachineSketch {
  initial: Few,  // so that the names aren't listed in order
  kind: MachineKind,
  level: Level,
  avoids: [Ground?; 2],
  daily_rate: PriceSketch,
  weekly_rate: PeriodSketch,
  monthly_rate: PeriodSketch,
  delivery: PriceSketch,
  setup: SetupCents?,
}

pub type MachineSketches = List<MachineSketch> where it.size <= 6
pub type QuarterHours = Int where 1 <= it <= 96

pub data RatesSketch {
  machines: MachineSketches,
  level_on_foot: FewOrNone,
  stucco_primer_coats: FewOrNone,
  coating_coats: FewOrNone,
  day: QuarterHours,
  week: WorkingWeek,
  application_fee: PriceSketch,
  daily_fee: PriceSketch,
  contingency: Cents,  // for each hundred dollars
}

// With a crane, every strip can be reached.
pub fn rates_from(sketch: RatesSketch, has_crane: Bool) -> Rates {
  var rates = Rates {
    ..round_rates(),
    coating_coats: sketch.coating_coats,
    equipment: Map(),
    reach_on_foot: height_at(sketch.level_on_foot),
    sidewalk_permit: PermitFees {
      application_fee: sketch.application_fee.usd(),
      daily_fee: sketch.daily_fee.usd(),
    },
    hours_per_day: Factor.units(25 * sketch.day),
    days_per_week: sketch.week,
    contingency_percent: Factor.units(sketch.contingency),
  }

  rates.surfaces["stucco"] = Surface {
    preparation_per_sq_ft: 0.37,
    preparation_minutes_per_sq_ft: 0.71,
    primer_coats: sketch.stucco_primer_coats,
    texture: 1.43,
  }

  rates.details["fine"] = Detail {
    paint_coats: 3,
    minutes_per_sq_ft: 9.19,
    artist_fee_per_sq_ft: 23.99,
  }

  for at, machine in sketch.machines {
    rates.equipment["machine {machine.initial}{at}"] = Machine {
      kind: machine.kind,
      reach: height_at(machine.level),
      stands_on: Ground.all.filter(ground => not machine.avoids.has(ground)),
      daily_rate: machine.daily_rate.usd(),
      weekly_rate: machine.weekly_rate.rate(machine.daily_rate.usd()),
      monthly_rate: machine.monthly_rate.rate(machine.daily_rate.usd()),
      delivery: machine.delivery.usd(),
      setup_per_sq_ft: Usd.units(machine.setup else 0),
    }
  }

  if has_crane {
    rates.equipment["the crane"] = Machine {
      kind: :lift,
      reach: 99,
      stands_on: copy Ground.all,
      daily_rate: 250,
      delivery: 500,
    }
  }

  rates
}
