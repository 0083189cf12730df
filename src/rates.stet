// The rates that staff supply. One set of rates prices many walls.
import json { Json }
import ./units { Factor, Feet, Length, Pace, Price }
import ./wall { Ground }

pub type Coats = Int where it >= 0, "can't be negative"
pub type PaintCoats = Int where it >= 1, "must be at least 1"
pub type ExtraPace = Pace where it >= 0, "can't be negative"
pub type PaintingPace = Pace where it > 0, "must be more than 0"
pub type Texture = Factor where it > 0, "must be more than 0"
pub type Reach = Feet where it >= 0, "can't be negative"
pub type CanSize = Int where it >= 1, "must be at least 1"
pub type WorkingDay = Factor where 0 < it <= 24, "must be more than 0 and at most 24"
pub type WorkingWeek = Int where 1 <= it <= 7, "must be a whole number from 1 to 7"
pub type Percent = Factor where it >= 0, "can't be negative"

pub data Surface {
  preparation_per_sq_ft: Price,
  preparation_minutes_per_sq_ft: ExtraPace,  // including priming
  primer_coats: Coats,
  texture: Texture,  // how much of each coat it takes, where a smooth wall takes 1
}

pub data Detail {
  paint_coats: PaintCoats,
  minutes_per_sq_ft: PaintingPace,
  artist_fee_per_sq_ft: Price,
}

pub data Product { can_price: Price, sq_ft_per_can: CanSize }

pub type MachineKind = ladder | lift | scaffold

pub data Machine {
  kind: MachineKind,
  reach: Length,  // the highest point that can be painted from it
  stands_on: List<Ground>,
  daily_rate: Price,
  weekly_rate: Price? = none,  // Without a rate, it can't be booked for that period.
  monthly_rate: Price? = none,
  delivery: Price,             // there and back
  setup_per_sq_ft: Price = 0,  // for the area that's painted from it
}

pub data PermitFees { application_fee: Price, daily_fee: Price }

pub data Rates {
  surfaces: Map<Text, Surface>,
  details: Map<Text, Detail>,
  primer: Product,
  paint: Product,
  coating: Product,
  coating_coats: Coats,
  coating_minutes_per_sq_ft: ExtraPace,  // for each coat
  equipment: Map<Text, Machine>,
  reach_on_foot: Reach,  // Strips up to this height need no equipment.
  sidewalk_permit: PermitFees,
  hours_per_day: WorkingDay,
  days_per_week: WorkingWeek = 5,  // the working days that a rented week covers
  contingency_percent: Percent,
}

pub Rates is Json
