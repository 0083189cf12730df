// The rates that staff supply. One set of rates prices many walls.
import json { Json }
import ./units { Factor, Pace, Price }

pub type Coats = Int where it >= 0, "can't be negative"
pub type PaintCoats = Int where it >= 1, "must be at least 1"
pub type ExtraPace = Pace where it >= 0, "can't be negative"
pub type PaintingPace = Pace where it > 0, "must be more than 0"
pub type Texture = Factor where it > 0, "must be more than 0"
pub type CanSize = Int where it >= 1, "must be at least 1"
pub type WorkingDay = Factor where 0 < it <= 24, "must be more than 0 and at most 24"
pub type Percent = Factor where it >= 0, "can't be negative"

pub data Surface {
  preparation_per_sq_ft: Price,
  preparation_minutes_per_sq_ft: ExtraPace,  // including priming
  primer_coats: Coats,
  texture: Texture,  // how much of each coat it takes, where a smooth wall takes 1
}

pub data Detail {
  paint_coats: PaintCoats,
  minutes_per_sq_ft: PaintingPace,
  artist_fee_per_sq_ft: Price,
}

pub data Product { can_price: Price, sq_ft_per_can: CanSize }

pub data Rates {
  surfaces: Map<Text, Surface>,
  details: Map<Text, Detail>,
  primer: Product,
  paint: Product,
  coating: Product,
  coating_coats: Coats,
  coating_minutes_per_sq_ft: ExtraPace,  // for each coat
  hours_per_day: WorkingDay,
  contingency_percent: Percent,
}

pub Rates is Json
