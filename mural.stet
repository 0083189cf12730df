// Prices a mural from its wall and a set of rates, and chooses the equipment for each strip.
//
// This is all that a caller sees. The work is done in src/, and the claims are on
// `budget.estimate`.
pub module

import ./src/access
import ./src/booking
import ./src/budget
import ./src/job
import ./src/permit
import ./src/rates
import ./src/rental
import ./src/report
import ./src/supplies
import ./src/units
import ./src/wall

// Returns an itemized budget for the wall.
pub fn estimate(described: Wall, prices: Rates) -> Budget fails StripError | TooLarge {
  budget.estimate(described, prices)
}

// Writes each budget in full, and if there are several, ends with a table that compares them.
pub fn text_of(budgets: [Budget]) -> Text { report.of(budgets) }

// A wall
pub type Wall = wall.Wall
pub type Strips = wall.Strips
pub type Strip = wall.Strip
pub type Ground = wall.Ground
pub type Opening = wall.Opening
pub type OpeningKind = wall.OpeningKind

// The rates
pub type Rates = rates.Rates
pub type Surface = rates.Surface
pub type Detail = rates.Detail
pub type Product = rates.Product
pub type Machine = rates.Machine
pub type MachineKind = rates.MachineKind
pub type PermitFees = rates.PermitFees

// A budget
pub type Budget = budget.Budget
pub type Items = budget.Items
pub type Purchase = supplies.Purchase
pub type Rental = rental.Rental
pub type Booking = booking.Booking
pub type Setup = rental.Setup
pub type Permit = permit.Permit
pub type Assignment = access.Assignment
pub type Job = job.Job
pub type Access = access.Access

// A refusal
pub type StripError = wall.StripError
pub type Problem = wall.Problem
pub type TooLarge = units.TooLarge

// Exact quantities
pub type Feet = units.Feet
pub type SquareFeet = units.SquareFeet
pub type Usd = units.Usd
pub type Minutes = units.Minutes
pub type Pace = units.Pace
pub type Factor = units.Factor

// Numbers with a range, such as a Length, which is more than 0. `Length.of(feet)` checks one.
pub type Length = units.Length
pub type Price = units.Price
pub type Count = wall.Count
pub type Coats = rates.Coats
pub type PaintCoats = rates.PaintCoats
pub type ExtraPace = rates.ExtraPace
pub type PaintingPace = rates.PaintingPace
pub type Texture = rates.Texture
pub type Reach = rates.Reach
pub type CanSize = rates.CanSize
pub type WorkingDay = rates.WorkingDay
pub type WorkingWeek = rates.WorkingWeek
pub type Percent = rates.Percent
