// How a rental is written as JSON and read back, which includes those in old saved budgets.
part of rental

// A budget that was saved before there were weekly rates has no `booked`, and went by the day.
pub data SavedRental {
  kind: MachineKind,
  days: Int,
  booked: Booking?,
  rent: Usd,
  delivery: Usd,
  setup: Setup?,
}

pub Rental is StandIn {
  fn stand_in(self) -> SavedRental {
    Rental { kind, days, booked, rent, delivery, setup } = self
    SavedRental { kind, days, booked, rent, delivery, setup }
  }

  fn from_stand_in(take saved: SavedRental) -> Rental? {
    SavedRental { kind, days, booked, rent, delivery, setup } = saved
    Rental { kind, days, booked: booked else Booking { days }, rent, delivery, setup }
  }
}
