// Chooses which machines to hire.
import ./rates { Rates }

// Returns the machines' names, with the lowest daily rate first. Ties go by name, so that the order
// of the list in the rates doesn't matter.
pub fn by_daily_rate(rates: Rates) -> List<Text> {
  rates.equipment.keys().sorted_by(name => (rates.equipment[name].daily_rate, name[..]))
}
