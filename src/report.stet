// Writes a budget as text for people to read.
import printf
import unicode
import ./access { Access }
import ./budget { Budget }
import ./rental { Rental }
import ./supplies { Purchase }
import ./units { Usd, measurement_text }

// Gives each budget in full, and if there are several, ends with a table that compares them.
pub fn of(budgets: [Budget]) -> Text {
  var sections = budgets.map(itemized)
  if budgets.size > 1 { sections.push(comparison(budgets)) }
  sections.join("\n\n")
}

fn comparison(budgets: [Budget]) -> Text {
  var rows: List<List<Text>> = [["Wall", "Sq ft", "Days", "Total", "Per sq ft"]]
  for budget in budgets {
    rows.push([
      budget.wall,
      measurement_text(budget.painted_sq_ft),
      budget.working_days.with_commas(),
      dollars(budget.total),
      budget.per_sq_ft.map(dollars) else "-",
    ])
  }

  unicode.format_table(rows, [:left, :right, :right, :right, :right])
}

// These are common in Hebrew and Arabic text, and can't be seen. The tables leave them out too.
fn without_direction_marks(name: Str) -> Text {
  name.replace("\u{200e}", "").replace("\u{200f}", "").replace("\u{61c}", "")
}

fn itemized(budget: Budget) -> Text {
  title = printf.replace_control_chars(without_direction_marks(budget.wall))
  days = budget.working_days.with_noun("working day", "working days")
  summary = "{measurement_text(budget.painted_sq_ft)} sq ft to paint, {days}"
  "{title}\n{summary}\n\n{strip_table(budget)}\n{item_table(budget)}"
}

fn strip_table(budget: Budget) -> Text {
  var rows: List<List<Text>> = [["Strip", "Width", "Height", "Sq ft", "Ground", "Access"]]
  for at, strip in budget.strips {
    job = strip.job
    rows.push([
      "{at + 1}",
      measurement_text(job.width),
      measurement_text(job.height),
      measurement_text(job.painted_sq_ft),
      job.ground.name,
      access_text(strip.access),
    ])
  }

  unicode.format_table(rows, [:right, :right, :right, :right])
}

fn access_text(access: Access) -> Text {
  match access {
    :nothing_to_paint => "nothing to paint"
    :on_foot => "on foot"
    :machine(name) => name
  }
}

fn item_table(budget: Budget) -> Text {
  items = budget.items
  var rows: List<List<Text>> = [
    row("Preparation", "", items.preparation),
    purchase_row("Primer", items.primer),
    purchase_row("Paint", items.paint),
    purchase_row("Protective coating", items.coating),
  ]
  for name, rental in items.rentals {
    rows.push(row("Rental: {name} ({rental.kind.name})", rental_period(rental), rental.rent))
    rows.push(row("Delivery: {name}", "", rental.delivery))
    if rental.setup is some(setup) {
      rows.push(row("Setup: {name}", "{measurement_text(setup.sq_ft)} sq ft", setup.cost))
    }
  }

  if items.permit is some(permit) {
    rows.push(row("Sidewalk permit", day_count(permit.days), permit.cost))
  }

  rows.push(row("Artist's fee", "", items.artist_fee))
  rows.push(row("Subtotal", "", budget.subtotal))
  rows.push(row("Contingency", "", budget.contingency))
  rows.push(row("Total", "", budget.total))
  unicode.format_table(rows, [:left, :right, :right])
}

fn row(item: Str, quantity: Str, cost: Usd) -> List<Text> { [item, quantity, dollars(cost)] }

fn purchase_row(item: Str, purchase: Purchase) -> List<Text> {
  row(item, purchase.cans.with_noun("can", "cans"), purchase.cost)
}

// Reads like "14 days", or like "27 days as 1 month + 1 week + 2 days".
fn rental_period(rental: Rental) -> Text {
  booked = rental.booked
  if booked.months == 0 and booked.weeks == 0 { return day_count(rental.days) }

  var periods = List<Text>()
  if booked.months > 0 { periods.push(booked.months.with_noun("month", "months")) }
  if booked.weeks > 0 { periods.push(booked.weeks.with_noun("week", "weeks")) }
  if booked.days > 0 { periods.push(day_count(booked.days)) }
  "{day_count(rental.days)} as {periods.join(" + ")}"
}

fn day_count(days: Int) -> Text { days.with_noun("day", "days") }

fn dollars(cost: Usd) -> Text { "${cost.text().with_commas()}" }
