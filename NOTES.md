# Notes

## Open questions about the spec
The spec is a short brief. These are the guesses that the owner is most likely to want changed.

- **Which equipment, when several would do?** The program hires the set of machines that costs least
  in rent and delivery, and paints each strip from the hired machine with the lowest daily rate that
  can work there. It doesn't move a strip to a dearer machine to use up the end of a paid day, so
  a crew could sometimes spend less. And where two hired machines have the same daily rate, their names
  decide which gets a strip, so renaming one can change the total by a day's rent.
- **How is equipment rented?** By the whole day, for the work on its own strips, as if the crew
  finished with one machine before it took the next. There are no weekly rates. Scaffolding is priced
  like any other machine, so putting it up and taking it down belong in its delivery.
- **When is a sidewalk permit needed?** For all work on a strip above a sidewalk, even from a ladder or
  on foot. There's one application fee for a wall, and a fee for each day.
- **Can the crew change machines in the middle of a day?** The working days and the permit assume so,
  but each machine's days are rounded up separately. A day and a half each on a ladder and a lift gives
  4 days of rent and a permit for 3. If a new machine means a new day, that permit is a day short.
- **Do unpainted windows and doors cost anything else?** No. They're also left out of preparation,
  primer, coating, working time and the artist's fee.
- **How long can the list of equipment be?** There's no limit, and the search for the cheapest set is
  exact, so it can take a minute and gigabytes (README.md has the sizes). A limit, or settling for a
  nearly cheapest set, would bound that.
- **Which units?** Feet, square feet and dollars.

## Rules that must always hold
1. Nobody is sent up equipment that can't reach the top of the strip or can't stand on its ground. If
   nothing can, the wall gets no budget.
2. Each machine that's used is delivered once, and one that isn't used costs nothing.
3. Paint, primer and coating are bought in whole cans: enough for the wall, and not a can more.
4. A window or a door that's marked as unpainted adds no paint cost.
5. The total is the sum of the items, to the cent.
6. Budgets are comparable: the same wall costs the same, however it's cut into strips.

## Other rules
- Amounts are added up exactly, and rounded once for each item: money to the nearest cent, with a half
  going up, and cans and days up to a whole one.
- Of two hired machines with the same daily rate, a strip goes to the one whose name sorts first.
- If two sets of machines cost the same, either may be hired. Which one doesn't depend on how the wall
  is cut, or on the order of the strips or the equipment.
- A wall is refused as too large if the cost of any set of machines that's tried would overflow, even
  one that wouldn't be hired. That takes a price far beyond any real one.
- Paint is counted as one product, and not by color.
- The artist's fee pays for the painting and coating. Other labor belongs in the cost of preparation.
- Equipment has to reach a strip's full height, even if there's an unpainted window at the top.
- A strip that's all unpainted needs no equipment and no permit.
- Openings have no position. Each must be no wider or taller than its strip, and together they can't
  exceed its area. So two 6 by 6 windows are accepted in a 10 by 10 strip, though they'd overlap.
  Describe one that crosses two strips as a part in each.
- An unknown or repeated field in a file is refused, and so is a wall with no strips.
- If any wall is refused, no budget is printed.
