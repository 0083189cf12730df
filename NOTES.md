# Notes

## Rules that must always hold
1. Nobody is sent up equipment that can't reach the top of the strip or can't stand on its ground. If a
   strip needs a machine and none can, the wall gets no budget. Nor does it if a strip with something
   to paint names a machine that can't, even when that strip is within reach on foot.
2. Each machine that's used is delivered once, and one that isn't used costs nothing.
3. Paint, primer and coating are bought in whole cans: enough for the wall, and not a can more.
4. A window or a door that's marked as unpainted costs nothing. It's left out of paint, preparation,
   primer, coating, working time, setup and the artist's fee.
5. The total is the sum of the items, to the cent.
6. Budgets are comparable: the same wall costs the same, however it's cut into strips.
7. Every machine is booked for at least its working days, by the cheapest mix of whole months, weeks
   and days that covers them, even if it covers more. Of mixes that cost the same, it's the one that
   covers the fewest days, then the one with the most months, then the most weeks.
8. Giving a machine a weekly or monthly rate that it lacked never raises a total, and renaming a
   machine, in the rates and in the strips that name it, never changes one.
9. A strip that names a machine is painted from that and nothing else, even if another is cheaper or
   it's within reach on foot. The machine has one rental for all of its strips, named or not.
10. Openings that really can be laid out in their strip are never refused for not fitting.
11. The strip, opening, machine, surface or level of detail that a refusal names is one that has the
    mistake. Strips, openings and the items of a list are counted from 1.

## Other rules
- Amounts are added up exactly, and rounded once for each item: money to the nearest cent, with a half
  going up, and cans and days up to a whole one.
- The crew may change machines at midday. So a day and a half each on a ladder and a lift is 2 working
  days for each machine, and 3 for the wall and its permit.
- Booking extra days changes neither the working days nor the permit.
- A weekly or monthly rate of 0 is a real price.
- A machine's setup is shown even if it comes to $0.00, so long as its price is above 0.
- A rental that's booked only by the day reads like `14 days`. Any other reads like
  `27 days as 1 month + 1 week + 2 days`, leaving out periods with none.
- If several rankings cost the same, any may be used. Which one doesn't depend on how the wall is cut,
  or on the order of the strips or the equipment.
- A wall may be refused as too large if any cost that's tried would overflow, even for a machine or a
  period that wouldn't be booked. That takes a price far beyond any real one.
- A strip that's all unpainted needs no equipment, however tall it is.
- The artist's fee pays for the painting and coating. Other labor belongs in the cost of preparation.
- An unknown or repeated field in a file is refused, and so is a wall with no strips. The refusal of an
  unknown field gives its line, and its name or its column.
- A syntax error in a file that's all on one line is given `at byte N`, which counts from 0.
- A printed budget leaves the invisible direction marks U+200E, U+200F and U+061C out of names, and
  shows any other control character as U+FFFD. The JSON keeps names as they were given.
- A budget that was saved as JSON before there were bookings still decodes, as booked by the day.
