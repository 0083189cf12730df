# Public Mural Budget

This is a library that prices a mural, with a small command that drives it. It's for a city's mural
program, which needs budgets that it can compare for very different walls. Staff describe a wall in
upright strips and supply their rates. The library estimates preparation, paint and working days, and
chooses a ladder, lift or scaffold for each strip that needs one. It then adds rentals, a sidewalk
permit, protective coating, the artist's fee and contingency, to give an itemized budget.

## Pricing a wall

You need two JSON files, one for your rates and one for the wall. This is examples/library.json:

    {
      "name": "Branch library",
      "strips": [
        {"width": 24, "height": 11, "surface": "brick", "detail": "moderate", "ground": "sidewalk",
         "openings": [{"kind": "door", "width": 6, "height": 7, "painted": false}]},
        {"width": 30, "height": 28, "surface": "brick", "detail": "moderate", "ground": "sidewalk",
         "openings": [{"kind": "window", "width": 3, "height": 5, "count": 6, "painted": false}]},
        {"width": 12.5, "height": 5, "surface": "concrete", "detail": "simple", "ground": "slope"}
      ]
    }

From this project's folder, build the command, and give it the rates and then the wall:

    stet build src/mural/main.stet
    tmp/mural examples/rates.json examples/library.json

It prints this budget:

    Branch library
    1,034.5 sq ft to paint, 18 working days

    Strip  Width  Height  Sq ft  Ground    Access
        1     24      11    222  sidewalk  step ladder
        2     30      28    750  sidewalk  scissor lift
        3   12.5       5   62.5  slope     on foot

    Preparation                             $1,106.70
    Primer                         9 cans     $288.00
    Paint                          8 cans     $548.00
    Protective coating             7 cans     $665.00
    Rental: step ladder (ladder)   4 days      $48.00
    Delivery: step ladder                      $25.00
    Rental: scissor lift (lift)   14 days   $2,240.00
    Delivery: scissor lift                    $250.00
    Sidewalk permit               18 days     $750.00
    Artist's fee                           $20,190.00
    Subtotal                               $26,110.70
    Contingency                             $2,611.07
    Total                                  $28,721.77

To price a wall of your own, copy those two files and change them. The rates in examples/ are made up,
so use your own. Read [Limits to know](#limits-to-know) before you rely on a budget.

If you give it several walls, it ends with a table that compares them. With `--json`, it prints the
budgets as JSON for other programs.

    tmp/mural examples/rates.json examples/library.json examples/underpass.json
    tmp/mural --json examples/rates.json examples/library.json

The yard's rates, in examples/yard_rates.json, also have weekly, monthly and setup prices:

    tmp/mural examples/yard_rates.json examples/underpass.json

That budget has these rows for equipment:

    Rental: scissor lift (lift)               13 days as 1 month     $950.00
    Delivery: scissor lift                                           $250.00
    Rental: frame scaffold (scaffold)  8 days as 1 week + 3 days     $510.00
    Delivery: frame scaffold                                         $300.00
    Setup: frame scaffold                              252 sq ft     $630.00

The command exits with 1 if a wall or the rates are refused, 2 for a wrong command line or a file that
can't be read, and 3 if the output can't be written. If any wall is refused, no budget is printed.
A refusal of a field gives the file, whose field it is, the field and the reason. Strips and openings
are counted from 1, and machines, surfaces and levels of detail are named:

    mural: wall.json: strip 1, opening 2: "count": must be at least 1
    mural: rates.json: machine "boom lift": "reach", line 23: is needed

## The files

Lengths are in feet and prices in dollars, with up to two decimal places.

### The wall

A wall has a `name` and `strips`. A strip is a rectangle that starts at the ground.

| Field | Meaning |
|-|-|
| `width`, `height` | Its size. The height is from the ground to its top. Describe a gable or a slope as several strips. |
| `surface`, `detail` | Names from the rates. |
| `ground` | `sidewalk`, `pavement`, `soil`, `slope` or `stairs`. |
| `openings` | Optional. Each has a `kind` (`window` or `door`), `width`, `height`, whether it's `painted`, and a `count` if there are several. |
| `machine` | Optional. The name of the equipment to paint it from, exactly as it is in the rates. |

Describe an opening that crosses two strips as a part in each. The wall is refused if a strip's openings
don't fit in it:
- Openings of the same width and height may number no more than fit in rows: the whole number that go
  across, times the whole number that go up. So a 30 by 20 strip takes four of 15 by 9, and just one of
  16 by 12. Windows and doors count together, painted or not, however they're listed, and none is turned
  on its side.
- All of them together may take up no more than the strip's area.

A strip with `"machine": "scissor lift"` is painted from that lift, even if another machine is cheaper
or the strip is within reach on foot. The wall is refused if the name isn't in the rates, or if the
machine can't reach the top of the strip or stand on its ground. A strip with nothing to paint may name
any machine that's in the rates, and hires nothing.

For the other strips, the machines are ranked, and each strip that needs one goes to the first that
reaches it and stands on its ground. The ranking is the one that costs least in rent, delivery and setup
together, for the whole wall. So those strips may use a named machine's spare time, and needn't.

### The rates

The rates need all of these:

| Field | Meaning |
|-|-|
| `surfaces` | By name: the cost and minutes to prepare and prime a square foot, `primer_coats`, and `texture`, which multiplies what every coat uses (1 for a smooth wall). |
| `details` | By name: `paint_coats`, and the minutes and artist's fee for a square foot. |
| `primer`, `paint`, `coating` | A can's price, and the whole square feet that it covers with one coat. |
| `coating_coats`, `coating_minutes_per_sq_ft` | The coats of protective coating, and the time for each. |
| `equipment` | By name: `kind` (`ladder`, `lift` or `scaffold`), `reach` (the highest point that can be painted from it), the grounds that it `stands_on`, `daily_rate` and `delivery`. |
| `reach_on_foot` | Strips up to this height need no equipment. |
| `sidewalk_permit` | An `application_fee`, and a `daily_fee` for the days spent on sidewalk strips. |
| `hours_per_day` | The length of a working day. All the minutes above are the whole crew's. |
| `contingency_percent` | Added to the subtotal of all the other items. |

These are optional:

| Field | Meaning |
|-|-|
| A machine's `weekly_rate`, `monthly_rate` | Without one, it can't be booked for that period. A month is four weeks. |
| A machine's `setup_per_sq_ft` | Paid on the area that's painted from it, on top of delivery. It's 0 if left out. |
| `days_per_week` | The working days that a rented week covers, from 1 to 7. It's 5 if left out. |

NOTES.md has the finer rules, such as how ties are settled and how amounts are rounded.

## Limits to know

The totals here are at the yard's rates, for a simple design on concrete unless they say otherwise.

**Paint is one product, and isn't counted by color.** A small design in eight colors may be budgeted
one can, where you'd have to buy eight.

**The permit covers the days of work above a sidewalk, and not the whole hire.** If a scaffold is needed
for 18 days and 2 of them are above a sidewalk, the permit is for 2 days. That's too few if it stays up
there.

**A machine has to reach the top of a strip, even if that's glass.** A 20 by 14 strip whose top 4 ft are
an unpainted window gets the scissor lift, though the 12 ft step ladder reaches all of the paint. If no
machine reaches the top, the wall is refused.

**Naming a machine can give a lower total than the cheapest ranking.** Take strips of 40 by 20 and 80 by
30 above pavement, and one of 40 by 30 above soil. The first two go to the scissor lift and the third to
the boom lift, for $71,490.10. If strip 2 names the scissor lift, strip 1 moves to the boom lift's spare
days, and the total is $70,885.10.

**The search for equipment has no limit.** Thirty strips with 200 machines take under a second, however
many name one, and a million strips with 15 machines take about two seconds. It's slow when both lists
are long: 300 strips with 200 unlike machines took a minute and 1.3 GB, and others may take far more.

**Openings of different sizes may overlap unnoticed,** since they have no positions, and that makes the
budget too low. A 6 by 6 and a 6 by 5 window are accepted in a 10 by 10 strip.

**A band that starts above the ground has to be described from the ground.** Nothing in a wall says that
one strip is over another. If 10 ft of stucco over 10 ft of brick is entered as two strips of 30 by 10,
it's all budgeted from the 12 ft step ladder, which is too short, and there's no warning. Give the band
its height from the ground, and an unpainted opening for the part below it, as in
examples/stucco_over_brick.json:

    {
      "name": "Stucco over brick",
      "strips": [
        {"width": 30, "height": 10, "surface": "brick", "detail": "simple", "ground": "pavement"},
        {"width": 30, "height": 20, "surface": "stucco", "detail": "simple", "ground": "pavement",
         "openings": [{"kind": "window", "width": 30, "height": 10, "painted": false}]}
      ]
    }

That's 600 sq ft to paint. The brick gets the step ladder and the stucco gets the scissor lift, for
$10,437.35. List each real window or door only in the band that it's in.

## Using the library

`mural.estimate(wall, rates)` returns a `Budget`, and `mural.text_of(budgets)` writes budgets as text.
Neither touches a file. To try them, run these in an empty folder, where `$MURAL` is this project's:

    stet new . tool empty
    stet add "$MURAL" city/mural
    cp "$MURAL/examples/rates.json" .

Put this in src/main.stet:

    import city/mural { Rates, Strip, Wall }
    import io
    import json

    fn main() {
      prices = json.decode_strict<Rates>(io.read("rates.json"))
      strip = Strip { width: 40, height: 14, surface: "brick", detail: "simple", ground: :sidewalk }
      priced = mural.estimate(Wall { name: "Market", strips: [strip] }, prices)
      Console.print("{priced.items.paint.cans} cans of paint, ${priced.total} in all")
    }

The program has to be allowed to read rates.json, so have Stet add that to its limits, and then run it:

    stet needs --fix
    stet run src/main.stet

It prints this:

    5 cans of paint, $10948.85 in all

`estimate` fails with a `StripError`, which names the strip and its problem, or with `TooLarge` if a
number would overflow. mural.stet lists all that a caller can use.

In the JSON and the library, a rental has its `kind`, its working `days`, what's `booked` (`months`,
`weeks` and `days`), its `rent` and its `delivery`. If the machine's setup price is above 0, it also
has a `setup`, with `sq_ft` and `cost`.

## What's proved and what's tested

What's proved holds in every case that it describes, and `stet prove` checks it. What's only tested is
known to hold for the inputs that `stet test --scripts` tries.

These are **proved** for every call of `estimate`:
- It never panics, provided that memory doesn't run out.
- A wall gets no budget if any of its strips:
  - has a surface, a detail or a named machine that isn't in the rates
  - has an opening that's wider or taller than it is, more openings of one size than fit in rows, or
    openings that add up to more than its area. Nothing checks whether different sizes would overlap.
  - has something to paint, and can't be reached on foot or from any machine that stands on its ground
  - has something to paint, and names a machine that can't reach its top or can't stand on its ground
- A refusal that names a strip names the first such one, and the reason that it gives is true.
- Openings that really can be laid out in their strip are never refused for not fitting
  (src/proofs/wall.stet).
- Any other wall gets a budget, unless its numbers are too large. They never are for a wall of up to a
  million square feet, with at least one square foot to paint, at ordinary rates. Those have prices of up
  to $100,000, up to 10 coats and up to 1,000 machines, and src/ordinary.stet has the other bounds.

These are **proved** for every budget that it returns:
- Its strips have the size, ground and area to paint of the wall's, in order. Its painted area is
  their sum, and its working days are just enough for their work.
- Every strip with something to paint is painted on foot or from a machine. If it's on foot, it's within
  reach. If it's from a machine, that reaches its top and can stand on its ground.
- A strip that names a machine is painted from that one. If it has nothing to paint, it uses none.
- Each machine that's used has one delivery, at its listed price. Its working days are just enough
  for the work on its strips, and at least one. No other machine is charged for.
- A machine's rent is the cheapest mix of its listed months, weeks and days that covers its working days.
  A tie goes to the mix that covers the fewest days, then to the most months, then to the most weeks.
- A machine has a setup if its setup price is above 0, and not otherwise. It's charged on the area that's
  painted from that machine, to the nearest cent.
- There's a permit if there's something to paint above a sidewalk, and not otherwise. It has one
  application fee, and a daily fee for just enough days to do that work.
- Primer, paint and coating are whole cans at their listed price. They cover the wall, leaving out
  unpainted windows and doors, and one can fewer wouldn't.
- Preparation, the artist's fee, contingency and the price per square foot are the exact amounts, to
  the nearest cent.
- No item is negative. The subtotal is the sum of the items, and the total is that plus the contingency.

These are **proved** of two walls that both get a budget at the same rates (src/compare.stet):
- Leaving one more window or door unpainted never adds a can or a cent of primer, paint or coating.
- Cutting the strips into pieces, and reordering them, doesn't change the painted area, the wall's
  working days, preparation, primer, paint, coating, the permit or the artist's fee. That it doesn't change
  the equipment's cost, the contingency or the total is only tested.

The proofs take the standard library's claims as given, such as that a sort sorts. They start at a
`Wall` and `Rates`, and stop at the `Budget`. The claims are in src/budget.stet, on the function that
`mural.estimate` hands its arguments to.

These are **only tested,** on examples and on generated walls and rates, with and without named machines:
- The strips that name no machine get theirs by the ranking that's cheapest for the whole wall, or get
  none if they're within reach on foot. The whole budget is compared with a plain model that tries every
  ranking.
- Giving a machine a weekly or monthly rate that it lacked never raises the total, and renaming the
  machines, in the rates and the strips alike, never changes it.
- Cutting and reordering the strips doesn't change rent, delivery, setup, the contingency or the total,
  if each piece keeps its strip's height and named machine. The cuts go anywhere, including through windows.
- Leaving one more opening unpainted never raises the total.
- The order of the equipment in the rates doesn't matter.
- The printed text shows each strip and each item as the budget has them.

That a refusal of a field names the right strip, opening, machine, surface or level of detail is tested
on generated mistakes and names.

Reading the files, the wording of refusals, the exit codes, the table that compares walls, the JSON
and calling the library from another project are tested by examples. The ranges of the numbers in a
file, and overflow beyond the ordinary sizes, are **checked at run time**.
