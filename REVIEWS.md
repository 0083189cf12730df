# Reviews

## 2027-01-07, after "Let staff name the machine for a strip"
**No bug found.**

### What was tried
- The ticket's 8 cases, through the built command. Each gave the ticket's answer.
- 6,000 random walls and rates, against a new model in exact fractions that tries every ranking. They
  had named machines, tied and zero prices, weeks of 1 to 7 days, heights at a machine's reach, and
  strips that were all door. All 4,026 budgets had the model's total and bookings, and machines that a
  ranking gives. The other 1,974 walls were refused at the model's strip. Cutting and shuffling the
  strips, and shuffling the equipment, changed no item.
- Odd files: repeated and misspelled fields, a machine listed twice, nulls, exponents, a third decimal
  place, huge numbers, a byte order mark, other encodings, control characters in names, a file cut
  short or given twice over, and the command's own output. Each was priced or refused with a reason.
  A full or closed output exits with 3.
- The library from another project: named machines, their refusals, walls, rates and budgets written as
  JSON and read back, and a budget saved before there were bookings.
- Sizes: 30 strips with 200 machines, priced and named to slow the search, took at most 0.5 s. A million
  strips with 15 machines took 1.5 s and 400 MB. 50,000 machines on 3 strips, and 500,000 openings in one,
  each took about 0.1 s.

### For the owner to decide
These follow README.md and NOTES.md, so they aren't bugs, but each could hurt a user. The walls are
concrete with a simple design, at the yard's rates, unless they're the example's.

1. **Openings that can't all fit are accepted, and the budget is too low with no warning.** A 30 by 20
   strip above pavement has room for just one 16 by 12 window, which leaves 408 sq ft and costs $6,979.83.
   With a mistyped `"count": 3`, it's priced at 24 sq ft and $998.69. Should that be refused?
2. **The permit covers the work above the sidewalk, and not the time that a machine is hired for.** Take
   a 10 by 20 strip above a sidewalk that names `frame scaffold`, and an 80 by 20 strip above stairs. The
   scaffold has 18 days and the permit has 2. That's right if the scaffold is moved, and short if it stays up.
3. **A strip is refused for an unsafe machine, though the ticket says that it's painted from the one it
   names.** The Branch library with `step ladder` on strip 3, which is 5 ft high and within reach on foot,
   gives `strip 3: "step ladder" can't stand on slope`. This is NOTES.md's open question. Refusing looks right.
4. **An unpainted window across the top still has to be reached.** A 20 by 14 strip above pavement whose
   top 4 ft are glass gets the scissor lift, for $3,689.40. Described as 20 by 10, it gets the ladder, for
   $3,116.30. At 45 ft above a sidewalk with 10 ft of glass, it's refused, though the scaffold reaches all the paint.
5. **A large search runs on with no limit and no sign of progress.** 300 strips with 200 unlike machines
   took 58 s and 1.3 GB. Families of machines help less than README.md suggested: 300 strips with 300
   machines in five families took 5 s, and 27 s when each family stood on a different pair of grounds.

## 2027-01-07, a second look at the same code
**No bug found.** This review went where the one above didn't, and that one's five points still stand.

### What was tried
- "A wall that names no machine gets the same budget as today", against a build from before the ticket.
  2,000 random walls, half at rates full of ties, gave the same text and JSON, byte for byte.
- 500 walls of up to 30 strips, with 8 to 12 machines and some strips naming one, against a new exact
  model of the cheapest ranking. Every equipment cost agreed. Shuffling the strips and the equipment
  moved no strip to another machine.
- 2,000 spellings of a price, with exponents, long runs of zeros and too many digits, and some in quotes,
  like `"1,200"` and `"12 ft"`. Each was read exactly or refused. A placeholder price of $999,999,999 on
  a machine that isn't needed changed nothing.
- Walls named in Chinese, Persian, Hebrew, Arabic and emoji, and machines named `on foot`, `none` or
  nothing at all. The prices were right. An invisible direction mark in a wall's name prints as U+FFFD in
  its title, and is left out of the table that compares walls.
- Files reached through links, a loop of links, pipes, a pipe that stalls for 40 s, odd file names, and the
  same wall twice. A wall that was being rewritten during 1,000 runs gave the old budget, the new one or a
  refusal, and never a mix.
- JSON budgets from today's build and two earlier ones, read by the library from another project. Each
  printed just as the build that wrote it does.
- Sizes: 20 new arrangements of 30 strips and 200 machines, some with names of 400 characters, took at most
  0.41 s. 20,000 walls in one run took 0.3 s, and 20,000 strips that each name their own machine took 0.06 s.
  A million strips took 1.3 s, as text or as JSON. With a catalog in six families, 1,000 strips took up to
  1.7 s for 198 machines, and up to 18 s for 480.

### For the owner to decide
These follow the tickets, README.md and NOTES.md, so they aren't bugs. All are at the yard's rates, on
concrete with a simple design unless they say otherwise.

1. **A band that starts above the ground can't be described, and the obvious try gets a ladder that's too
   short.** Take a 30 by 20 wall above pavement, with 10 ft of brick below 10 ft of stucco. As two strips of
   30 by 10, it's all painted from the 12 ft step ladder, for $9,748.75. README.md does say that a strip
   starts at the ground, but not what to do here. It works to make the stucco 20 ft high and call its lower
   half an unpainted window, which gets the scissor lift, for $10,437.35. Should a strip have a starting height?
2. **The cheapest ranking isn't always the cheapest way to use the machines.** Take 40 by 20 and 80 by 30
   above pavement, and 40 by 30 above soil. The first two go to the scissor lift, and the total is $71,490.10.
   If strip 2 names `scissor lift`, which it already had, strip 1 moves to the boom lift's spare days, and
   the total falls by $605.00, to $70,885.10. So the same wall can cost less when staff name machines, and
   a budget doesn't show which strips named one.
3. **Paint isn't counted by color, so a small mural gets too little.** An intricate 10 by 10 design is
   budgeted 1 can, $68.50. In eight colors, each bought in whole cans, it would take $548.00.
4. **A refusal of the rates doesn't name the machine.** It reads like `"equipment.*.delivery"`, with a line
   number. If the rates are all on one line, as a program may write them, a price with three decimal
   places is refused with nothing to say whose it is.
