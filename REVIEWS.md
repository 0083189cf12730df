# Reviews

## 2027-01-07, after "Let staff name the machine for a strip"
**No bug found.**

### What was tried
- The ticket's 8 cases, through the built command. Each gave the ticket's answer.
- 6,000 random walls and rates, against a new model in exact fractions that tries every ranking. They
  had named machines, tied and zero prices, weeks of 1 to 7 days, heights at a machine's reach, and
  strips that were all door. All 4,026 budgets had the model's total and bookings, and machines that a
  ranking gives. The other 1,974 walls were refused at the model's strip. Cutting and shuffling the
  strips, and shuffling the equipment, changed no item.
- Odd files: repeated and misspelled fields, a machine listed twice, nulls, exponents, a third decimal
  place, huge numbers, a byte order mark, other encodings, control characters in names, a file cut
  short or given twice over, and the command's own output. Each was priced or refused with a reason.
  A full or closed output exits with 3.
- The library from another project: named machines, their refusals, walls, rates and budgets written as
  JSON and read back, and a budget saved before there were bookings.
- Sizes: 30 strips with 200 machines, priced and named to slow the search, took at most 0.5 s. A million
  strips with 15 machines took 1.5 s and 400 MB. 50,000 machines on 3 strips, and 500,000 openings in one,
  each took about 0.1 s.

### For the owner to decide
These follow README.md and NOTES.md, so they aren't bugs, but each could hurt a user. The walls are
concrete with a simple design, at the yard's rates, unless they're the example's.

1. **Openings that can't all fit are accepted, and the budget is too low with no warning.** A 30 by 20
   strip above pavement has room for just one 16 by 12 window, which leaves 408 sq ft and costs $6,979.83.
   With a mistyped `"count": 3`, it's priced at 24 sq ft and $998.69. Should that be refused?
2. **The permit covers the work above the sidewalk, and not the time that a machine is hired for.** Take
   a 10 by 20 strip above a sidewalk that names `frame scaffold`, and an 80 by 20 strip above stairs. The
   scaffold has 18 days and the permit has 2. That's right if the scaffold is moved, and short if it stays up.
3. **A strip is refused for an unsafe machine, though the ticket says that it's painted from the one it
   names.** The Branch library with `step ladder` on strip 3, which is 5 ft high and within reach on foot,
   gives `strip 3: "step ladder" can't stand on slope`. This is NOTES.md's open question. Refusing looks right.
4. **An unpainted window across the top still has to be reached.** A 20 by 14 strip above pavement whose
   top 4 ft are glass gets the scissor lift, for $3,689.40. Described as 20 by 10, it gets the ladder, for
   $3,116.30. At 45 ft above a sidewalk with 10 ft of glass, it's refused, though the scaffold reaches all the paint.
5. **A large search runs on with no limit and no sign of progress.** 300 strips with 200 unlike machines
   took 58 s and 1.3 GB. Families of machines help less than README.md suggested: 300 strips with 300
   machines in five families took 5 s, and 27 s when each family stood on a different pair of grounds.
