# Reviews

## 2027-01-08, at c99a6c5

**Tried.** About 65,000 small random tables, against test/reference.py's model, and with `--omit`,
`--final` and `--transform`. None panicked, disagreed with the model or gave a broken SVG. I followed
each "Check reading" with `--omit`, which found bugs 1 and 4. By hand, I tried odd headings,
comments and numbers, wrong options, saving over the table through links, and piping the chart back
in, and looked at four charts. Tables of 10,000 rows, of 5,000-digit numbers and with exponents of
±324 each took under 5 s.

### Bugs, worst first

**1. The advice can name only a good reading, and leave out the miscopied one.** This is a
first-order decay, with reading 2 copied as 0.52 for 0.62:

    time (s),c (M),uncertainty
    0,0.89,0.02
    60,0.52,0.02
    120,0.42,0.02
    180,0.29,0.02
    240,0.20,0.02

- Right: reading 2 is among those to check. README.md says that they're "just those without which a
  line fits the rest", and `--kinetics --omit 2` gives "First order".
- Seen: "Check reading 3: without it, a line fits the rest.", with no hint that there are others.
  `--kinetics --omit 3` then gives "Second order", with no "If". Only `--transform ln` says to check
  readings 1 and 2.
- Of 2,340 random first-order decays that had one reading off by 0.1 and got advice, 122 weren't
  told to check that reading.

**2. Headings that start with # are dropped without a word if one has a quoted comma.**

    # of drops,"c, M",error (%)
    0,0.80,2
    100,0.62,2
    200,0.49,2
    300,0.38,2
    400,0.29,2
    600,0.18,2

- Right: a refusal, as there is for `# of drops,c (M),error (%)`. NOTES.md refuses a table whose
  comment "would, as its headings, change what the uncertainties mean". With its first cell in
  quotes, this one gives the logarithms, and −0.00250 ± 0.00006.
- Seen: exit 0, with each 2% read as ± 2 M. It prints "Several transformations fit" and
  −0.001 ± 0.007. `# of drops,c (M),"error, %"` does the same, and `# of drops,"c (M)","u (mM)"`
  isn't refused either.

**3. A trial's number hides the percent in a heading.** Take the rows of bug 2 under
`t (s),c (M),Trial 1 percentage uncertainty`.

- Right: the logarithms, and −0.00250 ± 0.00006 per s, as under `Trial A percentage uncertainty`.
  The heading says percent, and the 1 isn't that percentage's own number, as it is in `95% CI`.
- Seen: exit 0, with each 2% read as ± 2 M, and −0.001 ± 0.007 M per s. `Trial 1 % error` does the
  same.

**4. "Without it, a line fits the rest" can be contradicted by `--omit`.**

    time (s),c (M),uncertainty
    0,1.00,0.02
    30,0.51,0.02
    60,0.00,0.02
    90,0.00,0.02
    120,0.00,0.02

- Right: the two runs agree. The first says "Check readings 1 and 2: without any one of them, a line
  fits the rest.", and `--omit 2` is to work as if that row weren't there.
- Seen: `--omit 2` says "No straight line passes through every error bar", and now "Check reading
  1". It happens with `--final` too, for a gas that's all collected by the third reading.

**5. A row that starts with another language's #N/A vanishes.**

    t (s);c (M);u
    0;0,80;0,02
    100;0,62;0,02
    #NV;0,49;0,02
    300;0,38;0,02

- Right: a refusal of line 4, as there is for `#N/A` and `#WERT!`. `#NV` is a German spreadsheet's
  error, and by NOTES.md such a line isn't a comment, and no reading is left out unsaid.
- Seen: exit 0, with three readings, and neither the chart nor the report mentions the other. So the
  last row becomes reading 3. `#N/D` and `#N/B` vanish too.

### For the owner to decide

These follow NOTES.md, but could mislead a student.
- **A reaction that's over by the second reading.** 1.00, 0.00 and 0.00, each ± 0.02, give "No
  straight line passes through every error bar" and "Check readings 1, 2 and 3", though a fast
  first-order decay fits them all. 1.00, −0.01, −0.005 and −0.01 give "…but the reciprocals do", and
  "If second order" as the only block. Should first order be offered?
- **One reading that's well below zero skips the logarithms.** In bug 2's rows with ± 0.02, write
  −0.38 for 0.38. No reading is named to check, though `--omit 4` gives a straight line.
- **Some mismatched units pass without warning.** `c (mol/L)` beside `u [mM]`, and `V (L)` beside
  `± mL`, are each read as one unit, so the bars are 1,000 times too long.
- **A line break in a heading changes its meaning.** With one between `relative` and `error`, a bare
  number is an amount and isn't refused. With one before `(M)`, the slope loses its unit.
- **A first row with several slips becomes the headings.** With no headings, `0 s,1 M,n/a` is left
  out, and the graph is called "1 M against 0 s".
