# Notes

## Rules that must always hold
1. A lot with a missing required test is never reported as passing.
2. A result given as a bound passes only if every value that it allows would pass, and fails only if
   every such value would fail.
3. Numbers are compared exactly. A result is converted to the specification's unit, and then rounded
   once, in the way that the specification declares.
4. A failing result is never hidden, whether by another result for that test or by other tests.
5. Nothing is guessed. A result that can't be read, is in a unit that can't be converted, or is too
   coarse to decide never passes.
6. A result counts only for the lot that it's listed under, and only for the test that it names.
7. A lot never passes with a line under it that names no known test and reports a failure, or whose
   name is a test's with footnotes, and which would fail or couldn't be judged as that test.
8. A line that names no known test never supplies a required result, and never makes a lot FAIL.
9. Two materials' results never make one lot.
10. A word for compliance meets our numeric limit only if every value that the supplier's limit allows
    would pass ours.
11. The supplier's limit never replaces ours. `--supplier-limits` makes no other kind of result pass, and
    never hides a failure. Without that option, their limit isn't used.
12. A result such as "<LOQ" or "BDL" meets a numeric limit only by a figure on its line, in a unit that
    converts. "<LOQ" needs an LOQ, below which every value would pass, and never meets a limit of absence.

Rules 4, 7 and 9 are known to break. The [limits in README.md](README.md#limits) say where: numbers 4, 5 and
8 to 14 for rule 4, numbers 1, 5 and 12 for rule 7, and numbers 2 and 3 for rule 9.

## Other rules
**Numbers and units**
- A result with fewer places than the specification is coarse, even if the rounding is `none`, and allows
  half of its last digit either way. So 15 % can't be judged against NMT 15.0 %, while 12 % passes. Any
  other number is taken as written, and so is the edge of a bound or a range.
- Rounding applies to a strict limit too. With rounding, "< 10 ppm" can't be judged against a limit
  of "< 10 ppm", since it allows 9.7, which rounds to 10.
- A quantity in a known unit, other than an angle, can't be negative unless its limit has a negative
  number. So "< 0.1 %" meets "0.0 to 0.5 %", while "-1 %" and "-1 to 1 %" can't be judged.
- Case doesn't matter in a known unit, so MPa.s is read as mPa.s. But M, mM, µM and nM are molarities.
- A result with no unit isn't assumed to be in the limit's. A bare % or ppm is by mass.
- A range such as "2 - 5 x 10^3 cP" isn't read, since the power of ten may or may not be for both ends.
- Thousands separators aren't read, since 1,500 may be a decimal. A specification always uses a point.
- A trailing max, max., maximum, min, min. or minimum may be in any case, and follows a space, a digit, % or °.
  The unit that keeps min from meaning minutes may be in the number's own cell or elsewhere on its line.
- Against a limit of absence, any amount above zero fails, while 0 or "< 10" can't be judged. If the
  limit names a sample, the result has to name one that's at least as large.
- A number may have 5,000 digits and an exponent of three digits, and a specification may declare 999
  places. These keep a short file from taking hours.

**Words**
- "Complies" meets only the limit `complies`, unless it's judged by the supplier's limit. "Does not
  comply" and "FAIL" fail any limit. "Rejected", "Nonconforming" or `FAIL*` as the result can't be judged.
- A `text:` limit passes only the same words, and other words can't be judged. Those are the result, its
  unit and its first column for an LOD or an LOQ, which is written as `(LOD 2)` whatever its heading.
- A blank, a dash, "n/a", "pending" or "not tested" is missing, even beside a passing result. But if the
  unit's cell then holds a number or a failure, the line can't be judged.
- The worst of a test's results counts. An optional test stops a lot if it fails or can't be judged.
- A rejection is a whole cell such as "fail", "OOS" or "rejected". Hyphens, dashes, spaces, *, † and ‡ don't
  matter in it, and "specification" may be "spec" or plural.
- Beside a rejection, a passing or blank result can't be judged, with the note "another cell says that it
  failed". Nor can a passing one beside "not tested" or "pending". A failing one fails.
- In a lot header, or on a line with no known test, all that follows a cell's first colon may be a rejection
  too. One in a header, or before the first header, refuses the certificate. One in a row of headings doesn't.

**Figures, which are a line's LOD and LOQ**
- A figure is above zero, and a blank or "n/a" is none. It's in a column headed LOD, LOQ, DL or "detection
  limit", or in the result's own cell after one of those labels or <. So "ND (5 ppm)" can't be judged, but
  after words such as "<LOQ" round brackets are enough.
- Those words are "<", "less than" or "below" and then one of those labels, or BLQ, BQL or BDL, in any case.
- A result reads its own cell and the first such column. "<LOQ", BLQ and BQL also read the last LOD column
  and the last LOQ column. The highest figure counts, and each has to be readable, in a unit that converts.
- With no figure, a bare "ND" can't be judged, since it may mean "not determined". Nor can "<LOQ" or "BDL",
  whose note against a numeric limit or one of absence is "no detection limit is given". But "BDL" meets
  `text: BDL`.
- An LOQ is a figure in the result's own cell or under the heading LOQ, unless it's labeled LOD, DL or
  "detection limit". If "<LOQ" has only other figures, its note against a numeric limit is "no quantitation
  limit is given". With any figure, its note against a limit of absence is "doesn't say that none was found".
- The report shows the first such column as `(LOD 2)`. Beside "<LOQ", an LOQ column is shown as `(LOQ 2)`,
  and an LOD column after the first is neither shown nor compared with the supplier's limit.
- A passing number as written, or an upper edge, that's below the figure in the first such column can't be
  judged unless "less than" that figure would pass too. Here a figure with no unit has the result's, and one
  that can't be read or converted is ignored.

**The supplier's limits, with `--supplier-limits`**
- Under Min, Max or both, a blank or a dash is no edge, and their limit reads as `NLT 4.0`, `NMT 7.0` or
  `4.0 to 7.0`. Headings that offer two limits give none.
- It's read as a result would be on that line, even if it's "ND" or "<LOQ". If it still has no unit it takes
  the result's, which also makes "98.0 min" a bound beside "99.2 %".
- It isn't used if it's blank, "n/a", unreadable or a single number, or if a comma may have split one of its
  cells as it may a result.
- A numeric one allows each value that meets each edge, as written or once rounded half up to that edge's
  last digit. A tie rounds away from zero. Rounding adds no negative values to a quantity that can't be
  negative, which is decided by our limit and not by theirs.
- A word for compliance gets the verdict and note that their limit would as a result on that line: a bound or
  range with those values, an absence or, against a `text:` limit, any words. Their upper edge is compared
  with a detection limit as it's written. Beside their "Present" or "Positive", the word is held against our
  limit of absence, and doesn't fail.
- A passing number as written, bound or range is outside their limit if the two share no value, in units that
  convert. A limit such as "7.0 to 4.0" shares none. A *result* of "ND (LOD 1 ppm)" or "<LOQ (1 ppm)" counts as
  a bound, but a limit in those words doesn't. Any other reason to hold the line is given first.
- A footnoted line is weighed by these rules, but is shown without their limit.

**Lots**
- Everything under one header is one lot, so samples A and B, or drums 1 and 2, are pooled, and `Lot,A,B` is a
  single lot. Identical headers in one file are one lot. Lots in different files are never combined.
- A certificate is refused if a product, material, item, article or grade is first named or changes between
  two results of a lot. A change also counts as "Product: Talc" beside a result or among headings. A blank cell
  in a column of materials repeats the one above it, even if that's on a line with no known test.
- If it has two kinds of header, such as Lot and Batch, it's also refused if either changes between them.
- It's refused if it has no lot, a placeholder or a label such as "n/a" or "Mfg date" for a lot's number, a
  result before the first lot, or a result with no test name. The other certificates are judged.
- It's refused if results follow a line that mentions a lot or a batch but isn't a header, or if a heading or a
  cell beside a result mentions one. A lot's size, quantity, weight or date isn't such a mention. Nor is "lot"
  or "batch" after "every", "each", "per" or "skip", unless that starts a line that has more after it and has no
  known test in the Test column.

**Lines with no known test**
- Such a line is listed in the report. If it holds the lot, it has a note, which is in square brackets in
  text, and goes with the verdict `cannot judge` in CSV.
- Footnotes are *, †, ‡, and round brackets with their contents. An unclosed bracket runs to the end of
  the name. A footnoted line that would pass, or that gives no result, is only listed.
- A name is also footnoted if dropping only *, † and ‡ leaves a known one. If "Lead (Pb)" and "Lead" are
  both tests, "Lead (Pb)*" is weighed as each, and its note names the closer one that would hold it.
- Invisible characters, such as a zero-width space, are ignored in a name, but not in a result.

**Columns**
- A heading for limits is Specification, Limit, Requirement, Acceptance criteria, Min, Max, Typical or the like.
  One for results has a word such as Result, Value, Retest, Repeat, Observed or Measured, and its first and last
  words outside round brackets aren't ones such as Typical, Limit, Date, Method or Status.
- A certificate is refused if its headings lack Test or Result, have two columns of tests, results or units, or
  have two LOQ columns after the first for an LOD or an LOQ. Columns that we don't know are ignored.
- A line with no known test is refused as unclear headings if it has a heading for limits where the result
  should be. So it is for a heading for results with at most one other word, after the first cell and outside
  the Test and Result columns. That one is overlooked if another cell than the first has a digit, as in
  `Made,2026,Retest,2028`, or beside a result unless it's in the Unit column, as in `Odor,Complies,Observed`.
  Round brackets and their contents don't count in any of this.
- A certificate is refused if a known test and its result are outside their columns, are split by
  another separator or a colon, or are inside another row's quotes. A line that has a readable result
  in the right column doesn't count as that.
- A line can't be judged, even if its result would fail, when it has a stray cell. That's any of these:
  - More cells than there are columns. Where commas separate the cells and there's a row of headings, blank
    ones at the end of both count too.
  - A comparison such as > or NLT alone in a cell. As a unit, "min" is minutes.
  - A number that a separating comma may have split. Either the result starts with 000, or it ends in a digit,
    has no decimal point, and is followed by a cell of only digits that isn't headed for results, limits or figures.
  - A value under a blank heading just after Result.
  - A result that has slipped. Its own cell is empty or a dash, and not "n/a" or "not tested". A cell after the
    name reads as a result and isn't a rejection, in an ignored column whose heading has no word for a limit or
    a figure.
- The text report cuts a result at 80 bytes, and then gives all of it in the note.

**The buyer's files**
- A specification is refused if it has an unknown column, a repeated test, a limit that nothing could
  meet, a `figure` that isn't yes, no or blank, or no required test. A trailing max or min, or words such as
  "<LOQ", can't be a numeric limit.
- An alias for a test that isn't in the specification is skipped, so one list can serve many
  materials. A name that would stand for two of the specification's tests is refused.
- Such an alias, spelled with its footnotes, isn't taken for a footnoted test, though a rejection
  on its line holds the lot. An alias for another alias of a known test clears nothing.
