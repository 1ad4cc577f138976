# Notes

## Open questions about the spec
- **Is "n/a" or "not tested" a blank result, when another column reads as a result?** We say no, and only an
  empty cell or a dash is. So `Lead,n/a,50 ppm` under `Test,Result,Method` is missing, which an optional test
  allows. The alternative is to hold it, and also `Lead,Not tested,233`.
- **Should `FAIL*` as a known test's result fail its lot, as `FAIL` does?** We say that it counts as
  "Rejected" does there, so it can't be judged and the lot is held.

## Rules that must always hold
1. A lot with a missing required test is never reported as passing.
2. A result given as a bound passes only if every value that it allows would pass, and fails only if
   every such value would fail.
3. Numbers are compared exactly. A result is converted to the specification's unit, and then rounded
   once, in the way that the specification declares.
4. A failing result is never hidden, whether by another result for that test or by other tests.
5. Nothing is guessed. A result that can't be read, is in a unit that can't be converted, or is too
   coarse to decide never passes.
6. A result counts only for the lot that it's listed under, and only for the test that it names.
7. A lot never passes with a line under it that names no known test and reports a failure, or whose
   name is a test's with footnotes, and which would fail or couldn't be judged as that test.
8. A line that names no known test never supplies a required result, and never makes a lot FAIL.
9. Two materials' results never make one lot.
10. A word for compliance meets our numeric limit only if every value that the supplier's limit allows
    would pass ours.
11. The supplier's limit never replaces ours. `--supplier-limits` makes no other kind of result pass, and
    never hides a failure. Without that option, their limit isn't used.
12. A result such as "<LOQ" or "BDL" meets a numeric limit only if its line gives a figure, in a unit that
    converts. Those words change the answer for no line that lacks them.
13. "<LOQ" meets a numeric limit only if every value below its line's LOQ would. It never meets a limit of
    absence.

## Other rules
**Results**
- A result with fewer places than the specification allows half of its last digit either way. So 15 %
  can't be judged against NMT 15.0 %, while 12 % passes. One with enough places is taken as written.
- A bare "ND" may mean "not determined", so it can't be judged without a detection limit.
- A retest doesn't replace a failing result: the worst of a test's results counts.
- An optional test stops a lot if it's reported, and fails or can't be judged.
- Any detection limit meets a plain `absent`, so "ND (LOD 99 %)" passes.
- The edge of a bound or a range is exact, however few places it has.
- Rounding applies to a strict limit too. With rounding, "< 10 ppm" can't be judged against a limit
  of "< 10 ppm", since it allows 9.7, which rounds to 10.
- With the rounding `none`, the places still decide whether a result is coarse.
- A quantity in a known unit, other than an angle, can't be negative unless its limit has a negative
  number. So "< 0.1 %" meets "0.0 to 0.5 %", while "-1 %" and "-1 to 1 %" can't be judged.
- Case doesn't matter in a known unit, so MPa.s is read as mPa.s. But M, mM, µM and nM are molarities.
- A result with no unit isn't assumed to be in the limit's. A bare % or ppm is by mass.
- A range such as "2 - 5 x 10^3 cP" isn't read, since the power of ten may or may not be for both ends.
- Thousands separators aren't read, since 1,500 may be a decimal. A specification always uses a point.
- "Complies" meets only the limit `complies`, unless it's judged by the supplier's limit. "Does not
  comply" fails any limit.
- On a certificate, one number may end with max, max., maximum, min, min. or minimum, in any case, which
  mean NMT and NLT. The word follows a space, a digit, % or °. But min and min. are minutes, unless the
  number has a unit that we convert, in its own cell or from its line. A specification can't use these.
- Against a limit of absence, any amount above zero fails, while 0 or "< 10" can't be judged. If the
  limit names a sample, the result has to name one that's at least as large.
- A detection limit is above zero. In the result's own cell it needs LOD, LOQ, DL, "detection limit"
  or < before it, so "ND (5 ppm)" can't be judged. If that cell and the LOD column both give one, the
  higher counts, and their units have to convert. Of two such columns, ND reads only the first.
- "<", "less than" or "below" and then LOD, LOQ, DL or "detection limit" is a result, in any case, and so
  are BLQ, BQL and BDL. It's less than its line's figure, which is found and judged as it is for ND. But
  a figure in round brackets needs no label, as in "<LOQ (0.1 ppm)". A specification can't use these
  words as a numeric limit.
- With no figure, or "n/a" for one, such a result can't be judged. Against a numeric limit or one of
  absence, its note is "no detection limit is given". But "BDL" meets `text: BDL`.
- If its words are LOQ, BLQ or BQL, it needs an LOQ. That's a figure in its own cell or under the heading LOQ,
  unless it's labeled LOD, DL or "detection limit". With only a detection limit, its note against a numeric
  limit is "no quantitation limit is given". With any figure, its note against a limit of absence is
  "doesn't say that none was found".
- For those words, the LOD and LOQ columns are both read, in either order, and the highest figure counts. Each
  has to be readable unless it's blank or "n/a". An LOD after the LOQ isn't compared with the supplier's limit.
- For those words alone, the LOQ column is shown as `(LOQ 2)`, after an LOD whose column comes first. A `text:`
  limit is still compared with the first such column alone, written as `(LOD 2)`.
- A number as written, or the upper edge of a bound or a range, that's below the line's detection limit
  passes only if "less than" that limit would too, and otherwise can't be judged. Other verdicts stay.
  Here a limit with no unit has the result's, and one that can't be read or converted changes nothing.
- If another cell on the line says "fail", "OOS", "rejected" or the like, a passing or blank result
  can't be judged. Nor can a passing one beside "not tested" or "pending". A failing one still fails.
- Hyphens, dashes, spaces, *, † and ‡ don't matter in those words, and "specification" may be "spec" or
  plural. As the result itself, `FAIL*` or "Nonconforming" can't be judged, like "Rejected", and doesn't fail.
- A `text:` limit passes only the same words. Other words can't be judged.
- A blank, a dash, "n/a", "pending" or "not tested" is missing, even beside a passing result. But if the
  unit's cell then holds a number or a failure, the line can't be judged.
- A number may have 5,000 digits and an exponent of three digits, and a specification may declare 999
  places. These keep a short file from taking hours.

**The supplier's limits, with `--supplier-limits`**
- Their limit is under Specification, Limit, Requirement, Acceptance criteria or the like, but never
  Typical. Or it's under Min, Max or both, where a blank or a dash is no edge, and reads as `NLT 4.0`,
  `NMT 7.0` or `4.0 to 7.0`. Headings that offer two limits give none.
- It's read as a result would be on that line. If it still has no unit it takes the result's, which also
  makes "98.0 min" a bound beside "99.2 %".
- There's no limit if a comma may have split one of its cells, by the rule for results, unless the Result
  column is next. One that's blank, unreadable or a single number changes nothing, and nor does "n/a".
  Where that rule doesn't look, it's read as it was split: an unquoted `NMT 1,500` before Typical is NMT 1.
- Their limit of absence isn't a numeric one, even with a detection limit, and nor is their "<LOQ". So
  5 ppm beside their "Not detected" still meets our NMT 10 ppm. A *result* of "ND (LOD 1 ppm)" or
  "<LOQ (1 ppm)" does count as a bound, and is held beside "2 to 8 ppm".
- "Complies" beside their "Present" or "Positive" is held against our limit of absence, and doesn't fail.
- Their "<LOQ" or "BDL" stands in for a word for compliance wherever their "ND" would, and "<LOQ" needs an LOQ.
- A numeric one allows each value that meets each edge, as written or once rounded half up to that edge's
  last digit. A tie rounds away from zero. Rounding adds no negative values to a quantity that can't be
  negative, which is decided by our limit and not by theirs.
- A word for compliance gets the verdict and note that their limit would as a result: a bound or range
  with those values, an absence or, against a `text:` limit, any words. It's shown as
  `Complies [NMT 10 ppm]`. That doesn't apply to our limit `complies`, or to a test whose `figure` is yes.
- Every other reason to hold the line still applies. It's their upper edge as written that's compared
  with a detection limit.
- A passing number as written, bound or range that shares no value with their numeric limit can't be
  judged. A limit that no value meets, such as "7.0 to 4.0", shares none. Units that don't convert change
  nothing, and any other reason to hold the line is given first.
- A footnoted line is weighed by these rules, but is shown without their limit.

**Certificates**
- The material that a certificate names is shown, but isn't checked. The user chooses the specification.
- A line that names no known test is listed in the report. If it holds the lot, it has a note, which
  is in square brackets in text, and goes with the verdict `cannot judge` in CSV.
- Such a line reports a failure if any cell, or all that follows a cell's first colon, is "fail", "OOS",
  "rejected" or the like. It holds its lot, and before the first lot header it refuses the certificate.
- A lot header that reports a failure in that way refuses the certificate. A row of headings doesn't.
- Footnotes are *, †, ‡, and round brackets with their contents. An unclosed bracket runs to the end of
  the name. A footnoted line that would pass, or that gives no result, is only listed.
- A name is also footnoted if dropping only *, † and ‡ leaves a known one. If "Lead (Pb)" and "Lead" are
  both tests, "Lead (Pb)*" is weighed as each, and its note names the closer one that would hold it.
- Invisible characters, such as a zero-width space, are ignored in a name, but not in a result.
- Everything under one header is one lot, unless the material or another kind of header changes. So
  samples A and B, or drums 1 and 2, are pooled, and `Lot,A,B` is a single lot.
- Identical lot headers in one file are one lot. Lots in different files are never combined.
- A certificate is refused if a product, material, item, article or grade is first named or changes
  between two results of a lot. If it has two kinds of header, such as Lot and Batch, it's also
  refused if either changes between them.
- A change also counts if it's written as "Product: Talc" beside a result or among headings. A blank cell
  in a column of materials repeats the one above it, even if that's on a line with no known test.
- A placeholder or a label, such as "n/a" or "Mfg date", is refused as a lot's number.
- A certificate is refused if a known test and its result are outside their columns, are split by
  another separator or a colon, or are inside another row's quotes. A line that has a readable result
  in the right column doesn't count as that.
- A line with more cells than there are columns, or with a comparison such as > or NLT alone in a
  cell, can't be judged. As a unit, "min" is minutes. Nor can one with a value under a blank heading
  just after Result.
- Nor can a line whose result is blank or a dash, if a later cell than its name reads as a result in a column
  that we ignore. A heading with a word such as Limit, Specification, Max, Typical or LOD doesn't count. A word
  of failure there has its own note, "another cell says that it failed".
- Where commas separate the cells, a line can't be judged if its result starts with 000, or if it has more
  cells than its row of headings, counting blank ones at the end of both. That goes for a failing result too.
- Where commas separate the cells, a result that has no decimal point and ends in a digit can't be judged
  if the next cell is only digits. That doesn't apply if the next column is headed as a detection limit,
  or as a limit: Limit, Specification, Requirement, Acceptance criteria, Min, Max, Typical or the like.
- A certificate is refused if it has no lot, a result before the first lot, a result with no test
  name, unclear headings, lots in a column, or results after a line that mentions a lot or a batch but
  isn't a header. Other certificates are still judged.
- A lot's size, quantity, weight or date isn't such a mention, and nor is "every batch". A cell beside
  a result that does mention a lot, such as a sample's name, counts as lots in a column.
- But a line does mention a lot if it starts with "every", "each", "per" or "skip" and "lot" or "batch",
  has anything after that, and has no known test in the Test column. That goes for headings too.
- Headings are unclear if they have two columns of results. That's any heading with a word such as Result,
  Value, Retest, Repeat, Observed or Measured, unless its first or last word outside round brackets is one
  such as Typical, Limit, Date, Method or Status. They're also unclear if two LOQ columns follow the first for
  an LOD or LOQ. Other columns are ignored.
- A line with no known test is unclear headings if it has a word such as Specification where the result
  should be. So it is if a later cell than its first, outside the Test and Result columns, is a word such as
  Observed with at most one other word. Round brackets and their contents don't count in either.
- But that heading is overlooked if another cell than the first has a digit, as in `Made,2026,Retest,2028`.
  Unless it's in the Unit column, it's also overlooked beside a result, as in `Odor,Complies,Observed`.
- The text report cuts a result at 80 bytes, and then gives all of it in the note.

**The buyer's files**
- A specification is refused if it has an unknown column, a repeated test, a limit that nothing could
  meet, a `figure` that isn't yes, no or blank, or no required test.
- An alias for a test that isn't in the specification is skipped, so one list can serve many
  materials. A name that would stand for two of the specification's tests is refused.
- Such an alias, spelled with its footnotes, isn't taken for a footnoted test, though a word of failure
  on its line still holds the lot. An alias for another alias of a known test clears nothing.
