# certcheck

Before a drugmaker accepts a drum of starch, someone has to check the supplier's certificate of test
results against the buyer's own specification. certcheck does that for certificates in CSV or a
similar form. It converts units, rounds as the specification says, and tells you whether to accept
each lot, which is one batch of the material.

Laboratories write in a shorthand, which this page uses too:

| They write | It means |
|-|-|
| NMT, NLT | Not more than, and not less than. |
| LOD, DL | The limit of detection, which is the least that the method can notice. |
| LOQ | The limit of quantitation, which is the least that the method can measure. |
| ND, BDL | Not detected, and below the detection limit. |
| <LOQ, BLQ, BQL | Below the limit of quantitation, so there may be a trace. |
| OOS | Out of specification. |

## An example
You write a specification for each material. This one is examples/starch-spec.csv:

```
test,limit,rounding,required
Identification,complies,,yes
pH,4.0 to 7.0,half up,yes
Loss on drying,NMT 15.0 %,half up,yes
Sulfated ash,NMT 0.6 %,half up,yes
Iron,NMT 10 ppm,half up,yes
Salmonella,absent in 10 g,,yes
Lead,NMT 0.5 ppm,none,no
```

Suppliers have their own names for tests, so examples/aliases.csv says which of yours they mean:

```
alias,test
Moisture,Loss on drying
Residue on ignition,Sulfated ash
Fe,Iron
```

The supplier sends examples/certificate.csv, which covers two lots:

```
Supplier,Northfield Starch
Test,Result,Unit
Lot,MS-2611
Identification,Conforms
pH,5.6
Moisture,15.04,%
Residue on ignition,less than 0.05 percent
Fe,0.0004,%
Salmonella,Absent in 25 g
Lead,not detected (LOD 0.1 mg/kg)
Lot,MS-2612
Identification,Conforms
pH,7
Moisture,12.1,%
Residue on ignition,0.2,%
Fe,< 0.002,%
Whiteness,94
```

Build the program and run it, from this folder:

    stet build -o tmp/certcheck
    tmp/certcheck --spec examples/starch-spec.csv --aliases examples/aliases.csv examples/certificate.csv

It prints this report, and exits with 3:

```
Certificate examples/certificate.csv
  Supplier | Northfield Starch

Lot MS-2611: PASS
  Line  Test            Result                        Limit           Verdict  Note
     4  Identification  Conforms                      complies        pass
     5  pH              5.6                           4.0 to 7.0      pass
     6  Loss on drying  15.04 %                       NMT 15.0 %      pass     rounds to 15.0 %
     7  Sulfated ash    less than 0.05 percent        NMT 0.6 %       pass     every value it allows passes
     8  Iron            0.0004 %                      NMT 10 ppm      pass     is 4 ppm
     9  Salmonella      Absent in 25 g                absent in 10 g  pass
    10  Lead            not detected (LOD 0.1 mg/kg)  NMT 0.5 ppm     pass     every value it allows passes

Lot MS-2612: HOLD
  Line  Test            Result     Limit           Verdict       Note
    12  Identification  Conforms   complies        pass
    13  pH              7          4.0 to 7.0      cannot judge  as rounded by the supplier, allows 6.5 to 7.5
    14  Loss on drying  12.1 %     NMT 15.0 %      pass
    15  Sulfated ash    0.2 %      NMT 0.6 %       pass
    16  Iron            < 0.002 %  NMT 10 ppm      cannot judge  allows both passing and failing values
        Salmonella                 absent in 10 g  missing
        Lead                       NMT 0.5 ppm     missing       not required
  Not in the specification:
    17  Whiteness | 94

2 lots: 1 PASS, 1 HOLD, 0 FAIL
```

The second lot is held for three reasons. A pH of 7 may have been 7.4 before the supplier rounded it.
Less than 0.002 % of iron may be nearly 20 ppm, which is twice the limit. And it has no test for Salmonella.

## Reading the report
Each test **passes**, **fails**, is **missing** or **can't be judged**. A lot is FAIL if any result fails.
It's HOLD, which means that a person should look at it, if a result can't be judged or a required test is
missing. A line that names no known test also holds its lot if it reports a failure, as `Result,Rejected`
does, or if it may be a bad result behind a footnote, such as `Lead*,50,ppm`. Any other lot is PASS, but
read the [limits](#limits) before you rely on that.

Name any number of certificates, or `-` for standard input. `--format csv` writes the report for a
spreadsheet. The exit code is 2 if a file or an option is refused, or else 1 if any lot fails, 3 if
any is held, and 0 if all pass.

## The files
All of the files are UTF-8, with commas, semicolons, tabs or bars between cells.

**A specification** covers one material, and has these columns:

| Column | Holds |
|-|-|
| `test` | The test's name. |
| `limit` | A bound or a range, such as `NMT 0.10 %`, `> 98 %` or `4.0 to 7.0`. Or `not detected`, `absent in 10 g`, `complies` or `text: white powder`. |
| `rounding` | Needed for a numeric limit: `half up`, `half even`, `half down`, `up`, `down`, `ceiling`, `floor` or `none`. Up and down mean away from zero and toward it. |
| `places` | Optional. The decimal places to round to, if they're more than the limit is written with. |
| `required` | Optional. `yes`, which a blank also means, or `no`. |
| `figure` | Optional. `yes` if the supplier's limit can't stand in for a result, as in an assay. Or `no`, which a blank also means. |
| `note` | Optional, and ignored. |

**An alias list** has the columns `alias` and `test`. Case and spacing don't matter in any name.
To clear a harmless name that looks like a footnoted test, give it to a test outside the specification,
as in `Zinc (in liner),Liner zinc`.

**A certificate** has a header for each lot, such as `Lot,A123` or `Batch No.: A123`, and then its
lines of test, result and optional unit. For any other order, or more columns, it needs a row of
headings with `Test` and `Result`, and perhaps `Unit` and `LOD`. Use `--decimal-comma` if it writes
0,05, and `--delimiter` if its separator is guessed wrongly. A result has one of these forms:

- It may be a number, such as `12.4 %`, `-52.5` or `1.2 x 10^2 CFU/g`.
- It may be a bound or a range, such as `less than 0.05 percent`, `≤ 5 ppm`, `NLT 98.0 %`, `0.1 max`,
  `98.0 % min` or `5.2 - 5.6`. But min means minutes, unless the number has a unit that converts.
- It may be an absence, such as `not detected`, `ND (LOD 0.1 ppm)` or `absent in 25 g`. That can meet a
  numeric limit only if its line gives a detection limit, and then counts as less than that.
- It may be below a limit of the method, as `<LOQ`, `less than LOD`, `below detection limit` and `BDL` are.
  That counts as less than the figure in the LOD or LOQ column, or after the words, as in `<LOQ (0.1 ppm)`.
  `<LOQ`, `BLQ` and `BQL` need an LOQ, and never meet a limit of absence.
- It may be a word, such as `complies`, `does not comply`, `present` or `not tested`.

**Units** convert within one kind: %, ppm, ppb, mg/kg and the like; mass per volume; metric masses,
volumes and lengths; CFU or EU per mass or volume; viscosity; conductivity; and molarity. Any other
unit, such as `mg KOH/g`, has to be spelled just as in the specification.

NOTES.md has the finer rules.

## The supplier's own limits
With `--supplier-limits`, a certificate's column of limits is used too. That's Specification, Limit,
Requirement or the like, or Min and Max, but never Typical.

- A word for compliance is judged as if their limit were the result, and is shown with it, as in
  `Complies [NMT 10 ppm]`. That doesn't apply to your limit `complies`, or to a test that needs a `figure`.
- A result that meets your limit can't be judged if it's outside theirs.

Suppliers round before they compare, so their `NMT 10` allows anything below 10.5. It meets your
`NMT 10 ppm` rounded half up, but not your `NMT 10.0 ppm`.

## What's proved, and what's only tested
A proof covers every possible input, and a test covers only the inputs that it tries. Here **the judging is
proved, and the reading is only tested.** Once the program has read a certificate, these are proved:

- A lot passes only if it has a passing result for every required test, and no result that fails or can't
  be judged.
- A result meets a numeric limit only if every value that it allows would, after that value is converted
  exactly and rounded once.
- A result counts only for the lot that it's listed under, and only for the test that it names.

No proof says that it took the right cell for the result, understood a supplier's words or noticed where a
new lot or material began. It can get each of those wrong, as the [limits](#limits) show.

### In more detail
Each step is proved for what the step before it read. The lines that pass one step's answer to the next are
only tested, and no proof rules out a crash. `stet prove --list-claims` prints the exact claims.

| Step | What's proved | What's only tested |
|-|-|-|
| Finding lots | A lot has just the lines whose nearest header names it. A result with no header, or after a remark that's read as mentioning a lot, refuses the certificate. So does a rejection in a header or before the first. | Splitting a file into cells, knowing a header or a rejection by its words, and telling materials apart. |
| Finding cells | The test, result and unit come from the columns of the last headings that were recognized, which name each at most once. | Knowing headings by their words, the columns if there are none, and noticing a stray or misplaced cell. |
| Your files | Each row sets the requirement for its own test, with the edges, unit, places and rounding that were read. An alias stands only for the test on its row. | Reading those cells, when two names are the same, and that no alias is left out. |
| Numbers | A number, a bound or a range fails only if every value that it allows would. Another kind of unit never passes. A possible number with enough places, in a unit that converts, passes or fails unless the rest of its line holds it. | Reading numbers, each unit's size, what can be negative, and that a bound or a coarser number which should pass does. |
| LOD and LOQ | `BDL` and the like meet a numeric limit only by a figure on their line. `<LOQ` does only if an LOQ was read and every value below it would pass, and never meets a limit of absence. A number below its own LOD passes only if "less than" that LOD would. | Knowing those words, telling an LOQ from an LOD, and finding that a number is below its own LOD. |
| Words | Absence is met only by a result that's read as none found, in a large enough sample. `complies` and `text:` are met only by their own words. "Does not comply" fails any limit. | What each word means. |
| The rest of a line | A line that's found to have a stray cell can't be judged, whatever its result. One with another cell that's read as "failed" or "not tested" never passes. | Finding those cells. |
| The supplier's limits | Where their limit stands in for "Complies", the rows above apply to it. That word meets your numeric limit by their bound or range only if every value that it allows would pass. Their limit makes no other kind of result pass, and never hides a failure. | Finding and reading their limit, and that a bound or a range outside it is always held. |
| The outcome | A lot fails just when a result does, and is never held without a cause. A line with no known test never supplies a result, and stops its lot if it's read as a rejection or a bad footnoted result. | Matching a footnoted name to a test, and that a valid file is accepted. |
| The report | The exit code is 0 just when no certificate was refused and every lot passed. | Collecting those outcomes, and all that the report prints. |

One rule is checked on every run instead: a specification with no required test is refused.

## Limits
The program goes by the words that it knows, so read a new supplier's certificate beside its report.
These are the known bugs and gaps, worst first.

### A bad lot can pass
1. **A rejection is missed** after a colon beside a known test or among headings, as in `Status: Rejected`.
   So it is in other words or with another separator, as in `Rejected by QA` or `Conclusion;Rejected`.
2. **Two materials make one lot** if they share a lot number and are named as in `Product,,Talc` or
   `Product,Starch, maize`, by `Raw material`, `Name of product` or `Product type`, or under `Item name`.
3. **Two materials also make one lot** if their files are joined and the second starts with a byte-order mark,
   as Excel's do. Two suppliers' lots in one file are pooled if they share a number, even `NA`.
4. **A failing value under an unknown name is only listed,** as with `Retest`, `Total lead`, `Lead:`, `Lead¹`,
   `Lead [1]` or an unquoted `1,4-Dioxane`. The second of two tables side by side isn't read.
5. **A footnoted failure is only listed** if the test's own name has brackets too, as in `Arsenic (As) (retest)`,
   or if it's out of its columns, as in `Lead (Pb): 50 ppm` or `Metals,Lead*,50 ppm`.
6. **A lot that's marked only by an unknown word,** such as `Charge` or `B.No.`, is pooled with the one above.
   A line such as `Lot B` with no known test after it is listed, but isn't counted as a lot.
7. **A rejection holds the lot above it,** even if it's about another, as a closing `Lot A status,Rejected` is.
8. **A second column of results is ignored** under a heading such as `Drum 2` or `Second analysis`.
9. **The supplier's limit is read as the result** under later headings such as `Property,Standard,Data`, or ones
   with a digit after the first cell, or with their word for results in the first cell or the Test column.
10. **An unquoted comma before the result** can put their limit in its place too, on a line that leaves off its
    last cells. Words after such a comma are lost, so `Complies, except IR` complies if a column follows.
11. **An unquoted 1,500 is read as 1** before a column of limits or LODs, or as an LOD with a column to spare. So
    are `1,500.5` and `1,500 ppm` before an ignored column, and the end of `0.5 - 1,500`, in a result or their limit.
12. **Two ditto marks (`"`) quote all that's between them.** That can hide a rejection or a footnoted failure on a
    certificate, and can drop a required test from a specification or a name from an alias list.
13. **Slips in your own files go unnoticed.** An unquoted `NLT 1,500` before a note is NLT 1. An alias for a misspelled
    test is skipped, and may clear a footnoted failure. A second `--aliases` replaces the first.
14. **An optional test's result is lost** if it has slipped before the name or under a heading for limits, is beside
    `n/a` or `not tested`, or has slipped and can't be read, as in `Lead,,about 50`.
15. **A column that qualifies a number is ignored,** such as `LOD unit`, or `Sign` with a minus in it.
16. **A higher LOD or LOQ isn't seen** under a heading such as `LOQ (ppm)` or `Limit of quantitation`. The 1 in
    `<LOQ (1)` is an LOQ even if it was meant as a footnote.
17. **Any detection limit meets a limit of absence** that names no sample, so `ND (LOD 99 %)` meets `not detected`.
18. **The supplier's own limit holds nothing** if its unit isn't the one in the Unit column, if its Min is `n/a`, or
    if it's in words, as when 5 ppm is beside their `Not detected`.

### A good lot can be stopped
19. **A certificate is refused** for `Conclusion,Results comply` or `Color,Report result,White` under
    `Test,Specification,Result`, or for `Storage,Dry,Retest yearly`. Each is taken for unclear headings.
20. **A certificate is refused** for a column headed `Guaranteed value`, which is taken for a second one of results.
21. **A dash in the Unit column** holds `Absent in 25 g`, or `Complies` beside that limit, and isn't shown. `N/A` or
    a long dash there holds a pH, and `n/a` in the LOD column holds a result that meets a `text:` limit.
22. **A Method such as `233` beside a blank result** is taken for a result that has slipped, and holds the lot.

### The report can mislead
23. **Nothing checks that the specification is for the certificate's material.** The text report shows the
    material, but the CSV report leaves out all above the first lot, and any remark outside its columns.
24. **One lot can be both PASS and FAIL** if one of its headers has more cells than another, such as a date.

## Working on it
`stet test --scripts` runs the tests, and `stet prove` checks the proofs. Each module in src/ starts by
saying what it does, and the tests are in files named for their subjects.

| To change how it | Start in |
|-|-|
| Splits a certificate into lots and lines | certificate.stet, then entry, headings, columns, line and stray |
| Reads a result | finding.stet, then amount, figure and below_limit |
| Judges a result | criterion.stet, then numeric, limit and supplier_limit |
| Judges a lot, and reports it | review.stet and report.stet |
