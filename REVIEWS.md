# Reviews

Since these reviews, bugs 1, 2 and 4 of the first and bugs 1 and 2 of the second have been fixed. `<LOQ` no
longer passes on an LOD alone, or meets a limit of absence. The rest are still open.

## 2027-01-07, of d2a0353

**Tried.** I read all of the code and its claims, and ran the built program on about 60 certificates written
by hand: odd layouts, two certificates in one file, words of failure, `<LOQ`, suppliers' limits, line endings,
its own report as input, and the gaps that README.md and NOTES.md name. These found nothing:
- 20,000 numbers at and around a limit, in seven units and every rounding, agreed with Python's decimals.
- 20,000 generated certificates of odd text caused no panic.
- 100,000 lots took 2 s. One lot of 200,000 lines, and a line of 500,000 cells, each took under a second.

### Bugs, worst first
Each gives PASS and exit code 0 for a lot that shouldn't pass. Run them as `tmp/main --spec spec.csv FILE`,
with this specification:

    test,limit,rounding
    pH,4.0 to 7.0,half up
    Lead,NMT 0.5 ppm,none

**1. After a second row of headings, the supplier's limits are read as the results.**

    Lot,A
    Test,Result,Specification
    pH,5.6,4.0 to 7.0
    Lead,0.1 ppm,NMT 0.5 ppm
    Lot,B
    Characteristic,Standard,Observed
    pH,4.0 to 7.0,9.9
    Lead,NMT 0.5 ppm,50 ppm

- Right: lot B fails both tests, so it's FAIL, or the certificate is refused for unclear headings. Lot B's
  four lines are refused when they're a file of their own.
- Seen: both lots PASS. B's results are shown as `4.0 to 7.0` and `NMT 0.5 ppm`, and 9.9 and 50 ppm are
  nowhere in the report. `Metals,Specification (USP),Results obtained` does the same within one lot.

**2. An unquoted comma before the Result column makes the supplier's limit the result.**

    Lot,A
    Test,Method,Specification,Result,Remarks
    pH,USP 791,4.0 to 7.0,5.6,
    Lead,ICP-MS, USP 233,NMT 0.5 ppm,50 ppm,

- Right: not PASS. The last line has six cells under five headings, and NOTES.md says that such a line
  can't be judged.
- Seen: PASS, with Lead's result shown as `NMT 0.5 ppm`, and no sign of 50 ppm. A thousands separator does it
  too. Under `Test,Specification,Result,Remarks`, the line `TAMC,NMT 1,000 CFU/g,5000 CFU/g,` meets our
  NMT 1000 CFU/g as `000 CFU/g`. Neither is among README.md's cases of a split number.

**3. Two materials' results make one lot.**

    Product,,Starch
    Lot,A
    pH,5.6
    Product,,Talc
    Lot,A
    Lead,0.1,ppm

- Right: refused, by rule 9, as it is without the blank cells. The starch was never tested for lead.
- Seen: one lot A, PASS. A spreadsheet's merged label leaves such a blank, and so do two tabs after
  `Product:`. `Product,Starch, maize` and then `Product,Starch, potato` are pooled too.

**4. A lot that the supplier plainly rejects passes.**

    Lot,A
    pH,5.6
    Lead,0.1,ppm
    Conclusion,Nonconforming

- Right: HOLD, by rule 7, as it is for `Non-conforming`. NOTES.md says "fail", "OOS", "rejected" or the like.
- Seen: PASS. So it is for `Non-compliant`, `Not compliant`, `Not conforming`, `Out of spec`,
  `Out-of-specification`, `Reject`, `Failure`, `FAIL*`, `Does not meet specification` and
  `Does not conform to specification`. In a Status column beside a passing result, `Non-compliant` and
  `Out of spec` are ignored too, and aren't even shown.

**5. "Status: Rejected" is ignored beside a known test.**

    Lot,A
    Test,Result,Unit,Remarks
    pH,5.6
    Lead,0.2,ppm,Status: Rejected

- Right: HOLD, since another cell on the line says "rejected". That very cell holds the lot if it's beside an
  unknown test, such as Whiteness.
- Seen: PASS, and the cell isn't in the report.

### For the owner to decide
I saw each of these pass. They follow the rules as written, but could let a bad lot in.

Not yet in README.md or NOTES.md:
- **`<LOQ` meets a limit of absence.** `<LOQ (50 ppm)` meets `not detected`, as the ticket implies. But
  laboratories write `<LOQ` for what they did detect and couldn't measure, and `< 50 ppm` is held.
- **A rejection holds the lot above it, even if it's about another.** After lots A and B, a closing
  `Lot A status,Rejected` holds B and passes A. `Status,Rejected` just above B's header holds A and passes B.
- **Two suppliers' lots are pooled** if one file has `Supplier,X` and `Supplier,Y`, each with a `Lot,A`. So are
  two lots headed `Lot,NA`, though `Lot,n/a` is refused.
- **The supplier's limit is dropped if its unit isn't the one in the Unit column.** With `--supplier-limits`,
  `0.0008 %` beside their `NMT 5 ppm` is held, but passes if the % is in a cell of its own.

Already named there:
- `<LOQ` with only an LOD of 0.2 ppm meets NMT 0.5 ppm. It does even beside an LOQ of 0.6, if that column is
  headed `LOQ (ppm)` or `Limit of quantitation`.
- `<LOQ (1)` is read as less than 1, even above the footnote `(1) LOQ is 20 ppm`.
- An unquoted 1,500 is read as 1 in a result before a limit's column, in a detection limit, and in a
  supplier's limit before Typical. So is `1,500.5` before Remarks.
- A failing value under an unknown name is only listed, so an optional test or a retest can be lost. Besides
  `Retest`, that's `Lead:`, `Lead¹`, `Lead [1]` and an unquoted `1,4-Dioxane`. It's also the second of two
  tables side by side, as in `Whiteness,94,,Lead,50,ppm`.
- A lot marked only by `Charge,B` is pooled with the one above.
- `ND (LOD 99 %)` meets `not detected`, and 5 ppm passes beside the supplier's own `Not detected`.

## 2027-01-07, of a3c67d2

**Tried.** I read the code again, and looked where the review above didn't: optional tests, footnotes where
they meet other rules, the buyer's own files, the command line and the CSV report. That was about 100 runs by
hand. The code hasn't changed since that review, so its bugs are still open. These found nothing:
- 5,000 generated specifications and alias lists, with odd limits and huge numbers, caused no panic.
- 50,000 tests with 200,000 aliases took under a second, and 1,000 lots of 500 tests took under two.
- A link, a folder, an empty or missing file, a name that isn't UTF-8, `-` twice, a full disk, terminal
  escapes in a result, and a quoted cell of 200,000 lines.

### Bugs, worst first
The first five give PASS and exit code 0 for a lot that shouldn't pass. Run them as
`tmp/main --spec spec.csv FILE`, with this specification:

    test,limit,rounding,required
    pH,4.0 to 7.0,half up,yes
    Lead,NMT 0.5 ppm,none,no
    Arsenic (As),NMT 1.0 ppm,none,no
    Salmonella,absent in 10 g,,no

**1. An optional test's failing result vanishes if it's in the wrong column.**

    Lot,A
    Test,Method,Result
    pH,USP 791,5.6
    Lead,50 ppm
    Salmonella,Present

- Right: refused, or at least held. NOTES.md says that a certificate is refused "if a known test and its
  result are outside their columns".
- Seen: PASS. Both tests are shown as `missing`, `not required`, and neither 50 ppm nor `Present` is in the
  report. One separator too many does it too, as in `Lead,,50 ppm` under `Test,Result,Method`.

**2. A second column of results is dropped if its heading has a unit or another word.**

    Lot,A
    Test,Result,Retest (ppm)
    pH,5.6
    Lead,0.1 ppm,50

- Right: refused for two columns of results, as it is under `Retest`. Rule 4 says that a failing result is
  never hidden.
- Seen: PASS, with no sign of the 50. `Result (drum 2)`, `Result II`, `Third result`, `Confirmation result`,
  `Repeat analysis` and `Re test` are ignored too. Under `Parameter,Value,Measured`, the line
  `pH,4.0 to 7.0,9.9` passes with the supplier's limit as its result.

**3. A footnoted failure passes if the test's own name has brackets.**

    Lot,A
    pH,5.6
    Arsenic (As),0.1 ppm
    Arsenic (As) (retest),50 ppm

- Right: HOLD, by rule 7. The name is a test's with a footnote, and it would fail as that test. The lot is
  held for `Arsenic (As)*`, and for `Lead (retest)`.
- Seen: PASS, even if the test is required. The line is only listed, and so is `Arsenic (As) (1)`.

**4. A footnoted failure, or a word of failure, is missed when it's out of place.**

    Lot,A
    Test,Result,Method
    pH,5.6,"
    Whiteness,Fail,"

- Right: refused or held, by rule 7. The two ditto marks put the last line inside quotes, and the certificate
  is refused if that line is `Lead,50 ppm,"`.
- Seen: PASS, and the last line is nowhere in the report. So it is for `Lead,OOS,"` and `Lead (Pb),50 ppm,"`.
- With no quotes, `Lead (Pb): 50 ppm`, `Lead*;50;ppm` and `Metals,Lead*,50 ppm` are only listed, and the lot
  passes. `Lead: 50 ppm` and `Metals,Lead,50 ppm` are refused. `Conclusion;Rejected` passes too, in a file
  of commas.

**5. Two materials make one lot in three more ways.**

    Lot,A
    Item name,Test,Result
    Starch,pH,5.6
    Talc,Lead,0.1 ppm

- Right: refused, by rule 9, as it is under `Product name`. NOTES.md lists "item" among the words for a material.
- Seen: one lot A, PASS.
- Two certificates that start `Product,Starch` and `Product,Talc`, each with a `Lot,A`, are pooled if they're
  joined by `cat` and the second starts with a byte-order mark, as Excel's UTF-8 files do.
- They're also pooled if the label is `Name of product`, `Raw material` or `Product type`.

**6. A dash in the Unit column holds a clean test for absence.**

    Lot,A
    Test,Result,Unit
    pH,5.6,-
    Salmonella,Absent in 25 g,-

- Right: PASS. The dash means no unit, as it does beside the pH, and the lot passes if that cell is empty.
- Seen: HOLD, with "can't read the result or its unit". The result is shown as `Absent in 25 g`, without the
  dash, so the reader can't see why. With `--supplier-limits`, the dash also holds `Complies` beside that limit.

**7. The CSV report leaves out the material, and the text of remarks.** Run this with `--format csv`.

    Product,Talc
    Lot,A
    No,Test,Result
    1,pH,5.6
    Drum 3 was wet and mouldy

- Right: Talc and the remark both appear. NOTES.md says that the material is shown, and that a line with no
  known test is listed. Seeing the material is a user's only guard against the wrong specification.
- Seen: Talc is nowhere, and the remark's row is `A,PASS,5,,,,,not in the specification` after the file's name.

### For the owner to decide
I saw each of these. They follow the rules as written, but could let a bad lot in, or hold a good one.

Not yet in README.md or NOTES.md:
- **A second `--aliases` silently replaces the first.** If the first gave Pb to the optional test Lead,
  `Pb,50 ppm` is then only listed, and the lot passes.
- **A specification has none of a certificate's guards.** Under `test,rounding,limit,note`, an unquoted
  `NLT 1,500` is NLT 1, so 20 passes. Ditto marks as the notes of two rows drop the second row's test, even a
  required one. They drop an alias in the same way.
- **Words after an unquoted comma are lost.** Under `Test,Result,Remarks`, `Complies, except IR` meets
  `complies`, and `White powder, with black specks` meets `text: white powder`. The rest isn't shown.
- **A column that qualifies a number is ignored.** `ND` in ppb, with an LOD of 5 and `ppm` under `LOD unit`,
  meets NMT 0.5 ppm. With `-` under `Sign`, 52.5 meets 50.0 to 55.0.
- **`N/A` or a long dash in the Unit column holds a good result,** such as a pH of 5.6. So does `n/a` in the LOD
  column beside a result that meets a `text:` limit.

Already named there:
- An alias is skipped without a word if its test is misspelled or is another alias. After `Pb,Laed`,
  `Pb,50 ppm` passes. `Lead (total),Laed` even clears a footnoted line that would have held the lot.
- One lot is both PASS and FAIL if its first page is headed `Lot,A1,Mfg date,2026-01-02`, and its second, which
  has the failure, just `Lot,A1`. The exit code is 1.
- `Status: Rejected` in a row of headings is ignored, and isn't shown.
- `Lot B`, with only unknown tests after it, isn't counted, so the exit code is 0.
- With `--supplier-limits`, a Min of `n/a` drops their Max too, so a pH of 6.5 passes beside their Max of 5.0.
