# Reviews

## 2027-01-07, of d2a0353

**Tried.** I read all of the code and its claims, and ran the built program on about 60 certificates written
by hand: odd layouts, two certificates in one file, words of failure, `<LOQ`, suppliers' limits, line endings,
its own report as input, and the gaps that README.md and NOTES.md name. These found nothing:
- 20,000 numbers at and around a limit, in seven units and every rounding, agreed with Python's decimals.
- 20,000 generated certificates of odd text caused no panic.
- 100,000 lots took 2 s. One lot of 200,000 lines, and a line of 500,000 cells, each took under a second.

### Bugs, worst first
Each gives PASS and exit code 0 for a lot that shouldn't pass. Run them as `tmp/main --spec spec.csv FILE`,
with this specification:

    test,limit,rounding
    pH,4.0 to 7.0,half up
    Lead,NMT 0.5 ppm,none

**1. After a second row of headings, the supplier's limits are read as the results.**

    Lot,A
    Test,Result,Specification
    pH,5.6,4.0 to 7.0
    Lead,0.1 ppm,NMT 0.5 ppm
    Lot,B
    Characteristic,Standard,Observed
    pH,4.0 to 7.0,9.9
    Lead,NMT 0.5 ppm,50 ppm

- Right: lot B fails both tests, so it's FAIL, or the certificate is refused for unclear headings. Lot B's
  four lines are refused when they're a file of their own.
- Seen: both lots PASS. B's results are shown as `4.0 to 7.0` and `NMT 0.5 ppm`, and 9.9 and 50 ppm are
  nowhere in the report. `Metals,Specification (USP),Results obtained` does the same within one lot.

**2. An unquoted comma before the Result column makes the supplier's limit the result.**

    Lot,A
    Test,Method,Specification,Result,Remarks
    pH,USP 791,4.0 to 7.0,5.6,
    Lead,ICP-MS, USP 233,NMT 0.5 ppm,50 ppm,

- Right: not PASS. The last line has six cells under five headings, and NOTES.md says that such a line
  can't be judged.
- Seen: PASS, with Lead's result shown as `NMT 0.5 ppm`, and no sign of 50 ppm. A thousands separator does it
  too. Under `Test,Specification,Result,Remarks`, the line `TAMC,NMT 1,000 CFU/g,5000 CFU/g,` meets our
  NMT 1000 CFU/g as `000 CFU/g`. Neither is among README.md's cases of a split number.

**3. Two materials' results make one lot.**

    Product,,Starch
    Lot,A
    pH,5.6
    Product,,Talc
    Lot,A
    Lead,0.1,ppm

- Right: refused, by rule 9, as it is without the blank cells. The starch was never tested for lead.
- Seen: one lot A, PASS. A spreadsheet's merged label leaves such a blank, and so do two tabs after
  `Product:`. `Product,Starch, maize` and then `Product,Starch, potato` are pooled too.

**4. A lot that the supplier plainly rejects passes.**

    Lot,A
    pH,5.6
    Lead,0.1,ppm
    Conclusion,Nonconforming

- Right: HOLD, by rule 7, as it is for `Non-conforming`. NOTES.md says "fail", "OOS", "rejected" or the like.
- Seen: PASS. So it is for `Non-compliant`, `Not compliant`, `Not conforming`, `Out of spec`,
  `Out-of-specification`, `Reject`, `Failure`, `FAIL*`, `Does not meet specification` and
  `Does not conform to specification`. In a Status column beside a passing result, `Non-compliant` and
  `Out of spec` are ignored too, and aren't even shown.

**5. "Status: Rejected" is ignored beside a known test.**

    Lot,A
    Test,Result,Unit,Remarks
    pH,5.6
    Lead,0.2,ppm,Status: Rejected

- Right: HOLD, since another cell on the line says "rejected". That very cell holds the lot if it's beside an
  unknown test, such as Whiteness.
- Seen: PASS, and the cell isn't in the report.

### For the owner to decide
I saw each of these pass. They follow the rules as written, but could let a bad lot in.

Not yet in README.md or NOTES.md:
- **`<LOQ` meets a limit of absence.** `<LOQ (50 ppm)` meets `not detected`, as the ticket implies. But
  laboratories write `<LOQ` for what they did detect and couldn't measure, and `< 50 ppm` is held.
- **A rejection holds the lot above it, even if it's about another.** After lots A and B, a closing
  `Lot A status,Rejected` holds B and passes A. `Status,Rejected` just above B's header holds A and passes B.
- **Two suppliers' lots are pooled** if one file has `Supplier,X` and `Supplier,Y`, each with a `Lot,A`. So are
  two lots headed `Lot,NA`, though `Lot,n/a` is refused.
- **The supplier's limit is dropped if its unit isn't the one in the Unit column.** With `--supplier-limits`,
  `0.0008 %` beside their `NMT 5 ppm` is held, but passes if the % is in a cell of its own.

Already named there:
- `<LOQ` with only an LOD of 0.2 ppm meets NMT 0.5 ppm. It does even beside an LOQ of 0.6, if that column is
  headed `LOQ (ppm)` or `Limit of quantitation`.
- `<LOQ (1)` is read as less than 1, even above the footnote `(1) LOQ is 20 ppm`.
- An unquoted 1,500 is read as 1 in a result before a limit's column, in a detection limit, and in a
  supplier's limit before Typical. So is `1,500.5` before Remarks.
- A failing value under an unknown name is only listed, so an optional test or a retest can be lost. Besides
  `Retest`, that's `Lead:`, `Lead¹`, `Lead [1]` and an unquoted `1,4-Dioxane`. It's also the second of two
  tables side by side, as in `Whiteness,94,,Lead,50,ppm`.
- A lot marked only by `Charge,B` is pooled with the one above.
- `ND (LOD 99 %)` meets `not detected`, and 5 ppm passes beside the supplier's own `Not detected`.
