# certcheck

Reads suppliers' test certificates and judges each lot against the buyer's specification. Each test
**passes**, **fails**, is **missing** or **can't be judged**. A lot is FAIL if any result fails, HOLD
if a result can't be judged or a required test is missing, and otherwise PASS.

    stet build -o tmp/certcheck
    tmp/certcheck --spec examples/starch-spec.csv --aliases examples/aliases.csv examples/certificate.csv

That report ends:

```
Lot MS-2612: HOLD
  Line  Test            Result     Limit           Verdict       Note
    12  Identification  Conforms   complies        pass
    13  pH              7          4.0 to 7.0      cannot judge  as rounded by the supplier, allows 6.5 to 7.5
    14  Loss on drying  12.1 %     NMT 15.0 %      pass
    15  Sulfated ash    0.2 %      NMT 0.6 %       pass
    16  Iron            < 0.002 %  NMT 10 ppm      cannot judge  allows both passing and failing values
        Salmonella                 absent in 10 g  missing
        Lead                       NMT 0.5 ppm     missing       not required
  Not in the specification:
    17  Whiteness | 94

2 lots: 1 PASS, 1 HOLD, 0 FAIL
```

Name any number of certificates, or `-` for standard input. `--format csv` writes the report for a
spreadsheet. The exit code is 2 if a file or an option is refused, or else 1 if any lot fails, 3 if
any is held, and 0 if all pass.

## The files
All are UTF-8, with commas, semicolons, tabs or bars between cells. examples/ has one of each.

**A specification** covers one material, and has these columns:

| Column | Holds |
|-|-|
| `test` | The test's name. |
| `limit` | A bound or a range, such as `NMT 0.10 %`, `> 98 %` or `4.0 to 7.0`. Or `not detected`, `absent in 10 g`, `complies` or `text: white powder`. |
| `rounding` | Needed for a numeric limit: `half up`, `half even`, `half down`, `up`, `down`, `ceiling`, `floor` or `none`. Up and down mean away from zero and toward it. |
| `places` | Optional. The decimal places to round to, if they're more than the limit is written with. |
| `required` | Optional. `yes`, which a blank also means, or `no`. |
| `note` | Optional, and ignored. |

**An alias list** has the columns `alias` and `test`. Case and spacing don't matter in any name.

**A certificate** has a header for each lot, such as `Lot,A123` or `Batch No.: A123`, and then its
lines of test, result and optional unit. For any other order, or more columns, it needs a row of
headings with `Test` and `Result`, and perhaps `Unit` and `LOD`. Use `--decimal-comma` if it writes
0,05, and `--delimiter` if its separator is guessed wrongly. A result may be:

- a number: `12.4 %`, `-52.5`, `1.2 x 10^2 CFU/g`
- a bound or a range: `less than 0.05 percent`, `≤ 5 ppm`, `NLT 98.0 %`, `5.2 - 5.6`
- an absence: `not detected`, `ND (LOD 0.1 ppm)`, `absent in 25 g`. It can meet a numeric limit only
  if it gives a detection limit, and then counts as less than that.
- a word: `complies`, `does not comply`, `present`, `not tested`

**Units** convert within one kind: %, ppm, ppb, mg/kg and the like; mass per volume; metric masses,
volumes and lengths; CFU or EU per mass or volume; viscosity; and conductivity. Any other unit, such
as `mg KOH/g`, has to be spelled just as in the specification.

NOTES.md has the finer rules, and the questions that the brief left open.

## What's proved
These hold from the point where the files have been read into lots, numbers and units.

- A lot passes only if it has a passing result for every required test.
- One failing result fails its lot, and one that can't be judged keeps it from passing.
- Against a numeric limit, a bound passes only if every value that it allows would pass, once that
  value is converted exactly and rounded once. The comparison fails it only if every such value would
  fail. The same holds for a number with at least the specification's places.
- A result in a different kind of unit never passes a numeric limit.
- An alias never takes over a name that already stands for a test.

## What's only tested
- Reading the files: numbers, wording, each unit's kind and size, the limit and its places, which
  quantities can be negative, and which lot and test a line belongs to.
- Results that are coarser than the specification, and limits in words.
- That a result or a lot which should pass does, and isn't merely held. Tests compare both with
  simple models.
- The reports and the exit code.
