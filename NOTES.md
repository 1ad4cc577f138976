# Notes

## Open questions about the spec
SPEC.md is a brief, so the file formats in README.md are our own. Where it leaves a verdict open, we
chose the answer that can't accept a bad lot.

- **What does "stated precision" ask of a coarse result?** We take a result with fewer places than
  the specification to allow half of its last digit either way. So 15 % can't be judged against
  NMT 15.0 %, while 12 % passes. A result with enough places is taken as written.
- **Does a bare "ND" mean "not detected"?** Laboratories also write it for "not determined", so it
  can't be judged unless a detection limit comes with it.
- **May a retest replace a failing result?** We say no: the worst of a test's results counts.
- **Can an optional test stop a lot?** We say yes, if it's reported and fails or can't be judged.

## Rules that must always hold
1. A lot with a missing required test is never reported as passing.
2. A result given as a bound passes only if every value that it allows would pass, and fails only if
   every such value would fail.
3. Numbers are compared exactly. A result is converted to the specification's unit, and then rounded
   once, in the way that the specification declares.
4. A failing result is never hidden, whether by another result for that test or by other tests.
5. Nothing is guessed. A result that can't be read, is in a unit that can't be converted, or is too
   coarse to decide never passes.
6. A result counts only for the lot that it's listed under, and only for the test that it names.
