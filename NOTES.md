# Notes

## Open questions about the spec
- **What makes a majority strong?** With abstentions, 3–0 and 5–3 can be ordered either way. We go
  by the margin, so 3–0 is the stronger, and 2–0 and 5–3 are equal.
- **Which rule handles equal majorities?** The spec only says that it's fixed beforehand. We use a
  *tie-break order* of the candidates, which the chair arranges or draws by lot, and fixes before
  any lane can be filled in.
- **May two candidates share a place?** We say no. Where the accepted majorities leave a place open,
  the tie-break order fills it, and that's reported as a use of the rule.
- **Where does a candidate go whom no judge has ranked?** They get no place, and are nobody's rival.
  Otherwise someone who never played could come first by the tie-break order.

## What must always hold
1. A judge who abstains on a candidate affects no comparison involving that candidate.
2. Anyone who beats every rival head to head comes first.
3. A majority is only overruled if it would close a circle of accepted majorities that are at least
   as strong. The ranking follows every other majority, and has each ranked candidate once.
4. The tie rule is fixed before any lane is filled in, and every use of it is reported.
5. Moving one candidate in a lane never changes what that judge said about the others.
6. An explanation, on the screen or in the saved ranking, is true of the lanes as they stand.
7. The chair's work is never lost without warning, and no other file is overwritten.
