# Notes

## Open questions about the spec
- **What makes a majority strong?** With abstentions, 3–0 and 5–3 can be ordered either way. We go
  by the margin, so 3–0 is the stronger, and 2–0 and 5–3 are equal.
- **Which rule handles equal majorities?** The spec only says that it's fixed beforehand. We use a
  *tie-break order* of the candidates, which the chair arranges or draws by lot, and fixes before
  any lane can be filled in.
- **May two candidates share a place?** We say no. Where the accepted majorities leave a place open,
  the tie-break order fills it, and that's reported as a use of the rule.
- **Where does a candidate go whom no judge has ranked?** They get no place, and are nobody's rival.
  Otherwise someone who never played could come first by the tie-break order.
- **May a name be corrected once the tie-break order is fixed?** We say yes, but the order keeps the
  name that it was fixed with, the report gives both, and no other candidate may take either. So if
  two candidates' lanes were entered under each other's names, the lanes have to be rearranged.
- **Should everyone who owes their place to the tie rule be marked?** We mark only those whom it
  helped directly. With the lanes B D C, D B C and C A D, the tie-break order A B C D puts B first
  and marks only C, though A B D C would put A first. The use itself is reported. The alternative is
  to warn that unmarked places may depend on the rule too.
- **May someone win who was never compared with anyone?** They can, by the tie rule and with its
  mark, if their only judge ranked nobody else. The alternative is to give them no place.
- **Must the order be safe from a chair who cheats?** We only guard the program's keys. If the jury's
  file is reordered by hand, the report still calls the order fixed beforehand. A renaming to a
  look-alike, as with a Cyrillic letter, is allowed and reported. The alternative is to give the
  judges a copy of the order when it's fixed.

## What must always hold
1. A judge who abstains on a candidate affects no comparison involving that candidate.
2. Anyone who beats every rival head to head comes first.
3. A majority is only overruled if it would close a circle of accepted majorities that are at least
   as strong. The ranking follows every other majority, and has each ranked candidate once.
4. The tie rule is fixed before any lane is filled in, and every use of it is reported.
   No edit, renaming or undo then moves a candidate in the tie-break order, and nobody leaves it
   once a judge has ranked them.
5. Moving one candidate in a lane never changes what that judge said about the others.
6. An explanation is true of the lanes as they stand, or as they stood when it was saved.
7. The chair's work is never lost without warning, and no other file is overwritten.
8. Nothing that someone added to a ranking's file, and no other jury's ranking, is replaced unless
   the chair said yes to replacing just that.

## Other rules
- A candidate whom a judge hasn't placed yet counts as an abstention. The ranking can still be
  saved, and is marked PROVISIONAL.
- Once the tie-break order is fixed, a new candidate goes to its end and is marked as late. Nobody
  can be removed, so a candidate who withdraws is left out of every lane.
- Names can be corrected, and judges added or removed, at any time. In the jury's file, the lists of
  candidates keep the fixed names, `renamed` has the corrections, and the lanes use the new names.
- A name can't be blank or hold control characters. Two candidates, or two judges, can't have names
  that differ only in case, in the width of their spaces or in invisible characters. In the jury's
  file, such names mean the same person, and a list that has two of them is refused.
- Undo goes back as far as the start of this run or the fixing of the order, whichever is later. It
  can take back the adding of a late candidate, but stops there if a judge has ever ranked them.
- A third selected candidate replaces the second.
- The jury's file is saved a fifth of a second after a change, and on leaving. A failure stays on
  the screen, and the save is tried again. If it still fails on leaving, the jury is printed.
- A jury's file that's invalid, or that something else has changed meanwhile, is never overwritten.
- `s` saves at once only if the ranking's file is missing or empty, or holds exactly the ranking that
  would be saved now, the one that this run last saved, or that of the jury as this run opened it.
- If it holds any other ranking, `s` asks. `y` replaces it, `n` or `Esc` leaves it, and other keys do
  nothing. Ctrl-C and signals end the program, and leave the file alone.
- A yes covers one save, of what the file held when the chair was asked. If the file has changed by
  then, `y` counts as a fresh `s`.
- A file holds a ranking if it begins with a ranking's title and has all of its sections. Any other
  is refused with no question, even a ranking with a note above its title.
- On leaving, the program warns if the file holds a ranking that isn't exactly what `s` would save.
- The exit code is 0 after `q`, 130 after Ctrl-C, 2 for a wrong command line, and 1 if the jury
  couldn't be read or saved or there's no terminal.
- The lanes widen to fit the longest name, so fewer of them may be on the screen at once.
