# Notes

## What must always hold
1. A judge who abstains on a candidate affects no comparison involving that candidate.
2. Anyone who beats every rival head to head comes first.
3. A majority is only overruled if it would close a circle of accepted majorities that are at least
   as strong. The ranking follows every other majority, and has each ranked candidate once.
4. The tie rule is fixed before any lane is filled in, and every use of it is reported.
   No edit, renaming or undo then moves a candidate in the tie-break order, and nobody leaves it
   once a judge has ranked them.
5. Moving one candidate in a lane never changes what that judge said about the others.
6. Only undo can turn an abstention straight into a vote.
7. An explanation is true of the lanes as they stand, or as they stood when it was saved.
8. When the program says that every tie-break order gives this ranking, that's true. For anyone who
   isn't borderline, every order agrees on whether they get an offer.
9. Nobody is passed over: the offers, and then the waiting list, go to the contenders strictly in
   ranking order.
10. A withdrawal changes no place, mark or explanation, and leaves no other candidate worse off.
11. A notice, when it's saved, names exactly those whom the Offers screen shows as offered or
    waiting, in the same groups and order. It gives away no judge, score or other candidate.
12. The chair's work is never lost without warning, and no other file is overwritten. A judge whose
    lane has anything in it is removed only after a yes.
13. Nothing that someone changed in a saved ranking or notice, and no other jury's, is replaced
    unless the chair said yes to replacing just that.

## Other rules
These are the ones that neither SPEC.md nor README.md gives.

### The ranking and the offers
- Someone whom no judge has ranked has no place, and is nobody's rival. Someone who was ranked but
  never compared gets their place by the tie rule, even if it's the first.
- Wherever the count of the tie rule's uses is shown or saved, the line under it says whether the
  ranking may depend on the tie-break order.
- A majority is *firm* if no chain of majorities, each at least as strong, leads from its loser back
  to its winner. A chain of firm ones puts one candidate *surely above* another. Both kinds of chain
  may use withdrawn candidates. With N offers, a contender is *borderline* unless they're surely
  above all but fewer than N other contenders, or at least N contenders are surely above them, or no
  use of the tie rule made a difference.
- The Offers screen, and OFFERS as the ranking's second section, begin with any PROVISIONAL line.
  The next names the borderline, or says that there are none or that nobody is ranked. The groups
  "Offered", "Waiting list", "Not offered" and "Withdrawn" follow. Each is in ranking order, with
  the ranking's numbers, and then the unranked in tie-break order.
- There and in the notice, an empty group is left out. The notice has the current names, with no
  marks or notes.
- The note on how few judges ranked someone counts every judge, even one whose lane is empty.

### Editing
- A name can't be blank or hold control characters, and no two candidates, or two judges, can have
  names that count as the same. Names can be corrected, and judges added or removed, at any time.
- When adding or renaming, `Enter` on an empty name does nothing. Only `Esc` or a renaming that's
  accepted closes the dialog.
- The number of offers and the length of the waiting list start at 0, and can be set at any time.
  Each is typed as digits, with spaces around them ignored. Anything else, even an empty answer, is
  refused, and the dialog stays open for another try.
- The two numbers and the withdrawals are kept with the jury, and can be undone like any change.
  When undo stops at a late candidate, it says that's why.
- Once the order is fixed, the Roster's `x` on a candidate points to the Offers screen. The Roster
  marks anyone who has withdrawn, and they count when it asks whether a lane has anything in it.
- On someone under "Abstains on", `Enter`, the space bar and `=` change nothing, and say to press
  `Del` first.
- At a question, `y` says yes, `n` or `Esc` says no, and other keys do nothing. Ctrl-C and signals
  end the program without a yes.

### The screens
- A message takes the place of the last line of key hints until the next key. On the Offers screen,
  it goes below them instead.
- The lanes widen to fit the longest name, so fewer of them may be on the screen at once.
- A third selected candidate replaces the second.

### Files
- The jury's file is saved a fifth of a second after a change, and on leaving. A failure stays on
  the screen, and the save is tried again. If it still fails on leaving, the jury is printed.
- A jury's file that's invalid, or that something else has changed meanwhile, is never overwritten.
- In that file, the lists of candidates keep the fixed names, `renamed` has the corrections, and the
  lanes and `withdrawn` use the new names. Names that count as the same mean one person, and a list
  that has two of them is refused.
- If the name of the ranking's file has no dot, the notice's has "-notice" at its end.
- A file holds a ranking if it begins with a ranking's title and has all of its sections, with or
  without OFFERS. It holds a notice if its first line is "AUDITION RESULTS", with or without a
  byte-order mark or a CR.
- `s` and `p` also save with no question if the file is missing or empty, or holds exactly what
  would be saved now.
- A yes covers one save, of what the file held when the chair was asked. If the file has changed by
  then, `y` counts as a fresh `s` or `p`. A save that fails uses up its yes, and doesn't count as
  the last one saved.
- The warning on leaving is for a file that holds a ranking or a notice, but not exactly what would
  be saved now. So it's also given when `p` would save nothing. If the file can't be read, as with a
  link that leads out of the folder, the program says so. Neither changes the exit code.
- The exit code is 0 after `q`, 130 after Ctrl-C, 2 for a wrong command line, and 1 if the jury
  couldn't be read or saved or there's no terminal.
