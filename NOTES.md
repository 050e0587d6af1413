# Notes

## What must always hold
1. A judge who abstains on a candidate affects no comparison involving that candidate.
2. Anyone who beats every rival head to head comes first.
3. A majority is only overruled if it would close a circle of accepted majorities that are at least
   as strong. The ranking follows every other majority, and has each ranked candidate once.
4. The tie rule is fixed before any lane is filled in, and every use of it is reported.
   No edit, renaming or undo then moves a candidate in the tie-break order, and nobody leaves it
   once a judge has ranked them.
5. Moving one candidate in a lane never changes what that judge said about the others.
6. An explanation is true of the lanes as they stand, or as they stood when it was saved.
7. The chair's work is never lost without warning, and no other file is overwritten.
8. Nothing that someone added to a ranking's file, and no other jury's ranking, is replaced unless
   the chair said yes to replacing just that.
9. When the program says that every tie-break order gives this ranking, that's true.
10. Nobody is passed over: the offers, and then the waiting list, go to the contenders strictly in
    ranking order. A *contender* is ranked and hasn't withdrawn.
11. A withdrawal changes no place, mark or explanation, and leaves no other candidate worse off.
12. For anyone who isn't borderline, every tie-break order agrees on whether they get an offer.
13. A notice of the results, when it's saved, names exactly those whom the Offers screen shows as
    offered or waiting, in the same groups and order.
14. It gives away nothing else: no judge, no score and no other candidate.
15. Only undo can turn an abstention straight into a vote.
16. Nothing that someone changed in a notice, and no other jury's notice, is replaced unless the
    chair said yes to replacing just that.
17. A judge whose lane has anything in it is removed only after a yes.

## Other rules
- A majority's strength is its margin, so 3–0 is stronger than 5–3, and 2–0 and 5–3 are equal.
- The tie rule is a *tie-break order* of the candidates, which the chair arranges or draws by lot.
- No places are shared. Where the accepted majorities leave one open, the tie-break order fills it,
  and that's reported as a use of the rule.
- Someone whom no judge has ranked has no place, and is nobody's rival. Someone who was ranked but
  never compared gets their place by the tie rule, even if it's the first.
- Only those whom the tie rule helped directly are marked. So under the count of its uses, wherever
  that's shown or saved, a line says "Places without a mark may also depend on the tie-break order."
  if any use made a difference, and otherwise "Every tie-break order gives this ranking."
- A candidate whom a judge hasn't placed yet counts as an abstention. The ranking can still be
  saved, and is marked PROVISIONAL unless every such candidate has withdrawn.
- On someone under "Abstains on", `Enter`, the space bar and `=` change nothing, and say to press
  `Del` first.
- Once the tie-break order is fixed, a new candidate goes to its end and is marked as late. Nobody
  can be removed, and the Roster's `x` points to the Offers screen, where they can be withdrawn.
- Withdrawing is refused until that order is fixed. A withdrawn candidate stays in the lanes, the
  count, the ranking and the tie-break order, and the Roster marks them "(withdrawn)".
- The number of offers and the length of the waiting list start at 0, and can be set at any time.
  Each is 0 to 999, typed as digits, with spaces around them ignored. Anything else, even an empty
  answer, is refused, and the question stays open for another try.
- The groups are "Offered", "Waiting list", "Not offered" and "Withdrawn", and an empty one is left
  out. Each is in ranking order, with the ranking's numbers, and then the unranked in tie-break order.
- Someone offered or waiting gets a note if no more than half of the judges ranked them. That counts
  every judge, even one whose lane is empty.
- A majority is *firm* if no chain of majorities, each at least as strong, leads from its loser back
  to its winner. A chain of firm ones puts one candidate *surely above* another. Both kinds of chain
  may use withdrawn candidates.
- With N offers, a contender is *borderline* unless they're surely above all but fewer than N other
  contenders, or at least N contenders are surely above them, or no use of the tie rule made a
  difference. That's about the offers alone, and not the waiting list.
- Ahead of the groups come the ranking's PROVISIONAL line, if it has one, and a line that names the
  borderline, says that every tie-break order gives these offers, or says that nobody is ranked.
- The report has those lines and groups as its second section, OFFERS, only if either number is
  above 0 or someone has withdrawn.
- A name in a fixed order can be corrected, but can't pass to another candidate. The order keeps the
  name that it was fixed with, the report gives both, and nobody else may take either.
- Hand edits of the jury's file and look-alike names aren't guarded against, and README.md says so.
- Names can be corrected, and judges added or removed, at any time. In the jury's file, the lists of
  candidates keep the fixed names, `renamed` has the corrections, and the lanes and `withdrawn` use
  the new names.
- When adding or renaming, `Enter` on an empty name does nothing. Only `Esc` or a renaming that's
  accepted closes the dialog.
- A name can't be blank or hold control characters. Two candidates, or two judges, can't have names
  that differ only in case, in the width of their spaces or in invisible characters. In the jury's
  file, such names mean the same person, and a list that has two of them is refused.
- The two numbers and the withdrawals are kept with the jury, and can be undone like any change.
- Undo goes back as far as the start of this run or the fixing of the order, whichever is later. It
  can take back the adding of a late candidate, but stops there if a judge has ever ranked them, and
  then says that's why.
- `x` on a judge asks first if their lane has anyone ranked or abstained on, even someone who has
  withdrawn. `y` removes them, `n` or `Esc` doesn't, and other keys do nothing. A judge with an
  empty lane goes at once.
- A third selected candidate replaces the second.
- The jury's file is saved a fifth of a second after a change, and on leaving. A failure stays on
  the screen, and the save is tried again. If it still fails on leaving, the jury is printed.
- A jury's file that's invalid, or that something else has changed meanwhile, is never overwritten.
- `s` saves at once only if the ranking's file is missing or empty, or holds exactly the ranking that
  would be saved now, the one that this run last saved, or that of the jury as this run opened it.
- If it holds any other ranking, `s` asks. `y` replaces it, `n` or `Esc` leaves it, and other keys do
  nothing. Ctrl-C and signals end the program, and leave the file alone.
- A yes covers one save, of what the file held when the chair was asked. If the file has changed by
  then, `y` counts as a fresh `s`.
- A file holds a ranking if it begins with a ranking's title and has all of its sections, with or
  without OFFERS. Any other is refused with no question, even a ranking with a note above its title.
- On leaving, the program warns if the file holds a ranking that isn't exactly what `s` would save.
- Only `p` on the Offers screen saves the notice, and it doesn't save the ranking. The notice goes in
  the folder of the ranking's file, under that file's name with "-notice" before its last dot, or at
  its end if it has none.
- The notice has the title "AUDITION RESULTS", and then "Offered a place" and "Waiting list", each
  under a blank line and left out if it's empty. Names are the current ones, with no marks or notes,
  and the waiting list is numbered from 1.
- While the ranking is provisional, or nobody is offered or waiting, `p` says so and saves nothing.
  An earlier notice then stays as it was.
- A file holds a notice if its first line is "AUDITION RESULTS", with or without a byte-order mark
  or a CR. On leaving, the program warns if the notice's file holds one that isn't exactly what `p`
  would save, also when `p` would save nothing. If it can't read the file, as with a link that leads
  out of the folder, it says so. Neither changes the exit code.
- `p` saves at once only if the notice's file is missing or empty, or holds exactly the notice that
  would be saved now, the one that this run last saved, or that of the jury as this run opened it.
- If it holds any other notice, `p` asks. The answers, and what a yes covers, are as for `s`. Any
  other file, or a link, is refused with no question.
- For both `s` and `p`, a save that failed uses up its yes, and doesn't count as the last one saved.
- On the Offers screen, a message goes below the key hints, and doesn't take the place of any.
- The exit code is 0 after `q`, 130 after Ctrl-C, 2 for a wrong command line, and 1 if the jury
  couldn't be read or saved or there's no terminal.
- The lanes widen to fit the longest name, so fewer of them may be on the screen at once.
