THE JURY'S RANKING
==================
1. Ada (helped by the tie rule)
2. Ben
3. Cleo
4. Dev (helped by the tie rule)
5. Eva

Nobody beats every rival head to head.
Majorities skipped to avoid a circle: 1 of 9.
Uses of the tie rule: 3, of which 2 made a difference.
Places without a mark may also depend on the tie-break order.

CIRCLES
=======
Cleo beats Ada 2–1: skipped by the tie rule. It would have closed a circle with:
  Ada beats Ben 2–1
  Ben beats Cleo 2–1

THE TIE RULE
============
Of majorities with equal margins, the one whose winner is earlier in the
tie-break order is taken first, and for one winner, the one whose loser is later
in it. If the accepted majorities allow several candidates in a place, the
earliest in that order gets it.

The tie-break order, fixed before any lane was filled in:
  1. Ada
  2. Ben
  3. Cleo
  4. Dev
  5. Eva

Use 1: it ordered 6 majorities with a margin of 2, which changed nothing.
  Ada beats Eva 2–0: accepted
  Ada beats Dev 2–0: accepted
  Ben beats Eva 2–0: accepted
  Ben beats Dev 2–0: accepted
  Cleo beats Eva 2–0: accepted
  Cleo beats Dev 2–0: accepted

Use 2: it ordered 3 majorities with a margin of 1, which decided which to skip.
  Ada beats Ben 2–1: accepted
  Ben beats Cleo 2–1: accepted
  Cleo beats Ada 2–1: skipped by the tie rule

Use 3: it gave 4th place to Dev, ahead of Eva.

WHY EACH IS ABOVE THE NEXT
==========================
Ada (1st) is above Ben (2nd).
  Ada beats Ben 2–1, and that majority was accepted.
  The tie rule ordered the 3 majorities with a margin of 1, which decided which
  of them to skip.
  For Ada: Judge 1 and Judge 3
  For Ben: Judge 2

Ben (2nd) is above Cleo (3rd).
  Ben beats Cleo 2–1, and that majority was accepted.
  The tie rule ordered the 3 majorities with a margin of 1, which decided which
  of them to skip.
  For Ben: Judge 1 and Judge 2
  For Cleo: Judge 3

Cleo (3rd) is above Dev (4th).
  Cleo beats Dev 2–0, and that majority was accepted.
  The tie rule ordered the 6 majorities with a margin of 2, which changed
  nothing.
  For Cleo: Judge 1 and Judge 2
  For Dev: nobody
  Abstaining on Dev: Judge 3

Dev (4th) is above Eva (5th).
  They're level head to head, 0–0. No chain of accepted majorities joins them
  either. The tie rule gave 4th place to Dev, who is earlier in the tie-break
  order than Eva.
  The tie rule ordered the 3 majorities with a margin of 1, which decided which
  of them to skip.
  For Dev: nobody
  For Eva: nobody
  Can't separate them: Judge 1
  Abstaining on Eva: Judge 2
  Abstaining on Dev: Judge 3

HEAD TO HEAD
============
Every pair of candidates is compared, by the judges who ranked both. The
majorities are taken from the widest margin to the narrowest, and each is
accepted unless it would close a circle with those accepted before it. The
ranking follows all that are accepted.

Ada beats Eva 2–0: accepted
Ada beats Dev 2–0: accepted
Ben beats Eva 2–0: accepted
Ben beats Dev 2–0: accepted
Cleo beats Eva 2–0: accepted
Cleo beats Dev 2–0: accepted
Ada beats Ben 2–1: accepted
Ben beats Cleo 2–1: accepted
Cleo beats Ada 2–1: skipped by the tie rule
Dev and Eva: They're level head to head, 0–0.

THE JUDGES' LANES
=================
Judge 1
  1. Ada
  2. Ben
  3. Cleo
  4. Dev = Eva

Judge 2
  1. Ben
  2. Cleo
  3. Ada
  4. Dev
  Abstains on Eva

Judge 3
  1. Cleo
  2. Ada
  3. Ben
  4. Eva
  Abstains on Dev
