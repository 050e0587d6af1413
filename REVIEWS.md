# Reviews

## 2027-01-09, at 5abfa2c
One small bug, which NOTES.md already has as its open question. No wrong ranking, offer or notice,
and no panic. Below, "the sample" is examples/piano.json with 2 offers and a waiting list of 2, and
the ranking's file is ranking.txt.

### What was tried
All of it was on the built program, in a terminal.
- 3,000 random runs of keys, on juries that began with up to 7 candidates and 5 judges, at four
  terminal sizes. The saved ranking, its PROVISIONAL mark and 1,189 notices matched a count written
  for this review. Up to 5 candidates, "every tie-break order gives…" was checked against every order.
- About 25 names for the ranking's file, with dots, spaces, bytes that aren't UTF-8, `..`, a linked
  folder and a missing one. Candidates named "Waiting list" or "1. J. S. Bach", and in other scripts.
- A notice that was cut short or edited, linked files, a jury's file deleted while in use, two copies
  at once, pasted text, and signals or a closed terminal just after a change.
- Size, with 15 judges. `p` was instant throughout. `s` and the Reasoning screen took 0.05 s for 200
  candidates, 1.3 s for 600 and 7.5 s for 1,000.

### Bug
1. **`p` refuses to update its own notice, and says that it was edited.**
   - Input: in the sample, rename Noor Haddad to "Nour Hadad", and press `p` on the Offers screen.
     Correct the slip to "Nour Haddad", quit, open the jury again, and press `6` and `p`. The same
     happens after one renaming, `p`, `u` and a restart.
   - Right answer: the notice is replaced, and has "1. Nour Haddad". The ticket says that after a
     change `p` replaces the notice. README.md excepts only other contents, a remark or a stranger,
     and nobody touched this file.
   - What it did: "The notice wasn't saved: ranking-notice.txt holds something else, or has been
     edited. Move or delete it first." The notice kept "1. Nour Hadad".

### For the owner to decide
Each was seen, follows the rules as they're written, and could hurt someone. The worst are first.
1. **Nothing warns that the notice is out of date.** In the sample, press `p`, withdraw Emil Novak,
   and press `s` and `q`. The program leaves in silence, and the notice still offers him a place. It
   does warn of a ranking that's out of date.
2. **`p` replaces, with no question, any notice that names only this jury's candidates.**
   - Two juries have the same candidates, as two rounds might, and are given one ranking's file. In
     the second, `s` asks before it replaces the first one's ranking, but `p` replaces its notice.
   - Open the sample twice. In one copy, withdraw Emil Novak and press `p`. Then `p` in the other
     puts his offer back in the notice, though the jury's file has him withdrawn.
   - A name that was deleted from the notice by hand is put back.
3. **Someone who withdrew when only one judge had placed them can change who gets an offer.** In the
   sample with 5 offers, the fifth goes to Tomás Reis. Add Zoe late, put her just below Alice Brandt
   in Dr. Okafor's lane alone, and withdraw her. The ranking is saved as final, and the notice now
   offers Alice Brandt that place. The screen calls both borderline, before and after.
4. **A judge who abstains on their own student can still decide whether that student comes first.**
   The lanes are B A C, C B A, A C and A C B, with 1 offer, and a fifth judge abstains on A. If that
   judge ranks B C, the offer goes to B, and if C B, to A, under every tie-break order. A's
   head-to-head scores are the same either way, which is all that SPEC.md promises. It comes with
   the method.
5. **A removed judge's lane can pass out of undo's reach with no warning.** In the sample, `x` on
   Prof. Ito asks nothing, and says "Press u to undo that." Add a late candidate and rank them, and
   `u` stops short of the removal. The lane is then gone from the jury's file for good.
