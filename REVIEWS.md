# Reviews

## 2027-01-09, at 5abfa2c
One small bug, which NOTES.md already has as its open question. No wrong ranking, offer or notice,
and no panic. Below, "the sample" is examples/piano.json with 2 offers and a waiting list of 2, and
the ranking's file is ranking.txt.

### What was tried
All of it was on the built program, in a terminal.
- 3,000 random runs of keys, on juries that began with up to 7 candidates and 5 judges, at four
  terminal sizes. The saved ranking, its PROVISIONAL mark and 1,189 notices matched a count written
  for this review. Up to 5 candidates, "every tie-break order gives…" was checked against every order.
- About 25 names for the ranking's file, with dots, spaces, bytes that aren't UTF-8, `..`, a linked
  folder and a missing one. Candidates named "Waiting list" or "1. J. S. Bach", and in other scripts.
- A notice that was cut short or edited, linked files, a jury's file deleted while in use, two copies
  at once, pasted text, and signals or a closed terminal just after a change.
- Size, with 15 judges. `p` was instant throughout. `s` and the Reasoning screen took 0.05 s for 200
  candidates, 1.3 s for 600 and 7.5 s for 1,000.

### Bug
1. **`p` refuses to update its own notice, and says that it was edited.**
   - Input: in the sample, rename Noor Haddad to "Nour Hadad", and press `p` on the Offers screen.
     Correct the slip to "Nour Haddad", quit, open the jury again, and press `6` and `p`. The same
     happens after one renaming, `p`, `u` and a restart.
   - Right answer: the notice is replaced, and has "1. Nour Haddad". The ticket says that after a
     change `p` replaces the notice. README.md excepts only other contents, a remark or a stranger,
     and nobody touched this file.
   - What it did: "The notice wasn't saved: ranking-notice.txt holds something else, or has been
     edited. Move or delete it first." The notice kept "1. Nour Hadad".

### For the owner to decide
Each was seen, follows the rules as they're written, and could hurt someone. The worst are first.
1. **Nothing warns that the notice is out of date.** In the sample, press `p`, withdraw Emil Novak,
   and press `s` and `q`. The program leaves in silence, and the notice still offers him a place. It
   does warn of a ranking that's out of date.
2. **`p` replaces, with no question, any notice that names only this jury's candidates.**
   - Two juries have the same candidates, as two rounds might, and are given one ranking's file. In
     the second, `s` asks before it replaces the first one's ranking, but `p` replaces its notice.
   - Open the sample twice. In one copy, withdraw Emil Novak and press `p`. Then `p` in the other
     puts his offer back in the notice, though the jury's file has him withdrawn.
   - A name that was deleted from the notice by hand is put back.
3. **Someone who withdrew when only one judge had placed them can change who gets an offer.** In the
   sample with 5 offers, the fifth goes to Tomás Reis. Add Zoe late, put her just below Alice Brandt
   in Dr. Okafor's lane alone, and withdraw her. The ranking is saved as final, and the notice now
   offers Alice Brandt that place. The screen calls both borderline, before and after.
4. **A judge who abstains on their own student can still decide whether that student comes first.**
   The lanes are B A C, C B A, A C and A C B, with 1 offer, and a fifth judge abstains on A. If that
   judge ranks B C, the offer goes to B, and if C B, to A, under every tie-break order. A's
   head-to-head scores are the same either way, which is all that SPEC.md promises. It comes with
   the method.
5. **A removed judge's lane can pass out of undo's reach with no warning.** In the sample, `x` on
   Prof. Ito asks nothing, and says "Press u to undo that." Add a late candidate and rank them, and
   `u` stops short of the removal. The lane is then gone from the jury's file for good.

## 2027-01-09, second review, at ac7246b
No new bug. The code hasn't changed since the review above, so its bug and its five questions stand.
Here "the sample" is examples/piano.json as it comes.

### What was tried
All of it was on the built program, in a terminal, and where the first review didn't look.
- Editing the lanes: 997 runs of 200 moves, ties, abstentions and undos, with up to 22 candidates
  and 9 judges. Each saved jury matched a model of the keys that was written for this review.
- The reasoning saved by those runs. Every score and verdict, 4,542 circles, and who voted which way
  in 10,783 explanations matched a separate count.
- 600 runs of 300 keys on all six screens and in the dialogs, while the terminal was resized between
  0 by 0 and 1,000 by 300, with wide, combining and pasted text. None panicked, and each jury that
  was saved could be read again. Also Ctrl-Z and `fg`, and undo at the end of the Reasoning screen.
- Juries' files made by hand. An unknown or repeated field, Latin-1, and a file that was empty,
  doubled or cut short were refused. A byte-order mark and CRLF were read. Saving kept a private
  file's permissions, and an existing jury survived being named as the ranking or the notice.
- Names in Persian, Sinhala, Japanese and Turkish. Drawing lots 600 times for three candidates gave
  each order 94 to 107 times.
- Hard shapes with 200 candidates: every pair level, one ring of 200 majorities, and rotated lanes
  for 15 and 100 judges. Opening, reasoning, offers and saving took under half a second in all.

### For the owner to decide
Each was seen, follows the rules as they're written, and could hurt someone. The worst are first.
1. **One `Enter` too many makes a judge rank their own student last, with no question or message.**
   In the sample with 1 offer, go to Yuna Park under "Abstains on" in Mr. Silva's lane, and press
   `Enter`. She drops from 1st to 3rd, the ranking is saved as final, and the notice offers Emil
   Novak the place. It's an easy slip, since a lane is filled in with `Enter`, and the cursor stays
   on the student when `x` completes it. The lane does show the change, and `u` undoes it.
2. **The Offers screen doesn't say when the tie-break order decided the waiting list.** In the sample
   with 4 offers and a waiting list of 1, Tomás Reis waits and Alice Brandt gets nothing. They're
   level, and with the candidates in alphabetical order it's the other way round. Neither has a mark
   on that screen, whose one line is "Every tie-break order gives these offers." Only the other
   screens and the report show that the rule helped him.
3. **Sorting the names in the jury's file changes the fixed order, and the report still vouches for
   it.** In the sample with 5 offers, put `candidates` in alphabetical order, as someone tidying the
   file might. The fifth offer passes from Tomás Reis to Alice Brandt, and the report calls the new
   order "fixed before any lane was filled in".
4. **Someone who was never compared with anyone can get the only offer.** The tie-break order is
   A B C D, three lanes are B C D, and the fourth has A alone. The notice offers A the place, ahead
   of B, who won every comparison 3–0. The screen calls both borderline, and notes "ranked by 1 of 4
   judges", but `p` saves with no question.
5. **Look-alike names can swap two candidates in the notice.** In the sample with 5 offers, rename
   Tomás Reis to "Alice Brandt" with a Cyrillic e, and Alice Brandt to "Tomás Reis" with a Cyrillic
   o. The notice seems to offer Alice Brandt the place. The report does list both renamings.
6. **A blank line in a list of names can fix the order for good.** In a new jury, press `a`, and type
   "Ada", `Enter` twice, and "Sofya". The second `Enter` closes the dialog, so the name's `f` and `y`
   fix the order, and `u` can't undo that. Everyone else can then only be added as late.
