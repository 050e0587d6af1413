# The Jury's Ranking
This is a full-screen terminal program for the chair of an audition jury. Each judge puts the candidates in order, leaving out their own students and tying any whom they can't separate. The chair enters each judge's order in a column called a *lane*. The program combines the lanes into one ranking, explains every place in it, and works out who is offered a place and who waits. It saves the ranking with its reasoning, and a short notice for posting.

To combine the lanes, it compares every pair of candidates head to head, among the judges who ranked both. It accepts the strongest majorities first, and skips any that would close a circle, such as A above B above C above A. This method is known as ranked pairs.

## From names to a notice
Build the program, and start it with the names of two files that don't exist yet:

    stet build
    tmp/main tmp/violin.json tmp/violin.txt

The first file keeps the jury, and is saved as you work, so the same command carries on where you left off. The second will get the ranking.

1. **Enter the candidates.** Press `a`. Type `Ada`, `Ben` and `Cleo`, with `Enter` after each, and press `Esc`.
2. **Enter the judges.** Press `→` and `a`. Type `Ito`, `Roth` and `Silva` in the same way, and press `Esc`.
3. **Fix the tie-break order,** which is the order of the candidates' list. Press `f` and `y`, and the lanes open. A real jury might first draw that order by lot, with `d`.
4. **Fill in Ito's lane.** `Enter` ranks the candidate at the cursor below those already ranked. Press it three times, for Ada, Ben and Cleo.
5. **Fill in Roth's,** who prefers Ben, then Ada, then Cleo. Press `→`, `↓`, `Enter`, `↑`, `Enter` and `Enter`.
6. **Fill in Silva's,** who teaches Cleo and prefers Ben to Ada. Press `→`, `↓`, `Enter`, `x` and `Enter`.
7. **See why Ben is above Ada.** Press `3`, `Enter`, `↑` and `Enter`.
8. **Offer one place, with a waiting list of one.** Press `6`, `o`, `1` and `Enter`, and then `w`, `1` and `Enter`.
9. **Save and leave.** Press `s` to save the ranking, `p` to save the notice, and `q` to quit.

The ranking is now in tmp/violin.txt, which begins like this and goes on to give the reasoning:

    THE JURY'S RANKING
    ==================
    1. Ben
    2. Ada
    3. Cleo

    Ben beats every rival head to head.

The notice is in tmp/violin-notice.txt:

    AUDITION RESULTS

    Offered a place
      Ben

    Waiting list
      1. Ada

For a jury with a circle in it, copy examples/piano.json and open the copy. Yuna Park is above Noor Haddad there, despite losing 1–2 head to head. You can also read [a whole ranking with a circle](test/circle_report.txt).

## Screens and keys
The digits choose a screen, the arrows or `h j k l` move the cursor, and `u` undoes a change.

| Screen | What it's for | Keys |
|-|-|-|
| 1 Roster | The candidates, the judges and the tie-break order | `a` add, `r` rename, `x` remove, `K` `J` move up or down, `d` draw the order by lot, `f` fix it |
| 2 Lanes | Each judge's order, beside the combined one | `Enter` rank below the rest, `=` tie with those above, `K` `J` move up or down, `x` own student or other abstention, `Del` unplace |
| 3 Ranking | Why two candidates stand where they do | `Enter` select, `Esc` clear the selection |
| 4 Pairs | Every head-to-head score | `Enter` explain this pair |
| 5 Reasoning | The circles, each use of the tie rule, and all else that `s` saves | `n` `p` next or previous section |
| 6 Offers | Who is offered a place, and who waits | `o` number of offers, `w` length of the waiting list, `x` withdraw or reinstate, `p` save the notice, `PgUp` `PgDn` scroll a long list of the borderline |

A candidate whom a judge has yet to place counts as an abstention. Until they're placed or withdraw, the ranking is marked *provisional*, though it can still be saved.

Removing a judge asks first if their lane has anything in it. Undo may not be able to bring the lane back, since it can't reach into an earlier run, past the fixing of the order, or past the adding of a late candidate who has been ranked.

## The tie rule
A majority's strength is its margin, so 3–0 is stronger than 5–3, and 2–0 and 5–3 are equal. No place is shared. Ties are settled by the *tie-break order*, which has to be fixed before the lanes open, and is used in two ways:
- Of majorities with equal margins, the one whose winner is earlier in that order is taken first. For one winner, it's the one whose loser is later.
- If the accepted majorities allow several candidates in a place, the earliest gets it.

Every use is reported, along with whether it made a difference. A `*` marks anyone whom the rule gave such a place, or saved from a majority against them. That can move others too, so a place with no `*`, even the first, may depend on a use that made a difference. The screen and the saved ranking warn of that whenever there was such a use, and otherwise say that every tie-break order gives this ranking.

Once the order is fixed, no candidate can be moved or removed, and a new one joins the end and is marked as late. A name can still be corrected. The saved ranking then gives the order by its original names, with each new one beside it, and nobody else can take either name.

## Offers and withdrawals
The *contenders* are those who are ranked and haven't withdrawn. In ranking order, the first get the offers, and the next make up the waiting list. Each number can be 0 to 999. Anyone offered or waiting whom no more than half of the judges ranked has a note that says so.

Once the tie-break order is fixed, `x` on the Offers screen withdraws a candidate. They stay in the lanes and the ranking, so what the judges said about them still counts, and no place changes.

The screen names the *borderline* contenders, whose offer the tie-break order may have decided. If there are none, it says that every tie-break order gives these offers. The test is a cautious one, so someone may be named whose offer no order would change, and it says nothing about the waiting list. NOTES.md has the exact rule.

If either number is above 0 or anyone has withdrawn, the saved ranking has all of this in a section, OFFERS.

## Saving the ranking and the notice
Only `s` saves the ranking, and only `p` on the Offers screen saves the notice, so press them again after a change. When you leave, the program warns if a saved ranking or notice doesn't match the jury.

The notice goes beside the ranking's file, with "-notice" before the last dot of the name. It isn't saved while the ranking is provisional, or while nobody is offered or waiting.

If the file holds a different ranking or notice, or one that has been edited, the program asks before it replaces it. It doesn't ask about the one that this run last saved, or that of the jury as you opened it. A file that holds anything else is never replaced, and nor is a link that has the notice's name, so move or delete it first.

## What's proved
The compiler proves the following for any number of judges and candidates.

**The count is fair.** Anyone who beats every other ranked candidate head to head comes first. The ranking has each ranked candidate once, and follows every majority except those that would close a circle with the ones accepted before them. A judge who abstains on a candidate changes none of that candidate's head-to-head scores, though how that judge ranks the others can still change the candidate's place.

**The tie rule can't act unseen.** It's applied as described above, and every use of it is listed, with whether it made a difference and whom it helped. If none made a difference, every tie-break order gives the same ranking. Once that order is fixed, no edit, renaming or undo moves anyone in it. Undo can take a late candidate off its end, but never once a judge has ranked them.

**Nobody is passed over.** The offers and the waiting list go to the contenders strictly in ranking order. A withdrawal changes no place, and leaves no other candidate worse off. For anyone who isn't borderline, every tie-break order agrees on whether they get an offer.

**The notice names the right people.** Each time that it's saved, it's written from the names of exactly those whom the Offers screen has as offered or waiting, in the same order. It's made whenever somebody is offered or waiting and the ranking isn't provisional, and never otherwise, though saving it may fail or be refused. Finding out that the ranking is provisional is only tested.

**An edit changes only what it should.** Moving a candidate in a lane changes nothing that any judge said about the others. Only undo can turn an abstention straight into a vote. Editing the roster changes no judge's order, except that removing a judge removes theirs. Undo aside, only the judge at the cursor is ever removed, and only if their lane is empty or you press `y`. After every change, the ranking is the count of the lanes as they stand.

**Nothing else is written.** The program writes to files only to save the jury, the ranking or the notice, and saving one of the last two doesn't save the other.

### Where the proofs stop
- They're about the ranking, the uses of the tie rule, the offers and the notice as data. Putting those into words, and onto the screen or the disk, is only tested.
- They cover one run. That the fixed order comes back from the jury's file is only tested, and nothing stops someone from editing that file.
- Names count as the same if they differ only in case, in the width of their spaces, in invisible characters or in how an accent was typed. That comparison is only tested. A look-alike such as `Ada.` is allowed, and shows in the saved ranking as a renaming.
- The program and the proofs share the one-line definitions of a vote, a margin and being ranked, which are only tested.
- They say nothing about a step that crashes or never ends.

One thing is checked each time instead, which is that a circle or an explanation has a chain of majorities to show. If it had none, the program would report a fault of its own and not give a false reason.

## What's only tested
Many of the tests draw juries or keys at random, and compare the program with a slow, plain model of the rules.

- **The wording is tested.** That covers the saved ranking, the explanations, the `*` marks, the grid of pairs, the Offers screen and the notice, including that the notice gives away no judge, score or other candidate.
- **The warning about the tie rule is tested.** With up to five candidates, the tests try every tie-break order, and check that it's given just when another order would change the ranking.
- **The keys are tested.** That covers where each one moves a candidate, which names and numbers are accepted, how far undo reaches, which judge a question names, and which key saves what to which file.
- **Reading and saving are tested,** along with when the program asks before it replaces a file, and the warnings on leaving. The tests include a full or failing disk, a pipe in place of a file, a signal, a power cut and two copies running at once. A file is checked again during the save, but what another program writes in the instant before it's replaced can still be lost. Since the notice may go in any folder, the limits in package.stet don't restrict where the program writes.
- **Size is tested.** With 200 candidates and 15 judges, each key took under a tenth of a second.

To check all of this, run `stet prove --thorough` and `stet test --thorough --scripts`. `stet prove --list-claims` gives the exact statements that are proved.
