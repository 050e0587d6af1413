# The Jury's Ranking
A full-screen terminal program that combines the rankings of an audition jury. The chair arranges one lane for each judge. The program compares every pair of candidates, and accepts the strongest majorities first, skipping any that would close a circle. This method is known as ranked pairs.

Build it with `stet build`, and try the sample jury:

    cp examples/piano.json tmp/piano.json
    tmp/main tmp/piano.json tmp/ranking.txt

Press `3`, `Enter`, `↑`, `↑` and `Enter` to see why Yuna Park is above Noor Haddad, despite losing 1–2 head to head. Press `6`, `o`, `2` and `Enter` to offer two places. Then `p` saves a notice for posting, `s` saves the ranking, and `q` quits.

The first file keeps the names, the lanes, the number of offers, the length of the waiting list and the withdrawals, and is saved as you work. For a new jury, name one that doesn't exist yet. The second gets the ranking and its reasoning when you press `s`, and looks like [this](test/circle_report.txt). If it holds a different ranking, or one that has been edited, `s` asks first: `y` replaces it, and `n` or `Esc` leaves it. A file that holds anything else is never replaced.

## Screens and keys
The digits choose a screen, the arrows or `h j k l` move the cursor, and `u` undoes a change.

| Screen | What it's for | Keys |
|-|-|-|
| 1 Roster | The candidates, the judges and the tie-break order | `a` add, `r` rename, `x` remove, `K` `J` move up or down, `d` draw the order by lot, `f` fix it |
| 2 Lanes | Each judge's order, beside the combined one | `Enter` rank below the rest, `=` tie with those above, `K` `J` move up or down, `x` own student or other abstention, `Del` unplace |
| 3 Ranking | Why two candidates stand where they do | `Enter` select, `Esc` clear the selection |
| 4 Pairs | Every head-to-head score | `Enter` explain this pair |
| 5 Reasoning | The circles, each use of the tie rule, and all else that `s` saves | `n` `p` next or previous section |
| 6 Offers | Who is offered a place, and who waits | `o` number of offers, `w` length of the waiting list, `x` withdraw or reinstate, `p` save the notice, `PgUp` `PgDn` scroll a long list of the borderline |

After `a`, type each name and `Enter`, and press `Esc` when you've finished. Removing a judge asks first if their lane has anything in it. Undo may not be able to bring the lane back, since it can't reach into an earlier run, or past the adding of a late candidate who has been ranked.

## The tie rule
A majority's strength is its margin, among the judges who ranked both candidates. The lanes only open once the chair has fixed a *tie-break order* of the candidates, which is used in two ways:
- Of majorities with equal margins, the one whose winner is earlier in that order is taken first. For one winner, it's the one whose loser is later.
- If the accepted majorities allow several candidates in a place, the earliest gets it.

Every use is reported, along with whether it made a difference. A `*` marks anyone whom the rule gave an open place, or saved from a majority against them. That can move others too, so a place with no `*`, even the first, may depend on a use that made a difference. The Ranking screen and the report warn of that whenever there was such a use, and otherwise say that every tie-break order gives this ranking.

A name can still be corrected once the order is fixed. The report then gives the order by its original names, with each new one beside it, and nobody else can take either name.

## Offers and withdrawals
The *contenders* are those who are ranked and haven't withdrawn. In ranking order, the first get the offers, and the next make up the waiting list. Each number can be 0 to 999. Anyone offered or waiting whom no more than half of the judges ranked has a note that says so.

Once the tie-break order is fixed, `x` on the Offers screen withdraws a candidate. They stay in the lanes and the ranking, so no place changes, but a judge who has yet to place them no longer makes the ranking provisional.

The screen names the *borderline* contenders, whose offer the tie-break order may have decided. If there are none, it says that every tie-break order gives these offers. The test is a cautious one, so someone may be named whose offer no order would change, and it says nothing about the waiting list. NOTES.md has the exact rule.

If either number is above 0 or anyone has withdrawn, the report has all of this in a section, OFFERS.

## The notice
`p` on the Offers screen saves a short notice of the results, for posting. It goes beside the ranking's file, with "-notice" before the last dot of the name, so ranking.txt gives ranking-notice.txt.

    AUDITION RESULTS

    Offered a place
      Yuna Park
      Emil Novak

    Waiting list
      1. Noor Haddad
      2. Kofi Mensah

Nothing is saved while the ranking is provisional, or nobody is offered or waiting. Only `p` changes the notice, so press it again after a withdrawal. When you leave, the program warns if the saved notice or ranking doesn't match the jury.

If the file holds a different notice, or one that has been edited, `p` asks first, as `s` does. It doesn't ask about the notice that this run last saved, or that of the jury as you opened it. A file holds a notice if its first line is "AUDITION RESULTS". A link, or a file that holds anything else, is never replaced, so move or delete it first.

## What's proved
These hold for any number of judges and candidates.

**The count**
- A judge who abstains on a candidate changes none of that candidate's head-to-head scores. How that judge ranks the others can still change the candidate's place.
- Anyone who beats every rival head to head comes first. A rival is anyone whom some judge has ranked.
- Every majority is taken once, widest margin first and then by the tie rule. One is skipped if it would close a circle with those accepted before it, and never otherwise.
- The ranking puts the winner of each accepted majority above its loser, and the winner of each skipped one below. It has every ranked candidate once, and nobody else.

**The tie rule**
- A skipped majority is put down to the tie rule, unless majorities with wider margins were enough to close the circle.
- If the accepted majorities allow several candidates in a place, that place is *open*. It goes to the earliest in the tie-break order, and just the rest of them are recorded as passed over.
- The list of the rule's uses has each set of equal majorities and each open place, once, in order, and nothing else.
- A use counts as making a difference if it filled an open place or caused a majority to be skipped, and not otherwise. Just those whom it helped that way are picked for a `*`.
- Nobody loses out in silence. A skipped majority was overruled by strictly stronger ones, or is in a use that made a difference. Accepted majorities put each candidate above the next, or their place is listed as open.
- If no use made a difference, every tie-break order gives the same ranking.

**The offers**
- The offers, and then the waiting list, go to the first contenders in ranking order, as many as were asked for or as there are. Nobody does better than a contender who is ranked above them, and nobody but a contender gets either.
- Withdrawing changes nothing in the jury but that candidate's withdrawal, so the ranking stays as it was, and what the judges said about them still counts. Anyone else who had an offer keeps it, and anyone else who was waiting still is, or gets an offer.
- The borderline are exactly those whom the rule in NOTES.md names. For anyone else, every tie-break order agrees on whether they get an offer.

**The notice**
- The names chosen for it are the current names of exactly those whom the Offers screen has as offered or waiting, in the same groups and order. Nobody who has withdrawn is among them.
- No new notice is made while the ranking is provisional, or nobody is offered or waiting. Otherwise one is always made, though saving it may fail or be refused. Finding out that the ranking is provisional is only tested.
- The names are chosen afresh each time that it's saved. That the file then has those names and gives away nothing else, such as a judge or a score, is only tested.

**Editing**
- No lane has anything in it until the tie-break order is fixed. From then on it stays fixed, and each candidate keeps their spot, the name that they were fixed with, and their late mark or lack of one. A late candidate can join the end. Undo can take only such a one away again, and never once a judge has ranked them, even if that ranking is undone first.
- No name, whether current or fixed, belongs to two candidates. So renaming can't swap them.
- Moving a candidate in a lane changes no other lane, and nothing that this judge said about the others. Someone who isn't ranked in it only becomes so by being ranked last or tied, and never by a move up or down.
- Only undo can turn an abstention straight into a vote. Otherwise a judge's own student has to be unplaced first.
- Editing the roster changes no judge's ranking, except that removing a judge removes theirs. A new judge's lane is empty.
- Undo aside, only the judge at the cursor is ever removed, and only if their lane is empty or `y` is pressed at the question. That the question names that judge is only tested.
- The groups that a lane is shown and saved as have the same candidates, order and ties as are counted.
- After every change or undo, the ranking is the count of the lanes as they stand, and the Reasoning and Offers screens are up to date with it.

**Saving**
- The program writes to files only to save the jury, the ranking or the notice.
- Saving the notice doesn't save the ranking, and saving the ranking doesn't save the notice. Which key saves which, and to what file, is only tested.

### Where the proofs stop
- They're about the ranking, the list of uses, the offers and the notice as data. Putting those into words, and onto the screen or the disk, is only tested.
- They cover one run. That the fixed order comes back from the jury's file is only tested, and nothing stops someone from editing that file.
- Names count as the same if they differ only in case, in the width of their spaces, in invisible characters or in how an accent was typed. That comparison is only tested. A look-alike such as `Ada.` is allowed, and shows in the report as a renaming.
- The code and the claims share the one-line definitions of a vote, a margin and being ranked, which are tested against the slow model.
- They say nothing about a call that panics or never ends.

## What's checked at run time
- That there's a chain of majorities for a circle or an explanation to show. If there were none, the program would panic and not give a false reason.

## What's only tested
- The report, every pair's explanation, the `*` marks and the grid. On drawn juries, their names, scores and verdicts are compared with a slow model's.
- That if a use made a difference, some other tie-break order does give another ranking, and that the line under the count of uses is the right one. These try every order of up to five candidates.
- The "Not offered" and "Withdrawn" groups, the note on how many judges ranked someone, and the wording of the Offers screen and the OFFERS section. These are compared with a slow model too, as is the rest of the report after a withdrawal. When the ranking is provisional, and what's accepted as a number, are tested by example.
- The question before a judge is removed, how far undo reaches, and what it says when it stops. Drawn runs of keys are compared with a model.
- That each key moves a candidate to the right spot, that undo takes back the last change, that a fair name is accepted, and the rest of the screens.
- Reading and saving, and that a save replaces nothing that it shouldn't. The tests include a full disk, one that drops out during a save, a pipe in place of a file, a signal, a power cut and two copies running at once.
- When `s` or `p` asks, what a yes covers, and the warnings on leaving. Drawn runs of keys, restarts and outside edits are compared with a model. The file is checked again during the save, but what another program writes in the instant before it's replaced can still be lost.
- The notice's wording, and its file's name. The text is compared with a slow model's, and with the Offers screen after drawn runs of keys. Since the notice may go in any folder, the limits in package.stet don't restrict where the program writes.
- Size. With 200 candidates and 15 judges, each key took under a tenth of a second.
