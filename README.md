# The Jury's Ranking
A full-screen terminal program that combines the rankings of an audition jury. The chair arranges one lane for each judge. The program compares every pair of candidates, and accepts the strongest majorities first, skipping any that would close a circle. This method is known as ranked pairs.

Build it with `stet build`, and try the sample jury:

    cp examples/piano.json tmp/piano.json
    tmp/main tmp/piano.json tmp/ranking.txt

Press `3`, `Enter`, `↑`, `↑` and `Enter` to see why Yuna Park is above Noor Haddad, despite losing 1–2 head to head. Then `s` saves the ranking, and `q` quits.

The first file keeps the names and the lanes, and is saved as you work. For a new jury, name one that doesn't exist yet. The second gets the ranking and its reasoning when you press `s`, and looks like [this](test/circle_report.txt).

## Screens and keys
The digits choose a screen, the arrows or `h j k l` move the cursor, and `u` undoes a change.

| Screen | What it's for | Keys |
|-|-|-|
| 1 Roster | The candidates, the judges and the tie-break order | `a` add, `r` rename, `x` remove, `K` `J` move up or down, `d` draw the order by lot, `f` fix it |
| 2 Lanes | Each judge's order, beside the combined one | `Enter` rank below the rest, `=` tie with those above, `K` `J` move up or down, `x` own student or other abstention, `Del` unplace |
| 3 Ranking | Why two candidates stand where they do | `Enter` select, `Esc` clear the selection |
| 4 Pairs | Every head-to-head score | `Enter` explain this pair |
| 5 Reasoning | The circles, each use of the tie rule, and all else that `s` saves | `n` `p` next or previous section |

## The tie rule
A majority's strength is its margin, among the judges who ranked both candidates. The lanes only open once the chair has fixed a *tie-break order* of the candidates, which is used in two ways:
- Of majorities with equal margins, the one whose winner is earlier in that order is taken first. For one winner, it's the one whose loser is later.
- If the accepted majorities allow several candidates in a place, the earliest gets it.

Every use is reported, along with whether it made a difference. A `*` marks anyone whom the rule gave an open place, or saved from a majority against them.

## What's proved
These hold for any number of judges and candidates:
- Every comparison involving a candidate comes out as if a judge who abstains on them weren't on the jury.
- Anyone who beats every rival head to head comes first. A rival is anyone whom some judge has ranked.
- Every majority is taken, widest margin first and then by the tie rule. One is skipped exactly if those accepted before it form a chain from its loser to its winner.
- The ranking puts the winner of each accepted majority above its loser, and the winner of each skipped one below. It has every ranked candidate once, and nobody else.
- No lane has anything in it until the tie-break order is fixed. After that, no edit of the jury reorders or shortens that order, and undo doesn't reopen it.
- Moving a candidate in a lane changes no other lane, and nothing that this judge said about the others.
- The ranking that the screens and the report are given is the count of the lanes as they stand.

## What's only tested
- Who gets an open place, and that every use of the tie rule is found. These are compared with a slow model, and with trying every tie-break order for five candidates.
- That each key moves a candidate to the right spot, and that a lane is counted as it's shown.
- The explanations, the report and the screens. That there's a chain of majorities for an explanation to show is checked at run time.
- Reading and saving, including a full disk, a signal and two copies running at once.
- Size. With 200 candidates and 15 judges, each key took under a tenth of a second.
