# Reviews

## 2027-01-06, at 1bbf54b
**No bug found.**

### For the owner to decide
- **Should an offer that's already made, and `why`, keep the old skill?** This is the open question
  in NOTES.md, and it can decide a dance. With `--train 3 --partner novice`, type `back giro`,
  `partner maestro`, `hint` and `why`. The game says `Your partner now dances as a maestro.`, but
  the offer is still the novice's back or pivot, your outlook is a win, and `why` stops at turn 2.
  A maestro takes the same giro but offers walk or back, and your outlook is a loss. The ticket says
  that offers and `why` follow the new skill "from then on". Keeping them is deliberate, follows
  from rules 6 and 9, and is explained in `help`, so I don't count it as a bug.
- **Should a line have a longest length?** NOTES.md promises every answer within two seconds, and
  README.md admits that an endless line can use up memory. `partner w w w …` is refused after about
  4 s and 100 MB if the line is 10 MB, and after 17 s and 480 MB if it's 50 MB, reading included.
  The game then goes on as it should. No player would type that, so I don't count it either.

### What I tried
- **A second model of the rules**, in Python, against the built program, reading only the screen. It
  played 600 sessions with all three skills, on trains up to 4294967295: 45,099 turns, 10,850
  `partner` commands, 7,207 tries, 3,307 undos, 3,056 hints and 2,481 finished dances. The
  corridors, step pictures, prompts, verdicts, counts of help and the chosen sequence in `why` all
  agreed, and no line passed 80 columns. Hints, reviews and the maestro were compared with a full
  search from turn 9 on, and the other two skills on every turn.
- **Speed.** A hint on turn 1 of about 60,000 trains from number 100,000 on took 0.26 s at most,
  dealing included. Over about 9,000 dances on twelve slow trains, the slowest review took 0.33 s
  and the slowest move 0.21 s.
- **Odd input.** Capitals, tabs, CRLF, commas, NUL, a byte order mark and a no-break space; near
  misses of `partner`; `undo` with 0, a sign, and numbers past 64 bits; commands after the ending;
  bad options; a last line with no newline; Ctrl-D at a terminal; and the program piped into itself.
  Output to a full disk is reported, with exit code 101.

## 2027-01-06, a second review, at c7d5c49
**No bug found.** The two questions above still stand, and I have none to add.

### What I tried
- **The early turns, which the last review didn't search.** A new model of the rules, in C++, tried
  every step to the station with no pruning. It agreed with the built program on 15,830 hints and
  2,998 of a maestro's decisions on turns 1 to 8, and on 3,672 whole reviews.
- **Every word of each answer**, over the same 612 sessions and 30,710 turns, mixed with `partner`,
  `undo` and `again`. That covers the nudges and bends, ties between steps, the sequence that `why`
  turned down, and each reason for refusing a `try`. It also covers the surprise in `why`, which was
  rightly left out the 35 times that both steps led to the same place. `again` on train 4294967295
  boards train 0. The slowest answer took 0.19 s.
- **That the tickets left old dances alone.** On 150 random trains, the moves and `why` print just
  what they did before `partner` (802d642). They also match the build before the lessons (d6a5d74),
  apart from the welcome and the closing prompt.
- **The deal.** Trains 1 to 500 are all different, and all meet the rule for a fair train. With
  perfect play, 232 are wins, 87 draws and 181 losses. On train 232, following every hint against a
  maestro ends in your forfeit on turn 9, and the first hint does say that it's a loss. The owner
  accepted such deals in the lessons' ticket.
- **A long session.** Memory stayed at 4.5 MB over 500 rounds of an offer, `hint`, `why` and `undo`,
  and the verdict counted them all. 2,000 rounds took four times as long as 500.
- **A terminal**, both blocking and not: a resize, and a stop and resume, in mid-line; backspace and
  an arrow key; 40 pasted commands whose answers are read late; and Ctrl-C's signal. No input or
  output was lost. Closing the terminal ends the program.
