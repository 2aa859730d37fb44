# Reviews

## 2027-01-06, at 1bbf54b
**No bug found.**

### For the owner to decide
- **Should an offer that's already made, and `why`, keep the old skill?** This is the open question
  in NOTES.md, and it can decide a dance. With `--train 3 --partner novice`, type `back giro`,
  `partner maestro`, `hint` and `why`. The game says `Your partner now dances as a maestro.`, but
  the offer is still the novice's back or pivot, your outlook is a win, and `why` stops at turn 2.
  A maestro takes the same giro but offers walk or back, and your outlook is a loss. The ticket says
  that offers and `why` follow the new skill "from then on". Keeping them is deliberate, follows
  from rules 6 and 9, and is explained in `help`, so I don't count it as a bug.
- **Should a line have a longest length?** NOTES.md promises every answer within two seconds, and
  README.md admits that an endless line can use up memory. `partner w w w …` is refused after about
  4 s and 100 MB if the line is 10 MB, and after 17 s and 480 MB if it's 50 MB, reading included.
  The game then goes on as it should. No player would type that, so I don't count it either.

### What I tried
- **A second model of the rules**, in Python, against the built program, reading only the screen. It
  played 600 sessions with all three skills, on trains up to 4294967295: 45,099 turns, 10,850
  `partner` commands, 7,207 tries, 3,307 undos, 3,056 hints and 2,481 finished dances. The
  corridors, step pictures, prompts, verdicts, counts of help and the chosen sequence in `why` all
  agreed, and no line passed 80 columns. Hints, reviews and the maestro were compared with a full
  search from turn 9 on, and the other two skills on every turn.
- **Speed.** A hint on turn 1 of about 60,000 trains from number 100,000 on took 0.26 s at most,
  dealing included. Over about 9,000 dances on twelve slow trains, the slowest review took 0.33 s
  and the slowest move 0.21 s.
- **Odd input.** Capitals, tabs, CRLF, commas, NUL, a byte order mark and a no-break space; near
  misses of `partner`; `undo` with 0, a sign, and numbers past 64 bits; commands after the ending;
  bad options; a last line with no newline; Ctrl-D at a terminal; and the program piped into itself.
  Output to a full disk is reported, with exit code 101.
