# Notes

## Rules that must always hold
1. I can offer a step exactly when it brings both of us onto clear floor, and so can my partner.
2. The embrace never breaks, and we never stand on a passenger, on luggage or outside the corridor.
3. The step that happens is one of the two that the leader offered, and then the lead changes hands.
4. A leader forfeits exactly when there aren't two legal steps. Otherwise the dance goes on to the
   station, and whoever has gained ground there wins.
5. Nobody in the crowd vanishes or appears, and luggage never moves.
6. My partner really searches, from nothing but what I can see, and `why` shows the very sequence
   that it acted on.
7. A typing mistake, a question or the `partner` command never costs me a turn, and moves nobody.
8. After an undo, the dance goes on exactly as if the undone turns had never been danced, apart from
   the count of help.
9. If I follow every hint from some turn on, I never finish worse than the outlook given on that
   turn, against any partner.
10. `try` shows just what those steps would really do, and `try`, `hint` and `review` never change
    the dance, my partner's decisions or `why`.
11. Changing the skill before my first offer gives the very dance that starting with that partner
    would.

## Other rules
These are the rules that neither SPEC.md nor README.md gives. The game's `help` (src/help.stet)
has the steps, the nudges and the bends.

### The dance and the deal
- Only a step's landing has to be clear, so a back step or any pivot may cut the corner of a
  passenger or a trunk.
- A pivot can't land on the passenger whom it nudges, so a nudge never decides whether a step is
  legal.
- A step of two beats shifts the weight twice, and so leaves the same foot free.
- There are windows on both sides, and each bend is announced with the side that it sways to. It
  sways the couple too.
- Two steps make an offer even if a bend brings them to the same place.
- The corridor is 19 squares long. Its ends are walls, and reaching one doesn't end the dance.
- A couple that's boxed in on arrival doesn't forfeit, since nobody has to lead.
- Each train has 16 passengers, 4 trunks by the windows, and 3 or 4 bends on alternating sides.
- The partner's skill doesn't affect the deal. Best play may swing further than a pace during the
  six turns by which a deal is checked.
- After train 4294967295 comes train 0.

### The partner
- It thinks once a round, so one `why` covers its choice and its next offer. You may ask before you
  choose, even though that gives away your best reply.
- After `partner`, an offer that's been made and `why` keep the old skill until your next offer. An
  undo brings back those of that turn, whichever skill made them.
- Of two steps with the same score, it prefers the one that gains it more ground at once. If they
  still tie, it chooses the one that you named first, or offers the earlier in the usual order.
- It lists its two steps in the usual order, and not by which it prefers.
- `why` says that you surprised it only if your choice led to a position that it didn't foresee, and
  not if a bend brought both steps to the same place.
- `why` and `try` put each nudge and bend below its turn's line, and say whether the couple has room
  to sway.

### The lessons
- After its first step, those of a `try` need only be legal. It reports just the first step that
  can't be danced, and calls one illegal if it's both illegal and unoffered.
- Once the dance is over, `hint` is refused, and every step of a `try` is past the ending.
- `review` leaves out undone turns.
- Even a repeated hint counts as help, but `try` and `review` don't. The verdict gives both counts
  unless both are 0, and so does `look` after the ending. An imagined ending never gives them.

### Typing and printing
- A comma counts as a space, except with `partner`, where anything but one skill is refused, even a
  comma. Naming the present skill just says so.
- The N of `undo N` is written in digits alone.
- A refusal says what's wrong and changes nothing.
- Every printed line fits 80 columns.
- A typed line has no longest length. Every answer comes within two seconds, counted from when the
  line has been read.
- The end of the input ends the program quietly, with exit code 0, as `quit` does. Input that can't
  be read is reported, with exit code 2.
