# Notes

## Rules that must always hold
1. I can offer a step exactly when it brings both of us onto clear floor, and so can my partner.
2. The embrace never breaks, and we never stand on a passenger, on luggage or outside the corridor.
3. The step that happens is one of the two that the leader offered, and then the lead changes hands.
4. A leader forfeits exactly when there aren't two legal steps. Otherwise the dance goes on to the
   station, and whoever has gained ground there wins.
5. Nobody in the crowd vanishes or appears, and luggage never moves.
6. My partner really searches, from nothing but what I can see, and `why` shows the very sequence
   that it acted on.
7. A typing mistake or a question never costs me a turn.
8. After an undo, the dance goes on exactly as if the undone turns had never been danced, apart from
   the count of help.
9. If I follow every hint from some turn on, I never finish worse than the outlook given on that
   turn, against any partner.
10. `try` shows just what those steps would really do, and `try`, `hint` and `review` never change
    the dance, my partner's decisions or `why`.
11. The `partner` command never costs me a turn, and moves nobody.
12. Changing the skill before my first offer gives the very dance that starting with that partner
    would.

## Other rules
The game's `help` (src/help.stet) gives the steps, the nudges and the bends.
- You always lead first, so your partner leads last.
- If nobody has gained ground at the station, it's a draw.
- Only a step's landing has to be clear, so a back step or any pivot may cut the corner of a
  passenger or a trunk.
- A pivot can't land on the passenger whom it nudges, so a nudge never decides whether a step is
  legal.
- A step of two beats shifts the weight twice, and so leaves the same foot free.
- There are windows on both sides, and each bend is announced with the side that it sways to. It
  sways the couple too, but not the luggage.
- Two steps make an offer even if a bend brings them to the same place.
- The corridor is 19 squares long. Its ends are walls, and reaching one doesn't end the dance.
- A couple that's boxed in on arrival doesn't forfeit, since nobody has to lead.
- Each train has 16 passengers, 4 trunks by the windows, and 3 or 4 bends on alternating sides.
- A train is only dealt if you start with at least four legal steps, and six turns of best play
  leave it within a pace of level. The partner's skill doesn't affect the deal. Best play may swing
  further before those six turns are over, and the outlook at the start needn't be a draw.
- The partner thinks once a round, when you offer, so one `why` covers its choice and its next offer.
  It doesn't search again for that offer, so a novice's looks no further than its own turn.
  You may ask before you choose, even though that gives away your best reply.
- `why` mentions each foreseen bend, and says whether the couple has room to sway in it.
- `why` says that you surprised the partner only if your choice led to a position that it didn't
  foresee, and not if a bend brought both steps to the same place.
- The partner lists its two steps in the usual order, and not by which it prefers.
- The end of the input ends the program quietly, with exit code 0, as `quit` does.
  Input that can't be read is reported, with exit code 2.

### Lessons
- The outlook is your result if both dancers play perfectly to the very end, whatever the partner's
  skill. An offer that's already made stands.
- `hint` ranks steps by outlook, then by their score for you in a regular's five-turn search, and
  then by the usual order. It's refused once the dance is over.
- `try` takes one step a turn. On the partner's lead, the first has to be on offer, and later ones
  need only be legal. It reports just the first step that can't be danced, and calls one illegal
  if it's both illegal and unoffered. Once the dance is over, every step is past the ending.
- Each imagined line begins with `~`. A nudge or a bend goes below its turn's line, as in `why`. An
  imagined ending has no line about help.
- `undo` takes back one turn, and `undo N` returns to your decision on a turn that's been danced on
  this train. N is written in digits alone.
- `review` is refused until the dance is over. It lists each offer and choice that changed the
  outlook, and leaves out undone turns.
- Each `hint` or `undo` that isn't refused counts once, even a repeated hint. `try` and `review`
  don't count. The verdict gives both counts unless both are 0, and so does `look` after the ending.
  Only `again` clears them.
- A refusal says what's wrong and changes nothing. Every line fits 80 columns, and every answer
  comes within two seconds of its line having been read. A typed line has no longest length.

### Changing partners
- `partner novice`, `partner regular` or `partner maestro` changes the skill, at any point in a
  dance or after its ending. The partner uses it whenever it next thinks, which is when you offer.
  Until then, an offer that's been made and `why` keep the old skill.
- The skill lasts until you change it again, through `undo` and `again`, and doesn't count as help.
  An undo brings back the offer and `why` of that turn, whichever skill made them.
- `partner` alone names the skill, and naming the present one says so. Neither changes anything.
- Both words are typed in full. Anything else after `partner` is refused, even a comma.
