# Notes

## Open questions about the spec
- **What if nobody has gained ground at the station?** It's a draw.
- **May a pivot land on the passenger whom it nudges?** No, since a step needs clear floor. It
  nudges someone beside the landing, so a nudge never decides whether a step is legal.
- **Does "everyone" in a bend include the couple?** Yes. It doesn't include luggage.
- **Which side are the windows on?** Both. Each bend is announced with the side that it sways to.
- **Must a fair train be within a pace of level on each of its first six turns?** No, only once
  they're over. Best play swings further on the way in 92 of the first 100 trains, so the stricter
  rule would give most numbers a different corridor.
- **Must a fair train be a draw with perfect play?** No. Of the first 100, the player can force a win
  in 45 and the partner in 30, and 25 are draws. Searching all 16 turns would take seconds a deal.
- **Does a foot "reach" clear floor if it passes someone on the way?** Yes. Only the landing counts,
  so a back step or any pivot may cut the corner of a passenger or a trunk.
- **Must every step free the other foot?** No. A step of two beats shifts the weight twice.
- **Are two steps still two if a bend brings them to the same place?** Yes, so they make an offer.
- **Should the partner search again for its own offer?** It doesn't, so that one `why` covers both
  of its decisions. A novice's offer therefore looks no further than its own turn.

## Rules that must always hold
1. I can offer a step exactly when it brings both of us onto clear floor, and so can my partner.
2. The embrace never breaks, and we never stand on a passenger, on luggage or outside the corridor.
3. The step that happens is one of the two that the leader offered, and then the lead changes hands.
4. A leader forfeits exactly when there aren't two legal steps. Otherwise the dance goes on to the
   station, and whoever has gained ground there wins.
5. Nobody in the crowd vanishes or appears, and luggage never moves.
6. My partner really searches, from nothing but what I can see, and `why` shows the very sequence
   that it acted on.
7. A typing mistake or a question never costs me a turn.

## Other rules
The game's `help` (src/help.stet) gives the steps, the nudges and the bends.
- You always lead first, so your partner leads last.
- The corridor is 19 squares long. Its ends are walls, and reaching one doesn't end the dance.
- A couple that's boxed in on arrival doesn't forfeit, since nobody has to lead.
- Each train has 16 passengers, 4 trunks by the windows, and 3 or 4 bends on alternating sides.
- A train is only dealt if you start with at least four legal steps, and six turns of best play
  leave it within a pace of level. The partner's skill doesn't affect the deal.
- The partner thinks once a round, when you offer, so one `why` covers its choice and its next offer.
  You may ask before you choose, even though that gives away your best reply.
- `why` mentions each foreseen bend, and says whether the couple has room to sway in it.
- `why` says that you surprised the partner only if your choice led to a position that it didn't
  foresee, and not if a bend brought both steps to the same place.
- The partner lists its two steps in the usual order, and not by which it prefers.
- The end of the input ends the program quietly, with exit code 0, as `quit` does.
  Input that can't be read is reported, with exit code 2.
