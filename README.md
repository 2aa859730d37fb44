# Tango to the Dining Car

A board game for the terminal. You (`Y`) and your partner (`P`), the computer, are dancing down a
packed train corridor. You want the dining car, and your partner wants the observation deck.

The leader offers two steps, the follower chooses one, and the lead changes hands. A leader who
can't offer two forfeits. Otherwise, whoever has gained ground after 16 turns wins. So one good step
is never enough: arrange your feet and the crowd until both of your offers go your way.

    stet build
    tmp/main                                # a train picked at random
    tmp/main --train 1 --partner maestro    # the same number gives the same corridor

A `novice` partner looks 2 turns ahead, a `regular` (the default) 5, and a `maestro` 10. That counts
from the turn in which you offer, so its own offer, a turn later, looks 1, 4 or 9 ahead.

Train 1 begins like this, with a small picture of where each legal step would leave you:

    Turn 1 of 16. You're level.
           +============================v============================+
           | .  c  t  .  .  .  .  #  . [P] .  c  n  m  .  m  #  t  # |
    DECK < | .  .  c  .  n  .  .  .  . [Y] .  n  .  .  .  .  .  m  . | > DINING
           | .  .  m  .  .  #  .  t  .  .  c  .  .  .  .  t  .  .  n |
           +============================^============================+
    Bends: turn 4 top, turn 9 bottom, turn 13 top.
    You lead. Your left foot is free, toward the deck.

    side -2         back -2         pivot -1        giro -1         ocho +1
    . # P . . c n   . # . . . c n   . # . . . c n   . # Y P . c n   . # . P Y c n
    . . Y . . n .   . . P . . n .   . . P Y . n .   . . . . . n .   . . . . . n .
    . t . . c . .   . t Y . c . .   . t . . c . .   . t . . c . .   . t . . c . .
    frees left      frees left      frees left      frees right     P FORFEITS

    Offer two of: side, back, pivot, giro, ocho.

Type two steps to offer them, as in `side back` or `s b`, and one to choose it. `why` prints the
sequence that your partner foresaw. `help` has the steps, the passengers and the other commands.

## What's proved
**The dance**
- Each step moves the two dancers and frees a foot as `help` describes, and it's legal exactly when
  both land on clear floor. They never stand anywhere else, even after a nudge or a bend. (A broken
  embrace can't be represented at all.)
- You lead first. Your offer is accepted exactly when it's your lead and both steps are legal. Your
  partner's offers are legal too. The step that happens is one of the two, even on a turn with a
  bend, and the lead then changes hands.
- Before the station, a leader forfeits exactly when there aren't two legal steps. At the station,
  whoever has gained ground wins.
- A pivot, giro or ocho nudges just the passenger that `help` describes, in the way that it
  describes. Then a bend sways just those who have room, and gives nobody any ground. Nothing else
  moves the crowd. The number of each kind of passenger never changes, and luggage never moves.
- A line that isn't read as a legal move changes nothing in the game, except for `again` once the
  dance is over.

**Your partner**
- It values a position by the ground gained, and puts any win above that and any loss below it.
- The search's shortcuts lose nothing: a score is just what the leader can be sure of that many
  turns ahead.
- At the depth given above for its skill, it never takes the step that's worse for it, and the offer
  that it puts to you leaves out no step that's better for it than either of the two.
- The sequence that's kept for `why` is the one that it acted on: it begins with its choice, and
  goes on with its offer. A second one begins with the step that it turned down.
- Both sequences last 2, 5 or 10 turns, unless the dance ends first. Each turn in them is legal and
  starts where the last one ended, and each but the first is best play by both of you, as far as
  the sequence looks.

**The deal**
- Every train starts level, with at least four legal steps, and six turns of best play leave it
  within a pace of level. That's checked on every deal, and a train that fails is dealt again.

**The program**
- Nothing that you type can make it panic, and neither can any train or position. It can still run
  out of memory, on a line of input that never ends.

Apart from that, the proofs stop short of text: they begin with the command that a line was read as,
and end before anything is drawn or worded. The claims have their own copy of the rules in `help`,
and don't read it. They don't show that dealing ends.

## What's only tested
- Reading what you type, that the options choose the train and the partner, and that the train is
  otherwise picked by chance.
- All that's printed. On every turn of 40 dances, the tests read the position and the bends to come
  back from the screen, so your partner knows nothing that you don't. They also check each step's
  picture and warning, the prompt and the verdict. On every turn of 20 dances with a novice and 20
  with a regular, they compare `why` with the sequence that was kept.
  The telling of a nudge or a bend is tested by examples.
- That a fair train is found, how many passengers, trunks and bends it has, and that the bends
  alternate.
- That looking ahead wins dances.
