# Tango to the Dining Car

A board game for the terminal. You (`Y`) and your partner (`P`), the computer, are dancing down a
packed train corridor. You want the dining car, and your partner wants the observation deck.

The leader offers two steps, the follower chooses one, and the lead changes hands. A leader who
can't offer two forfeits. Otherwise, whoever has gained ground after 16 turns wins. So one good step
is never enough: arrange your feet and the crowd until both of your offers go your way.

    stet build
    tmp/main                                # a train picked at random
    tmp/main --train 1 --partner maestro    # the same number gives the same corridor

A `novice` partner looks 2 turns ahead, a `regular` (the default) 5, and a `maestro` 10.

Train 1 begins like this, with a small picture of where each legal step would leave you:

    Turn 1 of 16. You're level.
           +============================v============================+
           | .  c  t  .  .  .  .  #  . [P] .  c  n  m  .  m  #  t  # |
    DECK < | .  .  c  .  n  .  .  .  . [Y] .  n  .  .  .  .  .  m  . | > DINING
           | .  .  m  .  .  #  .  t  .  .  c  .  .  .  .  t  .  .  n |
           +============================^============================+
    Bends: turn 4 top, turn 9 bottom, turn 13 top.
    You lead. Your left foot is free, toward the deck.

    side -2         back -2         pivot -1        giro -1         ocho +1
    . # P . . c n   . # . . . c n   . # . . . c n   . # Y P . c n   . # . P Y c n
    . . Y . . n .   . . P . . n .   . . P Y . n .   . . . . . n .   . . . . . n .
    . t . . c . .   . t Y . c . .   . t . . c . .   . t . . c . .   . t . . c . .
    frees left      frees left      frees left      frees right     P FORFEITS

    Offer two of: side, back, pivot, giro, ocho.

Type two steps to offer them, as in `side back` or `s b`, and one to choose it. `why` prints the
sequence that your partner foresaw. `help` has the steps, the passengers and the other commands.

## What's proved
- Each step moves the two dancers and frees a foot as `help` describes, and it's legal exactly when
  both land on clear floor. They never stand anywhere else, even after a nudge or a bend. (A broken
  embrace can't be represented at all.)
- Your offer is accepted exactly when it's your lead and both steps are legal. Your partner's offers
  are legal too. The step that happens is one of the two, and the lead then changes hands. A refused
  move changes nothing.
- Before the station, a leader forfeits exactly when there aren't two legal steps. At the station,
  whoever has gained ground wins.
- The number of each kind of passenger never changes, luggage never moves, and a bend gives nobody
  any ground.
- The search's shortcuts lose nothing: a score is just what the leader can be sure of that many
  turns ahead. Your partner never takes the step that scores worse for it, and a foreseen offer
  never leaves out a step that scores better than the one that's taken.
- In the sequence that your partner acts on, each turn is legal and starts where the last one ended.

## What's only tested
- Which passenger a pivot nudges and where to, and who sways on a bend.
- How the position at the end of a search is valued, and that looking ahead wins dances.
- Dealing the trains, reading what you type, and all that's printed, including the words of `why`.

Array bounds, arithmetic and the other preconditions are checked at run time where the compiler
can't rule them out.
