# Tango to the Dining Car

A board game for the terminal. You (`Y`) and your partner (`P`), the computer, are dancing down a
packed train corridor. You want the dining car, and your partner wants the observation deck.

The leader offers two steps, the follower chooses one, and the lead changes hands. A leader who
can't offer two forfeits. Otherwise, whoever has gained ground after 16 turns wins. So one good step
is never enough: arrange your feet and the crowd until both of your offers go your way.

    stet build
    tmp/main                                # a train picked at random
    tmp/main --train 1 --partner maestro    # the same number gives the same corridor

A `novice` partner looks 2 turns ahead, a `regular` (the default) 5, and a `maestro` 10. That counts
from the turn in which you offer, so its own offer, a turn later, looks 1, 4 or 9 ahead.

Train 1 begins like this, with a small picture of where each legal step would leave you:

    Turn 1 of 16. You're level.
           +============================v============================+
           | .  c  t  .  .  .  .  #  . [P] .  c  n  m  .  m  #  t  # |
    DECK < | .  .  c  .  n  .  .  .  . [Y] .  n  .  .  .  .  .  m  . | > DINING
           | .  .  m  .  .  #  .  t  .  .  c  .  .  .  .  t  .  .  n |
           +============================^============================+
    Bends: turn 4 top, turn 9 bottom, turn 13 top.
    You lead. Your left foot is free, toward the deck.

    side -2         back -2         pivot -1        giro -1         ocho +1
    . # P . . c n   . # . . . c n   . # . . . c n   . # Y P . c n   . # . P Y c n
    . . Y . . n .   . . P . . n .   . . P Y . n .   . . . . . n .   . . . . . n .
    . t . . c . .   . t Y . c . .   . t . . c . .   . t . . c . .   . t . . c . .
    frees left      frees left      frees left      frees right     P FORFEITS

    Offer two of: side, back, pivot, giro, ocho.

Type two steps to offer them, as in `side back` or `s b`, and one to choose it. `why` prints the
sequence that your partner foresaw. `help` has the steps, the passengers and the other commands.

## Changing partners
`partner novice`, `partner regular` or `partner maestro` changes the skill, at any point in a dance
or after its ending, and `partner` alone names it. Both words are typed in full. It costs no turn
and doesn't count as help. The skill lasts until you change it again, through `undo` and `again`, so
`--partner` only sets the first one.

Your partner thinks when you offer, so that's when the new skill first shows. Until then, an offer
that it has made stands, and `why` still tells of the sequence that it acted on.

## Lessons
The *outlook* is your result (win, draw or loss) if both dancers play perfectly to the very end,
whatever your partner's skill. An offer that's already made stands.

- `try giro side giro`, or `try g s g`, imagines those steps, one a turn, with their nudges and
  bends. It then shows the corridor with every legal step's picture, or the ending. Each imagined
  line begins with `~`. On your partner's lead, the first step has to be one that it offered.
- `hint` gives the outlook after each step that you may name, and advises the best two on your lead,
  or else the best one. Steps with the same outlook are ranked by a regular's five-turn search, and
  then by the usual order.
- `undo` takes back the latest turn, even after the ending, and `undo 3` returns to your decision on
  turn 3. Your partner's offer and `why` go back too. You can't return to the previous train.
- `review`, once the dance is over, lists each offer and choice that changed the outlook:

      At the start: a draw.
      turn 1: your offer turned a draw into a loss. Better: giro ocho.
      turn 1: your partner's choice turned a loss into a draw.
      turn 2: your choice turned a draw into a loss. Better: giro.

If you used hints or undos on a train, its verdict adds a line like `Helped by 2 hints and 1 undo.`

## What's proved
The proofs cover the game's rules and decisions. Reading what you type, and drawing and wording the
answers, are proved only not to panic. Where a rule below mentions `help`, it's proved against a
copy of those rules that was made by hand.

**The dance**
- Each step moves the two dancers and frees a foot as `help` describes, and it's legal exactly when
  both land on clear floor. They never stand anywhere else, even after a nudge or a bend. (A broken
  embrace can't be represented at all.)
- You lead first. Your offer is accepted exactly when it's your lead and both steps are legal. Your
  partner's offers are legal too. The step that happens is one of the two, even on a turn with a
  bend, and the lead then changes hands.
- Before the station, a leader forfeits exactly when there aren't two legal steps. At the station,
  whoever has gained ground wins.
- A pivot, giro or ocho nudges just the passenger that `help` describes, in the way that it
  describes. Then a bend sways just those who have room, and gives nobody any ground. Nothing else
  moves the crowd. The number of each kind of passenger never changes, and luggage never moves.
- A line that isn't read as a legal move changes nothing in the game, except for an `undo`, a
  change of skill, or `again` once the dance is over. So `try`, `hint` and `review` leave the
  position, your partner's offer and its plan for `why` as they were.

**Your partner**
- It values a position by the ground gained, and puts any win above that and any loss below it.
- Its search gives the same scores as trying every offer and choice would, as far as it looks.
- It takes the better of your two steps for itself, and offers its own best two. It judges them by
  looking as far ahead as its skill allowed when you offered.
- The sequence that's kept for `why` is the one that it acted on: it begins with its choice, and
  goes on with its offer. A second one begins with the step that it turned down.
- Both sequences last 2, 5 or 10 turns, unless the dance ends first. Each turn in them is legal and
  starts where the last one ended. After the first turn, both of you play your best, as far as the
  sequence looks.
- `partner` changes only the skill. It costs no turn, moves nobody, isn't counted as help, and
  leaves your partner's offer and its plan for `why` as they were. Nothing else changes the skill.
- Changing the skill before your first offer gives the very game that starting with it would.

**The lessons**
- A hint is given exactly when the dance isn't over. It lists just the steps that you may name, its
  outlooks are the best results that you can be sure of, and it advises the steps that rank highest.
- If you follow every hint from some turn on, you never finish worse than the outlook given on that
  turn, whichever legal offers and choices your partner makes.
- `try` reaches just the positions that dancing those steps would. It refuses them exactly when one
  is illegal, unoffered or past the ending. Which step and reason it then names is only tested.
- An undo is accepted exactly when that turn has been danced on this train. It brings back the whole
  game as it was then, and drops the later turns from the record. Only the count of help differs,
  and the skill if you've changed it since.
- Each hint or undo that isn't refused is recorded once, and only `again` clears them.
- A review finds just the offers and choices that changed the outlook, in order. Each is put down to
  whoever made it, and yours come with the steps that a hint would advise.

`hint`, `try` and `review` are proved right for the position, steps or turns that they're given.
That they're given those of your dance is only tested.

**The deal**
- Every train starts level, with at least four legal steps, and six turns of best play leave it
  within a pace of level. That's checked on every deal, and a train that fails is dealt again.
  It doesn't make the whole dance even: your outlook at the start may be a win or a loss.

**The program**
- Nothing that you type can make it panic, and neither can any train or position. It can still run
  out of memory on a huge line of input, and it stops if its output can't be written.

## What's only tested
- Reading what you type, that the options choose the train and the partner, and that the train is
  otherwise picked by chance.
- All that's printed. On every turn of 40 dances, the tests read the position and the bends to come
  back from the screen, so your partner knows nothing that you don't. They also check each step's
  picture and warning, the prompt and the verdict. On every turn of 20 dances with a novice and 20
  with a regular, they compare `why` with the sequence that was kept.
  The telling of a nudge or a bend is tested by examples.
- The lessons' words, including the two counts in the verdict. `try` is compared with what really
  happened between any two turns of 40 dances, and the rest are tested by examples.
- What `partner` prints, and that the next train's opening line names the skill.
- That `review` waits for the ending.
- That a hint on turn 1 and a review each take under two seconds, on seven of the slowest trains.
- That dealing ends with a train, how many passengers, trunks and bends it has, and that the bends
  alternate.
- That looking ahead wins dances.
