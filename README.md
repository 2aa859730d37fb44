# Tango to the Dining Car

This is a board game for the terminal, for one player who likes to think a few moves ahead. You
(`Y`) and your partner (`P`), the computer, are dancing down a packed train corridor. You want the
dining car, and your partner wants the observation deck.

On each turn the leader offers two steps, the follower chooses one, and the lead changes hands. A
step is legal if it brings you both onto clear floor, and a leader who can't offer two forfeits.
Otherwise, whoever has gained ground at the station, after 16 turns, wins. If nobody has, it's a
draw. So one good step is never enough: arrange your feet and the crowd until both of your offers
go your way.

## How to play
Build the game, and then start it:

    stet build
    tmp/main                                # a train picked at random
    tmp/main --train 10 --partner novice    # the same number gives the same corridor

You lead first. Type two steps to offer them, as in `side back` or `s b`, and one step to choose it.
`why` prints the sequence that your partner foresaw, and `look` shows the corridor again. `again`
boards the next train once the dance is over, and `quit` leaves. `help` explains the seven steps,
how a pivot nudges a passenger, and how a bend sways everyone toward the windows.

In the corridor, `.` is clear floor, `#` is luggage, and the small letters are passengers. Below it
is a small picture of where each step would leave you. `+2` means two paces your way, and
`frees left` names the foot that you'll have free next.

### A short dance
This is train 10 with a novice, from just after the welcome. The lines that you type are marked here
with `>`. You give up five paces to steer the dance into a spot where your partner can't lead.

    Train 10, with a novice for a partner.

    Turn 1 of 16. You're level.
           +============================v============================+
           | .  t  .  c  .  #  .  .  n  .  t  .  c  #  m  .  .  m  # |
    DECK < | .  .  c  .  n  .  c  t  . [Y] .  .  m  .  .  .  .  .  . | > DINING
           | .  .  .  .  #  n  .  .  . [P] .  .  n  t  .  m  .  .  . |
           +============================^============================+
    Bends: turn 3 bottom, turn 8 top, turn 13 bottom.
    You lead. Your left foot is free, toward the dining car.

    side +2         pivot +1        giro +1         ocho -1
    . . n . t . c   . . n t . . c   . . n . t . c   . . n . t . c
    c t . . Y . m   c t . Y P . m   c t . . . . m   c t . . . . m
    . . . . P . n   . . . . . . n   . . . P Y . n   . . Y P . . n
    frees left      frees left      frees right     frees right
                    nudges tourist

    Offer two of: side, pivot, giro, ocho.
    > pivot ocho
    You offer pivot or ocho. Your partner takes the ocho.

    Turn 2 of 16. You're 1 pace behind.
           +============================v============================+
           | .  t  .  c  .  #  .  .  n  .  t  .  c  #  m  .  .  m  # |
    DECK < | .  .  c  .  n  .  c  t  .  .  .  .  m  .  .  .  .  .  . | > DINING
           | .  .  .  .  #  n  .  . [Y][P] .  .  n  t  .  m  .  .  . |
           +============================^============================+
    Bends: turn 3 bottom, turn 8 top, turn 13 bottom.
    Your partner leads. Your right foot is free, toward the bottom windows.

    walk -2         run -4
    # . . n . t .   # . . n . t .
    . c t . . . .   . c t . . . .
    n . Y P . . .   n Y P . . . .
    frees left      frees right

    Choose walk or run. (Or ask why.)
    > why
    Your partner murmurs, "This is what I foresaw on turn 1:
       turn 1: you offer pivot or ocho, I take the ocho     me 1 ahead
       turn 2: I offer walk or run, you take the walk       me 3 ahead
           +============================v============================+
           | .  t  .  c  .  #  .  .  n  .  t  .  c  #  m  .  .  m  # |
    DECK < | .  .  c  .  n  .  c  t  .  .  .  .  m  .  .  .  .  .  . | > DINING
           | .  .  .  .  #  n  . [Y][P] .  .  .  n  t  .  m  .  .  . |
           +============================^============================+
    That ends with me 3 ahead after turn 2.
    Had I taken the pivot, I saw it end with me 1 ahead after turn 2:
      pivot, walk."

    Choose walk or run. (Or ask why.)
    > run
    You take the run.

    Turn 3 of 16. You're 5 paces behind.
           +============================v============================+
           | .  t  .  c  .  #  .  .  n  .  t  .  c  #  m  .  .  m  # |
    DECK < | .  .  c  .  n  .  c  t  .  .  .  .  m  .  .  .  .  .  . | > DINING
           | .  .  .  .  #  n [Y][P] .  .  .  .  n  t  .  m  .  .  . |
           +============================^============================+
    Bends: THIS TURN bottom, turn 8 top, turn 13 bottom.
    You lead. Your right foot is free, toward the bottom windows.

    walk +2         run +4
    . . # . . . .   . . # . . . .
    c n . . t n .   c n . . . n .
    . # n c Y P .   . # n c t Y P
    P FORFEITS      P FORFEITS

    Offer two of: walk, run.
    > walk run
    You offer walk or run. Your partner takes the walk.
    A bend! Everyone who has room sways toward the bottom windows.

           +============================v============================+
           | .  .  .  .  .  #  .  .  .  .  .  .  c  #  .  .  .  .  # |
    DECK < | .  t  .  c  n  .  .  t  n  .  t  .  m  .  m  .  .  m  . | > DINING
           | .  .  c  .  #  n  c [Y][P] .  .  .  n  t  .  m  .  .  . |
           +============================^============================+
    Your partner leads, but no step is legal.
    Your partner forfeits with a bow, and will be paying for dinner. You win!

    Type review, undo, again, why or quit.
    > quit
    Thank you for the dance.

### Changing partners
A `novice` partner looks 2 turns ahead, a `regular` (the default) looks 5, and a `maestro` looks 10.
That counts from the turn in which you offer, so its own offer, a turn later, looks 1, 4 or 9 ahead.

`partner novice`, `partner regular` or `partner maestro` changes the skill, at any point in a dance
or after its ending, and `partner` alone names it. Both words are typed in full. It costs no turn
and doesn't count as help. The skill lasts until you change it again, through `undo` and `again`, so
`--partner` only sets the first one.

Your partner thinks when you offer, so that's when the new skill first shows.

### Lessons
Four commands help you learn. They speak of the *outlook*, which is your result (win, draw or loss)
if both dancers play perfectly to the very end, whatever your partner's skill. An offer that's
already made stands.

- `try giro side giro`, or `try g s g`, imagines those steps, one a turn, with their nudges and
  bends. It then shows the corridor with every legal step's picture, or the ending. Each imagined
  line begins with `~`. On your partner's lead, the first step has to be one that it offered.
- `hint` gives the outlook after each step that you may name, and advises the best two on your lead,
  or else the best one. Steps with the same outlook are ranked by a regular's five-turn search, and
  then by the usual order, which is walk, run, side, back, pivot, giro, ocho.
- `undo` takes back the latest turn, even after the ending, and `undo 3` returns to your decision on
  turn 3. Your partner's offer and `why` go back too. You can't return to the previous train.
- `review`, once the dance is over, lists each offer and choice that changed the outlook, as in
  `turn 2: your choice turned a draw into a loss. Better: giro.`

If you used hints or undos on a train, its verdict adds a line like `Helped by 2 hints and 1 undo.`

## What's proved
The proofs cover the game's rules and decisions. Reading what you type, and drawing and wording the
answers, are proved only not to panic. The program can still run out of memory on a huge line of
input, and it stops if its output can't be written.

**The dance keeps its rules.**
- Steps, nudges and bends move everyone as `help` describes, going by a copy of those rules that was
  made by hand. Nobody vanishes or appears, and luggage never moves.
- A step is legal exactly when both dancers land on clear floor, and they never stand anywhere else.
- Every offer is two legal steps, one of them happens, and the lead changes hands.
- Before the station, a leader forfeits exactly when there aren't two legal steps. At the station,
  whoever has gained ground wins.
- A line that's read as a legal move is always danced. Nothing else changes the game, except for an
  `undo`, a change of skill, or `again` once the dance is over.

**Your partner really searches.**
- It values a position by the ground gained, and puts any win above that and any loss below it. Its
  scores are those that trying every offer and choice would give, as far as it looks.
- It takes the better of your two steps for itself, and offers its own best two, looking as far
  ahead as its skill allowed when you offered.
- The sequence that's kept for `why` is the one that it acted on. After the first turn, that
  sequence and the one that it turned down are both best play, as far as they look.
- `partner` changes only the skill, and nothing else changes that. Before your first offer, it gives
  the very game that starting with that skill would.

**The lessons are right.**
- A hint's outlooks are the best results that you can be sure of, and it advises the steps that rank
  highest. If you follow every hint from some turn on, you never finish worse than the outlook given
  on that turn, whatever your partner does.
- `try` reaches just the positions that dancing those steps would. It refuses them exactly when one
  is illegal, unoffered or past the ending.
- An undo is accepted exactly when that turn has been danced on this train. It brings back the whole
  game as it was then, apart from the count of help and the skill.
- A review finds just the offers and choices that changed the outlook. Each is put down to whoever
  made it, and yours come with the steps that a hint would advise.
- Each hint or undo that isn't refused is recorded once, and only `again` clears them.

**Every deal is checked,** and a train that fails is dealt again. So each starts level, with at
least four legal steps, and six turns of best play leave it within a pace of level. That doesn't
make the whole dance even: your outlook at the start may be a win or a loss.

## What's only tested
- **Input.** Examples cover reading what you type, the options, and picking a train by chance.
- **Output.** Over dozens of whole dances, the tests read the position back from the screen, so your
  partner knows nothing that you don't. They also compare the pictures, prompts, verdicts, `why` and
  `try` with the game behind them. All other words are tested by examples, such as the dance above.
- **The lessons.** It's only tested that `hint`, `try` and `review` are given your own dance to work
  on, that `review` waits for the ending, and that a refused `try` names the right step and reason.
- **Your partner.** Tests show how it settles ties, and that looking ahead wins dances.
- **The deal.** Tests show that dealing ends, with the right numbers of passengers, trunks and
  bends, and that the bends alternate.
- **Speed.** A first hint and a review each take under two seconds on seven of the slowest trains.

## Finding your way in the code
`stet prove --thorough` checks the proofs, and `stet test --thorough --scripts` runs the tests.
SPEC.md is the owner's brief, and NOTES.md has the rules that a change has to keep.

| Job | Modules in src/ |
|-|-|
| The rules | corridor, couple, jostle, dance, exchange, deal |
| Looking ahead | search, rating, partner, outlook, coach, daydream, review |
| The state of play | game, history |
| Reading and carrying out a line | main, command, session |
| Words and pictures | narration, why, lesson, refusal, help, view |

The tests share the helpers in sketch.tests, rehearsal.tests and typing.tests.
