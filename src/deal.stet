// Sets up a dance. All of the game's chance is here, and all of its results are on show.
import random { Rng }
import ./corridor { Crowd, Direction, Occupant, Square, Windows }
import ./couple { Couple, Foot, Step }
import ./dance { Bends, Dance }
import ./search

const trunks = 4
const passengers_of_each_kind = 4

// A train is only used if this many turns of best play leave it within a pace of level.
const fair_turns = 6

fn one_of<T: Copy>(edit rng: Rng, choices: [T]) -> T {
  require choices.size > 0

  choices[rng.below(choices.size)]
}

// The couple starts across the corridor, so that neither dancer faces their own end.
fn deal_couple(edit rng: Rng) -> Couple {
  Couple {
    your_square: Square { column: dance.start_column, row: 1 },
    your_facing: one_of(edit rng, [Direction.up, Direction.down]),
    your_foot: one_of(edit rng, Foot.all),
  }
}

fn seat(edit rng: Rng, edit crowd: Crowd, couple: Couple, occupant: Occupant, rows: [Int]) {
  require rows.size > 0

  loop {
    square = Square { column: rng.below(corridor.length), row: one_of(edit rng, rows) }
    if crowd.is_clear(square) and couple.dancer_at(square) is none {
      crowd.place(square, occupant)
      return
    }
  }
}

// Luggage keeps to the windows, so that it can never block the corridor for good.
fn deal_crowd(edit rng: Rng, couple: Couple) -> Crowd {
  var crowd = Crowd.new()
  for _ in 0..trunks { seat(edit rng, edit crowd, couple, :luggage, [0, 2]) }
  for passenger in Occupant.all.filter(occupant => occupant.is_passenger()) {
    for _ in 0..passengers_of_each_kind { seat(edit rng, edit crowd, couple, passenger, [0, 1, 2]) }
  }

  crowd
}

// The track winds, so the bends take turns between the two sides.
fn deal_bends(edit rng: Rng) -> Bends {
  var bends: Bends = [none; dance.turns]
  var turn = rng.between(3, 4), windows = one_of(edit rng, Windows.all)
  while turn < dance.turns {
    bends[turn - 1] = windows
    windows = if windows is :top { :bottom } else { :top }
    turn += rng.between(4, 5)
  }

  bends
}

fn is_fair(start: Dance) -> Bool {
  start.legal_steps().size >= 4 and search.score(start, fair_turns).abs() <= 1
}

// The same number always gives the same train.
pub fn train(number: u32) -> Dance {
  claim result.turn == 1 and result.ground(:you) == 0
  claim Step.all.count(step => result.is_legal(step)) >= 4

  // After six turns, you can be sure of being at most a pace behind, but not of being two ahead.
  claim search.can_secure(result, 6, -1) and not search.can_secure(result, 6, 2)

  var rng = random.new(number)
  loop {
    couple = deal_couple(edit rng)
    start = Dance(deal_crowd(edit rng, couple), couple, deal_bends(edit rng))
    if is_fair(start) { return start }
  }
}
