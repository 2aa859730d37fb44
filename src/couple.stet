// The embrace, and where each step takes it.
import ./corridor { Crowd, Direction, Square }

pub type Dancer = you | partner

pub fn Dancer.other(self) -> Dancer {
  if self is :you { :partner } else { :you }
}

pub type Foot = left | right

pub fn Foot.other(self) -> Foot {
  if self is :left { :right } else { :left }
}

// How a step turns the leader, with respect to the side that the free foot is on.
pub type Turning = straight | toward | away

// The leader goes `forward` squares toward the follower, and `sideways` squares toward the free
// foot's side. The weight shifts once on each beat, so two beats leave the same foot free.
pub table Step | forward: Int | sideways: Int | turning: Turning | beats: Int {
  walk         | 1            | 0             | :straight        | 1
  run          | 2            | 0             | :straight        | 2
  side         | 0            | 1             | :straight        | 2
  back         | -1           | 1             | :straight        | 2
  pivot        | 0            | 0             | :toward          | 2
  giro         | 1            | 1             | :away            | 1
  ocho         | 1            | -1            | :toward          | 1
}

// In a pivot of any kind, one dancer swings around the other. This is the one who swings.
pub table Step.swinger(self, leader: Dancer) -> Dancer? {
  :walk or :run or :side or :back | _ => none
  :pivot                          | _ => leader.other()
  :giro or :ocho                  | _ => leader
}

// What a leader puts to the follower.
pub data Offer { first: Step, second: Step } where first != second

pub Offer is Shown {
  fn text(self) -> Text { "{@first} or {@second}" }
}

pub fn Offer.has(self, step: Step) -> Bool { step == @first or step == @second }

pub fn Offer.other_than(self, step: Step) -> Step {
  claim result != step and (result == @first or result == @second)

  if step == @first { @second } else { @first }
}

pub fn Offer.in_usual_order(self) -> Offer {
  claim result.has(@first) and result.has(@second) and Int(result.first) < Int(result.second)

  if Int(@first) < Int(@second) { self } else { Offer { first: @second, second: @first } }
}

// The partner's square and foot follow from yours, so a broken embrace can't be written down.
// An illegal run can leave you two squares outside the corridor, and no step goes further.
pub data Couple { your_square: Square, your_facing: Direction, your_foot: Foot }
  where -2 <= your_square.column < corridor.length + 2
    and -2 <= your_square.row < corridor.width + 2

pub fn Couple.square(self, dancer: Dancer) -> Square {
  if dancer is :you { @your_square } else { @your_square.toward(@your_facing) }
}

pub fn Couple.facing(self, dancer: Dancer) -> Direction {
  if dancer is :you { @your_facing } else { @your_facing.opposite() }
}

pub fn Couple.free_foot(self, dancer: Dancer) -> Foot {
  if dancer is :you { @your_foot } else { @your_foot.other() }
}

// The dancers mirror each other, so both free feet are on this side.
pub fn Couple.free_side(self) -> Direction {
  right = @your_facing.clockwise()
  if @your_foot is :right { right } else { right.opposite() }
}

pub fn Couple.dancer_at(self, square: Square) -> Dancer? {
  if square == @square(:you) { :you } else if square == @square(:partner) { :partner } else { none }
}

pub fn Couple.slid(self, direction: Direction) -> Couple {
  require @your_square.is_inside()
  claim every dancer: Dancer { result.square(dancer) == @square(dancer).toward(direction) }
  claim result.your_foot == @your_foot

  Couple { ..self, your_square: @your_square.toward(direction) }
}

pub fn Couple.fits(self, crowd: Crowd) -> Bool {
  crowd.is_clear(@square(:you)) and crowd.is_clear(@square(:partner))
}

// How far it is from one square to another, as (forward, toward the free side), for a leader who
// stands at `lead`, faces `follow` and has `foot` free.
spec fn shift(from: Square, to: Square, lead: Square, follow: Square, foot: Foot) -> (Int, Int) {
  (columns, rows) = (to.column - from.column, to.row - from.row)
  (ahead_columns, ahead_rows) = (follow.column - lead.column, follow.row - lead.row)
  leftward = columns * ahead_rows - rows * ahead_columns
  (columns * ahead_columns + rows * ahead_rows, if foot is :left { leftward } else { -leftward })
}

// The shifts of the leader and the follower, as help describes each step.
table described_shifts(step: Step) -> ((Int, Int), (Int, Int)) {
  :walk  => ((1, 0), (1, 0))
  :run   => ((2, 0), (2, 0))
  :side  => ((0, 1), (0, 1))
  :back  => ((-1, 1), (-1, 1))
  :pivot => ((0, 0), (-1, 1))
  :giro  => ((1, 1), (0, 0))
  :ocho  => ((1, -1), (0, 0))
}

pub fn Couple.after(self, step: Step, leader: Dancer) -> Couple {
  require @your_square.is_inside()
  spec lead = @square(leader)
  spec follow = @square(leader.other())
  spec foot = @free_foot(leader)
  claim shift(lead, result.square(leader), lead, follow, foot) == described_shifts(step).0
  claim shift(follow, result.square(leader.other()), lead, follow, foot) == described_shifts(step).1
  claim (result.your_foot != @your_foot) == (step is :walk | :giro | :ocho)

  ahead = @facing(leader)
  side = @free_side()
  square = @square(leader).toward(ahead, step.forward).toward(side, step.sideways)
  facing = match step.turning {
    :straight => ahead
    :toward => side
    :away => side.opposite()
  }

  your_foot = if step.beats == 1 { @your_foot.other() } else { @your_foot }
  match leader {
    :you => Couple { your_square: square, your_facing: facing, your_foot }
    :partner => Couple {
      your_square: square.toward(facing),
      your_facing: facing.opposite(),
      your_foot,
    }
  }
}
