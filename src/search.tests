import ./sketch { sketched }

// Tries every offer and both choices, as the rules describe a turn, with no pruning.
fn plain_score(position: Dance, depth: Int) -> Int {
  if depth == 0 or position.ending() is not none { return appraise(position) }
  worths = position.legal_steps().map(step => -plain_score(position.after(step), depth - 1))
  var offers = List<Int>()
  for first in 0..worths.size {
    for second in 0..first { offers.push(min(worths[first], worths[second])) }
  }

  offers.max() else panic("a dance that goes on has an offer")
}

test "pruning never changes a score" {
  position = sketched(
    each("t.#.n .YP.c m...t", "c.P.. .nY.t #..m.", "..... .YP.. .....", "#PY.c t...n ..m.#"),
    your_foot: each(:left, :right),
    turn: each(1, 2, 14),
    bend: each(none, :top),
  )

  depth = each(0..=4)
  expect score(position, depth) == plain_score(position, depth)
}

test "one good step isn't enough, since the follower takes the other" {
  // The run would gain four paces, but the walk is what happens.
  expect score(sketched("..... .YP.. ....."), 1) == -1 + 2
}

test "a win at the station outranks ground, and a forfeit outranks both" {
  far_ahead = appraise(sketched("..... .YP.. .....", left: 14))
  narrow_win = appraise(sketched("..... ..YP. .....", turn: 17))
  forfeited = appraise(sketched(".nn.. .YPc. .....", turn: 15))
  expect 0 < far_ahead < narrow_win < -forfeited
}
