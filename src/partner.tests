import ./deal
import ./sketch { sketched }

test "the partner takes the step that goes its way" {
  position = sketched("..... .YP.. .....", turn: 15)
  expect best_choice(position, Offer { first: :run, second: :back }, 1) == :back
  expect best_choice(position, Offer { first: :back, second: :run }, 1) == :back
}

test "the line that's turned down begins with the other step, whichever was named first" {
  (first, second) = each((Step.run, Step.back), (Step.back, Step.run))
  made = plan(sketched("..... .YP.. .....", turn: 15), Offer { first, second }, :novice)
  expect (made.chose.exchanges[0].taken, made.declined.exchanges[0].taken) == (Step.back, Step.run)
}

test "a leader offers the two steps that gain most" {
  exchange = best_exchange(sketched("..... .YP.. ....."), 1)
  expect (exchange.offer, exchange.taken) == (Offer { first: :walk, second: :run }, Step.walk)
}

test "the partner turns down ground that would leave it without two steps" {
  // The step back ends in a pocket by the top windows.
  position = sketched("#..#. ##YP. .....")
  expect position.after(:back).ending() == :forfeit(:partner)
  expect best_choice(position, Offer { first: :back, second: :walk }, 1) == :walk
}

// What a line's end is worth to the dancer who leads at its start.
fn worth(line: Line) -> Int {
  appraisal = search.appraise(line.end)
  if line.exchanges.size % 2 == 0 { appraisal } else { -appraisal }
}

test "each foreseen line can be danced, and ends at the score that the search gave it" {
  position = sketched(
    each("t.#.n .YP.c m...t", "c.P.. .nY.t #..m.", "..... .YP.. ....."),
    your_foot: each(:left, :right),
    turn: each(1, 13),
    bend: each(none, :top),
  )

  skill = each(Skill.novice, Skill.regular)
  [first, .., second] = position.legal_steps() else panic("each sketch has two steps")
  made = plan(position, Offer { first, second }, skill)
  expect worth(made.chose) <= worth(made.declined)

  for line in [made.chose, made.declined] {
    var now = position
    for exchange in line.exchanges {
      expect exchange.before == now and now.allows(exchange.offer)
      expect exchange.offer.has(exchange.taken)
      now = now.after(exchange.taken)
    }

    expect now == line.end
    expect line.exchanges.size == skill.depth or now.ending() is not none
    expect worth(line) == search.score_step(position, line.exchanges[0].taken, skill.depth)
  }
}

test "a novice foresees 2 turns, a regular 5, and a maestro 10" {
  (skill, turns) = each((Skill.novice, 2), (Skill.regular, 5), (Skill.maestro, 10))
  made = plan(deal.train(1), Offer { first: :side, second: :back }, skill)
  expect made.chose.exchanges.size == turns
}
