import ./rehearsal { rehearse }

// A step's score for the player, by the partner's own search.
fn your_score(position: Dance, step: Step, depth: Size) -> Int {
  search.score_step(position, step, depth) * (if position.turn % 2 == 1 { 1 } else { -1 })
}

test "a hint agrees with sorting the steps by a plain search" {
  for game in rehearse(u32(each(0..40)), :novice).games {
    position = game.position
    if position.turn < 9 or position.ending() is not none { continue }
    steps = Step.all.filter(step => game.partners_offer()?.has(step) else position.is_legal(step))
    ranked = steps.sorted_by(
      step => (-your_score(position, step, 16).sign(), -your_score(position, step, 5))
    )

    best = ranked[..if position.turn % 2 == 1 { 2 } else { 1 }]
    hint = game.hint()
    expect hint.prospects.map(entry => (entry.step, entry.outlook.worth))
      == steps.map(step => (step, your_score(position, step, 16).sign()))
    expect hint.outlook.worth == your_score(position, best[best.size - 1], 16).sign()
    expect "{hint.advice}" == steps.filter(step => best.has(step)).map(step => step.name).join(" ")
  }
}

// The worst result of following every hint, over all that a partner could offer and choose.
fn worst_result(edit solver: Solver, position: Dance) -> Int {
  if position.ending() is some(ending) { return outlook.of_ending(ending).worth }
  var hints = List<Hint>()
  if position.leader() is :you {
    hints.push(hint_for_offer(edit solver, position))
  } else {
    steps = position.legal_steps()
    for index, first in steps {
      for second in steps[..index] {
        hints.push(hint_for_choice(edit solver, position, Offer { first, second }))
      }
    }
  }

  var worst = 1
  for hint in hints {
    reached = match hint.advice {
      :choice(step) => worst_result(edit solver, position.after(step))
      :offer(offer) => min(
        worst_result(edit solver, position.after(offer.first)),
        worst_result(edit solver, position.after(offer.second)),
      )
    }

    expect reached == hint.outlook.worth
    worst = min(worst, reached)
  }

  worst
}

test "the outlook is the worst that following every hint can bring, against any partner" {
  game = rehearse(u32(each(0..40)), :novice).games.get(10) else return
  var solver = Solver()
  expect worst_result(edit solver, game.position) == solver.outlook(game.position).worth
}
