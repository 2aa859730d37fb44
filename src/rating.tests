test "worth comes first, then the tiebreak, and then the usual order" {
  picked = two_best([
    Rating { step: :ocho, worth: 2, tiebreak: -9 },
    Rating { step: :giro, worth: 1, tiebreak: 3 },
    Rating { step: :side, worth: 1, tiebreak: 3 },
    Rating { step: :walk, worth: 1, tiebreak: 2 },
  ])

  expect (picked.best.step, picked.lesser.step) == (Step.ocho, Step.side)
  expect picked.offer() == Offer { first: :side, second: :ocho }
}
