fn at(column: Int, row: Int) -> Square { Square { column, row } }

// You face the dining car from the middle row, so your left is up.
const start = Couple { your_square: at(5, 1), your_facing: :dining, your_foot: :left }

fn landing(couple: Couple, step: Step, leader: Dancer) -> (Square, Square, Foot) {
  next = couple.after(step, leader)
  (next.square(:you), next.square(:partner), next.free_foot(:you))
}

test "each step, as you lead it" {
  expect landing(start, :walk, :you) == (at(6, 1), at(7, 1), Foot.right)
  expect landing(start, :run, :you) == (at(7, 1), at(8, 1), Foot.left)
  expect landing(start, :side, :you) == (at(5, 0), at(6, 0), Foot.left)
  expect landing(start, :back, :you) == (at(4, 0), at(5, 0), Foot.left)
  expect landing(start, :pivot, :you) == (at(5, 1), at(5, 0), Foot.left)
  expect landing(start, :giro, :you) == (at(6, 0), at(6, 1), Foot.right)
  expect landing(start, :ocho, :you) == (at(6, 2), at(6, 1), Foot.right)
}

test "the other foot takes a step to the other side" {
  expect landing(Couple { ..start, your_foot: :right }, :side, :you)
    == (at(5, 2), at(6, 2), Foot.right)
}

test "your partner leads as you would in their place" {
  step = each(Step.all)
  couple = Couple {
    your_square: at(5, 1),
    your_facing: each(Direction.all),
    your_foot: each(Foot.all),
  }

  swapped = Couple {
    your_square: couple.square(:partner),
    your_facing: couple.facing(:partner),
    your_foot: couple.free_foot(:partner),
  }

  (you, partner, foot) = landing(swapped, step, :you)
  expect landing(couple, step, :partner) == (partner, you, foot.other())
}
