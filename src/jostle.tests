import ./sketch { sketch_of, sketched }

fn after(sketch: Str, step: Step) -> Text { sketch_of(sketched(sketch).after(step)) }

test "a pivot nudges the passenger whom it swings past, and nobody else" {
  expect after("c.c.. .YP.. .....", :pivot) == "cP.c. .Y... ....."
  expect after(".t... .YP.. .....", :giro) == "t.Y.. ..P.. ....."
  expect after("..... .YP.. .n...", :ocho) == "..... .nP.. ..Y.."
}

test "or else the one on the far side, or else the one at the dancer's back" {
  expect after("m.... .YP.. .....", :pivot) == ".P... mY... ....."
  expect after("n.P.. ..Y.. .....", :giro) == ".YP.. n.... ....."
}

test "a passenger whose way is blocked turns clockwise, and never lands on a dancer" {
  expect after("..t#. .YP.. .....", :pivot) == ".P.#. .Yt.. ....."
  expect after("..n.. .YP.. .....", :pivot) == ".P.n. .Y... ....."
}

test "a passenger with no room stays, and the pivot still happens" {
  expect after("...c# .YP#. .....", :giro) == "..Yc# ..P#. ....."
}

test "a passenger with no room is passed over for the next" {
  expect after("#c#.. n.P.. ..Y..", :giro) == "#c#.. .YP.. n...."
}

test "luggage is never nudged, and other steps nudge nobody" {
  expect after("..#.. .YP.. .....", :pivot) == ".P#.. .Y... ....."
  expect after(".ccc. .YP.c .ccc.", :walk) == ".ccc. ..YPc .ccc."
}
