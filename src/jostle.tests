import ./sketch { sketch_of, sketched }
import ./dance

fn after(sketch: Str, step: Step) -> Text { sketch_of(sketched(sketch).after(step)) }

test "a pivot nudges the passenger whom it swings past, and nobody else" {
  expect after("c.c.. .YP.. .....", :pivot) == "cP.c. .Y... ....."
  expect after(".t... .YP.. .....", :giro) == "t.Y.. ..P.. ....."
  expect after("..... .YP.. .n...", :ocho) == "..... .nP.. ..Y.."
}

test "when your partner leads, it's your partner who swings in a giro, and you in a pivot" {
  expect sketch_of(sketched("..t.. .YP.. .....", turn: 2).after(:giro)) == ".P.t. .Y... ....."
  expect sketch_of(sketched(".t... .YP.. .....", turn: 2).after(:pivot)) == "t.Y.. ..P.. ....."
}

test "or else the one on the far side, or else the one at the dancer's back" {
  expect after("m.... .YP.. .....", :pivot) == ".P... mY... ....."
  expect after("n.P.. ..Y.. .....", :giro) == ".YP.. n.... ....."
}

test "a passenger whose way is blocked turns clockwise, and never lands on a dancer" {
  expect after("..t#. .YP.. .....", :pivot) == ".P.#. .Yt.. ....."
  expect after("..n.. .YP.. .....", :pivot) == ".P.n. .Y... ....."
}

test "a passenger with no room stays, and the pivot still happens" {
  expect after("...c# .YP#. .....", :giro) == "..Yc# ..P#. ....."
}

test "a passenger with no room is passed over for the next" {
  expect after("#c#.. n.P.. ..Y..", :giro) == "#c#.. .YP.. n...."
}

test "luggage is never nudged, and other steps nudge nobody" {
  expect after("..#.. .YP.. .....", :pivot) == ".P#.. .Y... ....."
  expect after(".ccc. .YP.c .ccc.", :walk) == ".ccc. ..YPc .ccc."
}

fn swayed(sketch: Str, windows: Windows) -> Text {
  before = sketched(sketch)
  var crowd = copy before.crowd, couple = copy before.couple
  sway(edit crowd, edit couple, windows)
  sketch_of(dance.Dance(crowd, couple, before.bends))
}

test "a bend moves everyone by one square, and leaves the luggage" {
  expect swayed("c..#. .YP.t n...#", :bottom) == "...#. c...t nYP.#"
  expect swayed("c..#. .YP.t n...#", :top) == "cYP#t n.... ....#"
  expect swayed(".YP.c ..... .....", :bottom) == "..... .YP.c ....."
}

test "a queue sways together, with the couple in it" {
  expect swayed("cYP.t mnn.. .....", :bottom) == "..... cYP.t mnn.."
  expect swayed(".cc.. .YP.. .....", :bottom) == "..... .cc.. .YP.."
  expect swayed("..... ..Y.. ..P..", :top) == "..Y.. ..P.. ....."
}

test "a couple stays if either dancer is blocked, and holds up whoever is behind" {
  expect swayed(".cc.. .YP.. ..#..", :bottom) == ".cc.. .YP.. ..#.."
  expect swayed("..c.. ..Y.. ..P..", :bottom) == "..c.. ..Y.. ..P.."
}

test "a bend comes after its turn's step and nudge, and only then" {
  bending = sketched("..c.. .YP.. .....", bend: :bottom).after(:pivot)
  expect sketch_of(bending) == "..... .P.c. .Y..."
  expect sketch_of(bending.after(:pivot)) == "..... YP.c. ....."
}

test "nudges and bends work the same at both ends of the corridor" {
  left = each(0, 14)
  nudged = sketched(".t... .YP.. .....", left: left).after(:giro)
  expect nudged.crowd.at(Square { column: left, row: 0 }) == :tourist
  bent = sketched("..... cYP.m .....", left: left, bend: :bottom).after(:side)
  expect bent.crowd.at(Square { column: left, row: 2 }) == :cook
  expect bent.crowd.at(Square { column: left + 4, row: 2 }) == :major
}
