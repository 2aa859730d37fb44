import ./dance { Turn }
import ./sketch { sketched }

test "the overview has the turn, the standing, the corridor and the bends" {
  expect overview(sketched("t.#.. .YP.c m...n", turn: 3, bend: :top)).join("\n") == """
    Turn 3 of 16. You're 1 pace behind.
           +============================v============================+
           | .  .  .  .  .  .  .  t  .  #  .  .  .  .  .  .  .  .  . |
    DECK < | .  .  .  .  .  .  .  . [Y][P] .  c  .  .  .  .  .  .  . | > DINING
           | .  .  .  .  .  .  .  m  .  .  .  n  .  .  .  .  .  .  . |
           +============================^============================+
    Bends: THIS TURN top.
    """
}

test "a card shows the gain, the result, the next foot and the nudge" {
  expect cards(sketched("..c.. .YP.. ....."), [:walk, :pivot]).join("\n") == """

    walk +2         pivot -1
    . . . . c . .   . . . P . c .
    . . . . Y P .   . . . Y . . .
    . . . . . . .   . . . . . . .
    frees right     frees left
                    nudges cook
    """
}

test "a card warns of a forfeit, and stops at the corridor's end" {
  expect cards(sketched("#..#. ##YP. .....", left: 0), [:back]).join("\n") == """

    back -2
      # Y P # . .
      # # . . . .
      . . . . . .
    P FORFEITS
    """
}

test "a card names whoever would forfeit, unless the station comes first" {
  (sketch, turn, warning) = each(
    ("#..#. ##YP. .....", 1, "P FORFEITS"),
    ("..... ##PY. #..#.", 2, "YOU FORFEIT"),
    ("..... ##PY. #..#.", 16, "station next"),
  )

  expect cards(sketched(sketch, turn: Turn(turn)), [:back]).last() == warning
}

test "every bend to come is announced, and none that's past" {
  start = sketched("..... .YP.. .....")
  var bends = copy start.bends
  bends[0] = :top
  bends[7] = :bottom
  bends[15] = :top
  (turn, announcement) = each(
    (1, "Bends: THIS TURN top, turn 8 bottom, turn 16 top."),
    (2, "Bends: turn 8 bottom, turn 16 top."),
    (8, "Bends: THIS TURN bottom, turn 16 top."),
    (9, "Bends: turn 16 top."),
    (16, "Bends: THIS TURN top."),
  )

  expect overview(Dance(start.crowd, start.couple, bends, turn)).last() == announcement
  expect overview(start).last() == "No more bends."
}
