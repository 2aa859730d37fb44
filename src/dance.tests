import ./sketch { sketch_of, sketched }

test "in an empty corridor, every step is legal from the middle row" {
  expect sketched("..... .YP.. .....").legal_steps() == Step.all
}

test "a passenger, a trunk or a wall in either dancer's way rules a step out" {
  expect sketched("..... .YP.c .....").legal_steps() == [:walk, :side, :back, :pivot, :giro, :ocho]
  expect sketched("..#.. .YPc. .....").legal_steps() == [:back, :pivot, :ocho]
  expect sketched(".YP.. ..... .....").legal_steps() == [:walk, :run, :ocho]
  expect sketched(".. YP ..", left: 17).legal_steps() == [:side, :back, :pivot, :giro, :ocho]
}

test "the free foot decides which steps are legal" {
  expect sketched(".nn.. .YPc. .....", your_foot: :left).legal_steps() == [:ocho]
  expect sketched(".nn.. .YPc. .....", your_foot: :right).legal_steps()
    == [:side, :back, :pivot, :giro]
}

test "a step moves the couple, and passes the lead" {
  next = sketched("..... .YP.. .....").after(:walk)
  expect sketch_of(next) == "..... ..YP. ....."
  expect (next.leader(), next.ground(:you), next.ground(:partner)) == (Dancer.partner, 1, -1)
  expect sketch_of(next.after(:run)) == "..... YP... ....."
}

test "on a turn with a bend, the step still happens, and only the step gains ground" {
  step = each(Step.all)
  calm = sketched("..... .YP.. .....").after(step)
  bent = sketched("..... .YP.. .....", bend: each(:top, :bottom)).after(step)
  expect bent.ground(:you) == calm.ground(:you)
  expect bent.couple.your_facing == calm.couple.your_facing
  expect bent.couple.your_foot == calm.couple.your_foot
}

test "a leader with fewer than two steps forfeits, whatever ground they have" {
  expect sketched(".nn.. .YPc. .....", left: 14).ending() == :forfeit(:you)
  expect sketched(".nn.. cYP.. .....", turn: 2).ending() == :forfeit(:partner)
  expect sketched(".nn.. .YP.c .....").ending() is none
}

test "at the station only ground counts, even for a couple that's boxed in" {
  expect sketched("..nn. .cYPc ..nn.", turn: 17).ending() == :station(:you)
  expect sketched("..... .YP.. .....", turn: 17).ending() == :station(:partner)
  expect sketched("..P.. ..Y.. .....", turn: 17).ending() == :station(none)
}

test "a turn's jostling has its nudge and its bend, and says whether the couple swayed" {
  expect sketched("..c.. .YP.. .....").jostling(:walk) == Jostling { nudge: none, bend: none }

  // The pivot leaves your partner by the top windows.
  (windows, sways_couple) = each((Windows.top, false), (Windows.bottom, true))
  jostling = sketched("..c.. .YP.. .....", bend: windows).jostling(:pivot)
  expect jostling.nudge?.passenger == :cook
  expect jostling.bend == Bend { direction: windows.direction, sways_couple }
}
