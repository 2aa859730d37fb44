// The rules, as the player reads them.

pub const welcome = """
  TANGO TO THE DINING CAR
  You (Y) want the dining car. Your partner (P) wants the observation deck.
  The leader offers two steps, the follower picks one, and the lead changes hands.
  A leader who can't offer two forfeits. Else whoever's ahead at the station wins.
  Each small picture shows where a step would leave you.
  Type try and some steps to look further, hint for advice, or help for the rest.
  """

pub const rules = """
  THE DANCE
  The leader offers two legal steps, the follower chooses the one that happens,
  and the lead changes hands. A step is legal if it brings you both onto clear
  floor (.). A leader who can't offer two forfeits. Otherwise, after 16 turns,
  whoever has gained ground since the marks in the walls (v ^) wins. Ground is in
  paces: one for each column that each of you has moved.

  THE STEPS
  You face each other, so your free feet are on the same side: the free side.
  Forward is the way that the leader faces. Your weight shifts on each beat, so
  one beat frees the other foot, and two beats leave the same foot free.
    walk   1 beat   both go forward one square
    run    2 beats  both go forward two squares
    side   2 beats  both go one square to the free side
    back   2 beats  both go diagonally back, to the free side
    pivot  2 beats  the follower swings around the leader, to the free side
    giro   1 beat   the leader swings around the follower, to the free side
    ocho   1 beat   the leader swings around the follower, to the other side

  THE CROWD
  A pivot, giro or ocho nudges one passenger next to where the swinging dancer
  lands. It's the first who has room of: the one swung past, the one on the far
  side, and the one at the dancer's back. They move one square, their own way if
  it's clear, or else the next way clockwise that is.
    c  cook     toward the dining car    n  nun    toward the top windows
    t  tourist  toward the deck          m  major  toward the bottom windows
  A bend comes after its turn's step. Everyone who has room sways one square
  toward the windows that were announced, the two of you as one. Luggage (#) never
  moves.

  THE PICTURES
  Each shows a step's result, after any nudge and bend. +2 is two paces your way.
  "frees left" means that your left foot will be the free one.

  YOUR PARTNER
  A novice looks 2 turns ahead, a regular 5 and a maestro 10. You may change the
  skill at any time, and it lasts through undo and again. Your partner thinks when
  you offer, so until your next offer, its own offer and why stay as they were.

  THE LESSONS
  The outlook is your result (win, draw or loss) if you both play perfectly to
  the very end, whatever your partner's skill. An offer that's been made stands.
  A slip is an offer or a choice that changes the outlook.
  When you try steps, the lead alternates, and nudges and bends happen. On your
  partner's lead, begin with a step on offer. Later ones need only be legal.
  The verdict says how many hints and undos helped you on that train.

  WHAT TO TYPE
    walk side  offer two steps; first letters will do, as in w s
    walk       choose one of your partner's two
    why        hear what your partner foresaw, step by step
    try w s p  imagine these steps, one a turn, and see where they'd lead
    hint       see the outlook after each step that you may name, and get advice
    undo       take back the latest turn, even after the ending
    undo 3     return to your decision on turn 3, once it's been danced
    review     once the dance is over, see each slip, with advice for yours
    partner    hear your partner's skill
    partner novice, partner regular or partner maestro
               change that skill; it costs no turn, and doesn't count as help
    look       see the corridor again
    again      board the next train, once this dance is over
    help       read this
    quit       leave
  """
