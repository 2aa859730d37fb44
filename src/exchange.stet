// Whole turns, whoever leads them, and whether they were danced or only foreseen.
import ./couple { Offer, Step }
import ./dance { Dance }

// One whole turn.
pub type Exchange {
  pub readonly before: Dance,
  pub readonly offer: Offer,
  pub readonly taken: Step,
}
  claim @before.allows(@offer)
  claim @taken == @offer.first or @taken == @offer.second

pub fn Exchange.new(before: Dance, offer: Offer, taken: Step) -> Exchange {
  proved require before.allows(offer), offer.has(taken)

  Exchange { before, offer, taken }
}

pub fn Exchange.after(self) -> Dance { @before.after(@taken) }

// A sequence of turns, each of which starts where the one before it ends.
pub data Line { exchanges: List<Exchange>, end: Dance }

pub spec fn Line.is_unbroken(self) -> Bool {
  @exchanges.size >= 1
    and (every i in 1..@exchanges.size { @exchanges[i].before == @exchanges[i - 1].after() })
    and @end == @exchanges[@exchanges.size - 1].after()
}
