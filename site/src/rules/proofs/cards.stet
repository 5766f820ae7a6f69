// Comb that has been through as many merges as there are colonies is going round in a circle.
part of cards

spec fn keeps_moving(cards: [Card], colony: ColonyId, merges: Int) -> Bool {
  every done in 0..merges {
    after_merges(cards, colony, done) < cards.size
      and not is_settled(cards, after_merges(cards, colony, done))
  }
}

proof fn never_settles(cards: [Card], colony: ColonyId, merges: Int) {
  require keeps_moving(cards, colony, cards.size)

  spec last = after_merges(cards, colony, merges)
  claim not is_settled(cards, last)

  // If it did, no colony would come twice on the way, and there aren't enough colonies for that.
  if is_settled(cards, last) {
    prove every again in 0..cards.size {
      every first in 0..again {
        after_merges(cards, colony, first) != after_merges(cards, colony, again)
      }
    } by {
      if after_merges(cards, colony, first) == after_merges(cards, colony, again) {
        goes_round(cards, colony, first, again, merges)
      }
    }

    pigeonhole_in_range(
      range_list(0, cards.size + 1),
      done => if done < cards.size { Int(after_merges(cards, colony, done)) } else { Int(last) },
      0,
      cards.size,
    )
  }
}

proof fn goes_round(cards: [Card], colony: ColonyId, first: Int, again: Int, merges: Int) {
  require 0 <= first < again
    and after_merges(cards, colony, first) == after_merges(cards, colony, again)
  claim any done in 0..again {
    after_merges(cards, colony, done) == after_merges(cards, colony, merges)
  }

  if merges > 0 {
    goes_round(cards, colony, first, again, merges - 1)
    prove every done in 0..again {
      if after_merges(cards, colony, done) == after_merges(cards, colony, merges - 1) {
        after_merges(cards, colony, done + 1) == after_merges(cards, colony, merges)
      }
    }
  }
}
