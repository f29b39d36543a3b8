// `calls.deciding_on`, for a bull or a swap. share/breeds.stet says why these use a breed's key.
import calls { Seen }
import ../../share/breeds
import ../../src/cards { BullCard }
import ../../src/swaps { Swap }

pub helper deciding_on_bull(bull: BullCard) {
  live decision = calls.deciding_on(with_breed_key(bull))
  pub live seen: Seen<BullCard> = @decision.seen
}

pub helper deciding_on_swap(swap: Swap) {
  live decision = calls.deciding_on(with_breed_keys(swap))
  pub live seen: Seen<Swap> = @decision.seen
}

fn with_breed_key(bull: BullCard) -> BullCard { BullCard { ..bull, breed: breeds.key(bull.breed) } }

fn with_breed_keys(swap: Swap) -> Swap {
  Swap { ..swap, mine: with_breed_key(swap.mine), theirs: with_breed_key(swap.theirs) }
}
