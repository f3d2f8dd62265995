// Works out which amounts a drawer can make exactly. Taking the largest pieces first isn't enough,
// since that misses the three R20 notes that make R60 when there's also an R50.
//
// Amounts here are in units of the smallest coin.

// All that a drawer has of one denomination.
pub data Pile { value: Int, count: Int } where 1 <= value <= 2_000 and 0 <= count <= 9_999

// Whether some pieces from the first `used` piles add up to the amount.
pub spec fn can_make(piles: [Pile], used: Int, amount: Int) -> Bool {
  require 0 <= used <= piles.size
  decreases used

  if amount < 0 { return false }
  if used == 0 { return amount == 0 }
  pile = piles[used - 1]
  any taken in 0..=pile.count { can_make(piles, used - 1, amount - taken * pile.value) }
}

// Whatever is taken from the piles adds up to an amount that they can make.
pub proof fn can_make_any_part(piles: [Pile], taken: [Pile]) {
  require taken.size <= piles.size
  require every i, part in taken {
    part.value == piles[i].value and part.count <= piles[i].count
  }

  claim can_make(piles, taken.size, taken.sum(pile => pile.value * pile.count))

  if taken.size > 0 {
    last = taken.size - 1
    can_make_any_part(piles, taken[..last])
    total = taken.sum(pile => pile.value * pile.count)
    prove can_make(piles, last, total - taken[last].count * piles[last].value)
  }
}

// In the result, `[used][amount]` says whether the first `used` piles can make that amount.
pub fn tabulate(piles: [Pile], limit: Size) -> List<List<Bool>> {
  claim result.size == piles.size + 1
  claim every used, row in result {
    row.size == limit + 1
      and every amount, is_made in row { is_made == can_make(piles, used, amount) }
  }

  var rows: List<List<Bool>> = [List.filled_by(limit + 1, amount => amount == 0)]
  for pile in piles { rows.push(with_pile(rows[rows.size - 1], pile)) }

  rows
}

// Given which amounts can be made, returns which can once there's another pile.
fn with_pile(before: [Bool], pile: Pile) -> List<Bool> {
  claim result.size == before.size
  claim every amount, is_made in result {
    is_made == any taken in 0..=pile.count { works(before, pile, amount, taken) }
  }

  // For each amount, the fewest pieces of this pile that it takes.
  var fewest = List<Int?>()
  for amount, was_made in before {
    invariant fewest.size == amount
    invariant every done, taken in fewest { is_fewest(before, pile, done, taken) }

    // Any way to make this amount from the pile is a way to make a smaller one, plus one piece.
    prove every taken in 1..=pile.count {
      works(before, pile, amount, taken) == works(before, pile, amount - pile.value, taken - 1)
    }

    if was_made {
      fewest.push(0)
    } else if amount >= pile.value
        and fewest[amount - pile.value] is some(taken)
        and taken < pile.count {
      fewest.push(taken + 1)
    } else {
      fewest.push(none)
    }
  }

  fewest.map(taken => taken is not none)
}

spec fn works(before: [Bool], pile: Pile, amount: Int, taken: Int) -> Bool {
  rest = amount - taken * pile.value
  0 <= rest < before.size and before[rest]
}

spec fn is_fewest(before: [Bool], pile: Pile, amount: Int, fewest: Int?) -> Bool {
  match fewest {
    some(taken) => 0 <= taken <= pile.count
      and works(before, pile, amount, taken)
      and every fewer in 0..taken { not works(before, pile, amount, fewer) }
    none => every taken in 0..=pile.count { not works(before, pile, amount, taken) }
  }
}
