// What's unexplained in a day. Shortages and surpluses are added up apart, and there's no net
// figure, here or anywhere else.
import ./money { Rand }
import ./outcome { Outcome }
import ./safe { Mismatch }
import ./sheet { Sheet }

pub data Unexplained { short: Rand, over: Rand }

pub const nothing = Unexplained { short: 0, over: 0 }

pub fn Unexplained.is_within(self, limit: Unexplained) -> Bool {
  @short <= limit.short and @over <= limit.over
}

pub spec fn Unexplained.is_total_of(self, drawers: [Outcome], mismatches: [Mismatch]) -> Bool {
  all = drawers.map(it => it.difference) + mismatches.map(it => it.difference())

  // No drawer's difference can be hidden, nor any bag's, whatever the others hold.
  is_nothing_hidden = every it in all { -@short <= it <= @over }

  // So the day balances just when every drawer does, and the safe agrees.
  is_balanced = mismatches.is_empty() and every it in drawers { it.difference == 0 }

  @short == -all.filter(it => it < 0).sum()
    and @over == all.filter(it => it > 0).sum()
    and is_nothing_hidden
    and (self == nothing) == is_balanced
}

pub fn add_up(drawers: [Outcome], mismatches: [Mismatch]) -> Unexplained {
  proved require mismatches.all(it => it.difference() != 0)
  claim result.is_total_of(drawers, mismatches)

  short = drawers.sum(it => it.shortage()) + mismatches.sum(it => max(-it.difference(), 0))
  over = drawers.sum(it => it.surplus()) + mismatches.sum(it => max(it.difference(), 0))

  spec all = drawers.map(it => it.difference) + mismatches.map(it => it.difference())
  prove short == all.sum(it => max(-it, 0)) and over == all.sum(it => max(it, 0))
  proof each_side_adds_up(all)
  Unexplained { short, over }
}

proof fn each_side_adds_up(differences: [Rand]) {
  spec short = differences.sum(it => max(-it, 0))
  spec over = differences.sum(it => max(it, 0))

  claim short == -differences.filter(it => it < 0).sum()
  claim over == differences.filter(it => it > 0).sum()
  claim every it in differences { -short <= it <= over }
}

pub fn in_safe(sheet: Sheet) -> Unexplained {
  claim result.is_total_of([], sheet.mismatches())

  add_up([], sheet.mismatches())
}

pub fn on_form(sheet: Sheet) -> Unexplained {
  claim result.is_total_of(sheet.tills.map(till => till.outcome()), sheet.mismatches())

  add_up(sheet.tills.map(till => till.outcome()), sheet.mismatches())
}
