// The deposit slip: where each counted note and coin goes, and what's still unexplained.
import json { Json }
import ./cash { Cash, Denomination }
import ./correction { Correction }
import ./entry { entries_on }
import ./float
import ./money { Amount, Rand }
import ./outcome { Outcome }
import ./pairing { Found, pair }
import ./safe { Safe }
import ./sheet { Heading, Sheet }
import ./till { Figures, Till }
import ./totals { Unexplained }

// A till, with its count divided between the morning's float and the bank.
pub type Drawer {
  pub readonly till: Till,
  pub readonly retained: Cash,
  pub readonly deposited: Cash,
  // Whether the slip states it as "Not used".
  pub readonly is_idle: Bool = false,
}
  claim not @is_idle or @till.is_idle()
  claim Denomination.all.all(
    it => @deposited.count(it) + @retained.count(it) == @till.counted.count(it)
  )

pub Drawer is Json

pub fn Drawer.new(take till: Till, plan: float.Plan) -> Drawer {
  claim result.till == till
  claim result.is_idle == till.has_only_a_float()
  claim result.outcome() == till.outcome()
  claim result.retained == plan.choose(till.counted)

  // A note, or a coin of R1 or more, is never banked if that leaves the float running low on it.
  claim every it in plan.scarce_in(result.retained) {
    it.value < 1 or result.deposited.count(it) == 0
  }

  retained = plan.choose(till.counted)
  deposited = till.counted.without(retained)
  Drawer { is_idle: till.is_idle(), till, retained, deposited }
}

// What the slip states, which a closed one has to go on stating.
pub fn Drawer.outcome(self) -> Outcome {
  claim never panics
  claim result.difference.abs() <= 2_000_000_000
  claim result.is_consistent()
  claim (result.status == :idle) == @is_idle

  outcome = @till.outcome()
  if outcome.status != :idle or @is_idle { return outcome }

  // A slip that was closed before the form knew of idle tills has each one short by its float.
  Outcome { status: :uncounted, difference: @till.gap() }
}

// What the drawer holds overnight. This asks the till and not `is_idle`, since a float that nobody
// touched is still there, even if an old slip calls it short.
fn Drawer.left_in(self) -> Amount {
  if @till.is_idle() { @till.figures.opening_float } else { @retained.value() }
}

// A slip keeps its floats, so one from a past day always shows what was really left in the drawers.
pub type Slip {
  pub readonly sheet: Sheet,
  pub readonly drawers: List<Drawer>,
  // This is false for a day that was closed before the form had a step for the safe.
  pub readonly reports_on_safe: Bool = false,
}
  claim @drawers.map(drawer => drawer.till) == @sheet.tills

pub Slip is Json

pub fn Slip.new(take sheet: Sheet) -> Slip {
  claim result.sheet == sheet and result.reports_on_safe
  claim every drawer in result.drawers { drawer.retained == sheet.plan.choose(drawer.till.counted) }
  claim every drawer in result.drawers { drawer.is_idle == drawer.till.has_only_a_float() }

  drawers = sheet.tills.map(till => Drawer(till, sheet.plan))
  Slip { sheet, drawers, reports_on_safe: true }
}

// Whether the slip has just this form's entries, which reopening doesn't alter.
pub fn Slip.is_of(self, form: Sheet) -> Bool {
  Sheet { ..@sheet, is_reopened: form.is_reopened } == form
}

pub fn Slip.unexplained(self) -> Unexplained {
  claim result.is_total_of(@drawers.map(drawer => drawer.outcome()), @sheet.mismatches())

  totals.add_up(@drawers.map(drawer => drawer.outcome()), @sheet.mismatches())
}

// The pieces of one denomination, over all the drawers. `amount` is what those deposited are worth.
pub data Line { counted: Int, retained: Int, deposited: Int, amount: Rand }

pub fn Slip.line(self, denomination: Denomination) -> Line {
  claim result.deposited + result.retained == result.counted
  claim result.counted == @sheet.tills.sum(till => till.counted.count(denomination))
  claim result.retained == @drawers.sum(drawer => drawer.retained.count(denomination))
  claim result.deposited >= 0 and result.retained >= 0
  claim result.amount == denomination.value * result.deposited

  deposited = @drawers.sum(drawer => drawer.deposited.count(denomination))
  Line {
    counted: @drawers.sum(drawer => drawer.till.counted.count(denomination)),
    retained: @drawers.sum(drawer => drawer.retained.count(denomination)),
    deposited,
    amount: denomination.value * deposited,
  }
}

pub fn Slip.counted(self) -> Rand {
  claim never panics
  claim result == @sheet.tills.sum(till => till.counted.value())

  @drawers.sum(drawer => drawer.till.counted.value())
}

pub fn Slip.retained(self) -> Rand {
  claim never panics

  @drawers.sum(drawer => drawer.retained.value())
}

pub fn Slip.from_drawers(self) -> Rand {
  claim result + @retained() == @counted()

  // What's true of each drawer is true of them all, by taking away one drawer at a time.
  proof values_add_up(@drawers)
  @drawers.sum(drawer => drawer.deposited.value())
}

// The bags that go to the bank. Until the safe is checked, the tills' word is taken for them.
pub fn Slip.bags(self) -> List<Found> {
  spec listed = if @sheet.safe.is_checked {
    @sheet.safe.bags
  } else {
    entries_on(@sheet.tills).map(it => it.bag)
  }

  // Each is banked once, at its own number and amount, and they add up to the slip's total for
  // them.
  claim result.map(it => it.bag) == listed.filter(bag => bag.amount > 0)
  claim result.sum(it => it.bag.amount) == @from_safe()

  if @sheet.safe.is_checked { return pair(@sheet.tills, @sheet.safe.bags).found }
  entries = entries_on(@sheet.tills).filter(entry => entry.bag.amount > 0)
  prove entries.sum(it => it.bag.amount) == @sheet.tills.sum(till => till.transferred())
  entries.map(entry => Found { bag: entry.bag, entry })
}

// The bags in the safe are sealed, so they go to the bank without being counted again.
pub fn Slip.from_safe(self) -> Rand {
  if @sheet.safe.is_checked { return @sheet.safe.bags.sum(bag => bag.amount) }
  @sheet.tills.sum(till => till.transferred())
}

pub fn Slip.deposit(self) -> Rand {
  // All the cash in the store is either banked or left in a drawer.
  claim result + @retained() == @counted() + @from_safe()
  claim result - @from_drawers()
    == if @sheet.safe.is_checked {
      @sheet.safe.bags.sum(bag => bag.amount)
    } else {
      @sheet.tills.sum(till => till.transfers.sum(bag => bag.amount))
    }

  @from_drawers() + @from_safe()
}

// A teller who adds up the slip's lines gets the totals that are printed beside them.
pub proof fn lines_make_the_totals(slip: Slip) {
  claim Denomination.all.sum(it => slip.line(it).amount) == slip.from_drawers()
  claim Denomination.all.sum(it => it.value * slip.line(it).retained) == slip.retained()
  claim Denomination.all.sum(it => it.value * slip.line(it).counted) == slip.counted()

  values_add_up(slip.drawers)
}

// Moving a bag or swapping a figure between tills doesn't change what goes to the bank.
// `decisions.accept` and `decisions.take_back` both claim what the first two lines require.
pub proof fn an_exchange_keeps_the_deposit(earlier: Sheet, later: Sheet, correction: Correction) {
  require correction.turns(earlier.tills, later.tills)
  require later.plan == earlier.plan and later.safe == earlier.safe
  require correction.is_exchange()
  claim Slip(later).from_safe() == Slip(earlier).from_safe()
  claim Slip(later).deposit() == Slip(earlier).deposit()

  proof an_exchange_keeps_the_bags(earlier.tills, later.tills, correction)

  (was, now) = (Slip(earlier), Slip(later))
  prove every position, till in earlier.tills { later.tills[position].counted == till.counted }
  prove now.drawers.size == was.drawers.size
  prove every position, drawer in was.drawers {
    now.drawers[position].till.counted == drawer.till.counted
  }

  prove every position, drawer in was.drawers { now.drawers[position].retained == drawer.retained }
  prove every position, drawer in was.drawers {
    now.drawers[position].deposited.value() == drawer.deposited.value()
  }

  prove now.drawers.sum(it => it.deposited.value()) == was.drawers.sum(it => it.deposited.value())
  proof values_add_up(now.drawers)
  proof values_add_up(was.drawers)
  prove now.from_drawers() == now.drawers.sum(it => it.deposited.value())
  prove was.from_drawers() == was.drawers.sum(it => it.deposited.value())
  prove now.from_drawers() == was.from_drawers()
}

proof fn an_exchange_keeps_the_bags(earlier: [Till], later: [Till], correction: Correction) {
  require correction.turns(earlier, later) and correction.is_exchange()
  claim later.sum(till => till.transferred()) == earlier.sum(till => till.transferred())

  (first, second) = (correction.fixes[0].till, correction.fixes[1].till)
  prove every position, till in earlier {
    position == first or position == second or identical(later[position], till)
  }
}

// Each till begins the next day with what was left in it.
pub fn Slip.next_day(self) -> Sheet {
  claim result.tills.size == @drawers.size
  claim every position, till in result.tills {
    @sheet.tills[position].has_only_a_float()
      or till.expected() == @drawers[position].retained.value()
  }

  // A till that nobody opened doesn't lose a cent of its float overnight.
  claim every position, till in @sheet.tills {
    if till.has_only_a_float() { result.tills[position].figures == till.figures }
  }

  // Nothing that was counted, banked or decided today is carried over.
  claim result.accepted.is_empty() and result.ruled_out.is_empty()
  claim every till in result.tills { till.counted == Cash {} and till.transfers.is_empty() }
  claim result.safe.bags.is_empty() and not result.safe.is_checked
  claim not result.is_reopened

  Sheet {
    date: @sheet.date.plus_days(1) else @sheet.date,
    heading: Heading { store: @sheet.heading.store, account: @sheet.heading.account },
    tills: @drawers.map(drawer => Till { figures: Figures { opening_float: drawer.left_in() } }),
    safe: Safe {},
    plan: @sheet.plan,
    is_example: @sheet.is_example,
  }
}

proof fn values_add_up(drawers: [Drawer]) {
  claim drawers.sum(it => it.deposited.value().units) + drawers.sum(it => it.retained.value().units)
    == drawers.sum(it => it.till.counted.value().units)

  if drawers.size > 0 { values_add_up(drawers[..drawers.size - 1]) }
}
