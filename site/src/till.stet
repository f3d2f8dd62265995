// One till's day: what should be in its drawer, and what is.
import json { Json }
import unicode
import ./cash { Cash, Denomination }
import ./money { Amount, Rand }
import ./outcome { Outcome, Status }

// The totals that the clerk copies from the till's report and the card machine. Those that
// `adds_cash` put money into the drawer, and the rest never reached it or took money out.
pub table Figure | label: Str      | adds_cash: Bool | hint: Str {
  opening_float  | "Opening float" | true            | "The change that the day began with"
  sales          | "Sales"         | true            | "The Z report's total, cash and card"
  card           | "Card total"    | false           | "Goods paid by card, without cash back"
  cash_back      | "Cash back"     | false           | "Cash handed to shoppers"
  refunds        | "Cash refunds"  | false           | "Only those paid from the drawer"
  rounding       | "Cash rounding" | false           | "Cents given up by rounding to 10c"
}

pub Figure is Json

pub data Figures {
  opening_float: Amount = 0,
  sales: Amount = 0,
  card: Amount = 0,
  cash_back: Amount = 0,
  refunds: Amount = 0,
  rounding: Amount = 0,
}

pub Figures is Json

pub fn Figures.get(self, figure: Figure) -> Amount {
  match figure {
    :opening_float => @opening_float
    :sales => @sales
    :card => @card
    :cash_back => @cash_back
    :refunds => @refunds
    :rounding => @rounding
  }
}

pub fn Figures.set(edit self, figure: Figure, amount: Amount) {
  claim every other: Figure {
    @get(other) == if other == figure { amount } else { old @get(other) }
  }

  match figure {
    :opening_float => @opening_float = amount
    :sales => @sales = amount
    :card => @card = amount
    :cash_back => @cash_back = amount
    :refunds => @refunds = amount
    :rounding => @rounding = amount
  }
}

// Cash that went from the drawer to the safe during the day. `number` is the one on its bag's seal.
pub data Transfer { number: Text = "", amount: Amount = 0 }
pub Transfer is Json { number as "bag" }

// What a bag's number is compared by. A bag with no number or no amount isn't compared.
pub fn Transfer.number_key(self) -> Text? {
  claim (result is none) == (@number.is_empty() or @amount == 0)

  if @number.is_empty() or @amount == 0 { none } else { unicode.name_key(@number) }
}

pub const max_transfers = 99

pub data Till {
  cashier: Text = "",
  figures: Figures = Figures {},
  transfers: List<Transfer> = [],
  counted: Cash = Cash {},
  // What the clerk has to say about a difference that's left.
  remark: Text = "",
} where transfers.size <= max_transfers

pub Till is Json

pub fn Till.transferred(self) -> Rand { @transfers.sum(transfer => transfer.amount) }

// How many times the till lists such a bag below this row.
pub fn Till.times_below(self, row: Size, bag: Transfer) -> Int {
  @transfers[row + 1..].count(it => it == bag)
}

pub fn times_listed(tills: [Till], bag: Transfer) -> Int {
  claim result == tills.sum(till => till.transfers.count_of(bag))

  tills.sum(till => till.transfers.count(it => it == bag))
}

pub fn Till.expected(self) -> Rand {
  spec in_bags = @transfers.sum(bag => bag.amount)

  // Every rand of the float and the sales is either accounted for or expected in the drawer.
  claim @figures.opening_float + @figures.sales
    == result + @figures.card + @figures.cash_back + @figures.refunds + @figures.rounding + in_bags

  // Each figure counts once, with the sign that the form shows beside it.
  claim result + in_bags
    == Figure.all.sum(it => if it.adds_cash { @figures.get(it) } else { -@figures.get(it) })

  taken_in = @figures.opening_float + @figures.sales - @figures.card - @figures.rounding
  taken_in - @figures.cash_back - @figures.refunds - @transferred()
}

// Whether it has an opening float, but no count, no other figure and no bag with an amount.
pub spec fn Till.has_only_a_float(self) -> Bool {
  (every it: Denomination { @counted.count(it) == 0 })
    and (every it: Figure { (@figures.get(it) > 0) == (it == :opening_float) })
    and every bag in @transfers { bag.amount == 0 }
}

// Nobody opened it, so it's taken to hold its float still. The form calls it "Not used".
pub fn Till.is_idle(self) -> Bool {
  claim result == @has_only_a_float()

  @figures.opening_float > 0
    and @figures == Figures { opening_float: @figures.opening_float }
    and @counted == Cash {}
    and @transferred() == 0
}

// The count less the expected cash, even if the drawer was never opened.
pub fn Till.gap(self) -> Rand {
  claim never panics
  claim result.abs() <= 2_000_000_000
  claim @expected() + result == @counted.value()

  @counted.value() - @expected()
}

// The difference is the gap, unless the till is idle.
pub fn Till.outcome(self) -> Outcome {
  claim never panics
  claim result.difference.abs() <= 2_000_000_000
  claim if @has_only_a_float() {
    result.difference == 0
  } else {
    @expected() + result.difference == @counted.value()
  }

  claim result.is_consistent()
  claim (result.status == :idle) == @has_only_a_float()
  claim if result.status == :short { @counted.value() < @expected() }
  claim if result.status == :over { @counted.value() > @expected() }

  if @is_idle() { return Outcome { status: :idle, difference: 0 } }
  gap = @gap()
  Outcome { status: @status_with(gap), difference: gap }
}

fn Till.status_with(self, gap: Rand) -> Status {
  if gap == 0 {
    return if @is_blank() { :blank } else { :balanced }
  }

  if @counted == Cash {} { return :uncounted }
  if @figures.sales == 0 { return :without_sales }
  if gap < 0 { :short } else { :over }
}

fn Till.is_blank(self) -> Bool {
  @counted == Cash {} and @figures == Figures {} and @transferred() == 0
}

// An honest cashier is never blamed, and nothing hides a loss. Whatever is sold, refunded or sent
// to the safe between two counts, the gap moves by just the cash that went missing.
pub proof fn only_a_loss_shows(earlier: Till, later: Till, bags: [Transfer], trade: Trade) {
  spec was = earlier.figures
  spec now = later.figures

  require now.opening_float == was.opening_float
  require now.sales == was.sales + trade.paid_in_cash + trade.rounded_off + trade.paid_by_card
  require now.card == was.card + trade.paid_by_card
  require now.rounding == was.rounding + trade.rounded_off
  require now.cash_back == was.cash_back + trade.handed_over
  require now.refunds == was.refunds + trade.refunded
  require later.transfers == earlier.transfers + bags

  spec taken_out = trade.handed_over + trade.refunded + bags.sum(bag => bag.amount) + trade.lost

  require later.counted.value() == earlier.counted.value() + trade.paid_in_cash - taken_out

  claim later.gap() == earlier.gap() - trade.lost
}

// What really happened at a till, whatever its report says.
pub spec data Trade {
  paid_in_cash: Amount,
  rounded_off: Amount,
  paid_by_card: Amount,
  handed_over: Amount,
  refunded: Amount,
  lost: Amount,
}
