// How a drawer came out. A till on the form and a drawer on a slip both answer with one of these.
import ./money { Rand }

// A till that has no count or no sales is probably only half entered.
pub type Status = blank | idle | uncounted | without_sales | balanced | short | over

// `difference` is negative for a shortage, and positive for a surplus.
pub data Outcome { status: Status, difference: Rand }

pub fn Outcome.shortage(self) -> Rand { max(-@difference, 0) }

pub fn Outcome.surplus(self) -> Rand { max(@difference, 0) }

// A drawer that's short or over never has a status that reads as all right.
pub spec fn Outcome.is_consistent(self) -> Bool {
  (@status is :blank | :idle | :balanced) == (@difference == 0)
}
