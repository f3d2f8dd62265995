import ./correction { Edit, Fix }
import ./helpers { sheet_of }
import ./money { Amount }

const plain = Transfer { amount: 500 }

// Sets each till's sales so that the correction would balance it, and accepts that.
fn accept(edit sheet: Sheet, correction: Correction) {
  for fix in correction.fixes {
    edit till = sheet.tills[fix.till]
    till.figures.sales = Amount(till.transferred() + fix.change.effect())
  }

  expect sheet.accept(correction)
}

fn addition(till: Size) -> Correction {
  Correction { cause: :unlisted_transfer, fixes: [Fix { till, change: :transfer(none, plain) }] }
}

fn move_of(bag: Transfer, from: Size, to: Size) -> Correction {
  taken = Fix { till: from, change: :transfer(bag, none) }
  Correction { cause: :wrong_till, fixes: [taken, Fix { till: to, change: :transfer(none, bag) }] }
}

// Each till begins with this many unnumbered bags, which all look alike.
fn sheet_with(bags: [Size]) -> Sheet {
  sheet_of(bags.map(count => Till { transfers: List.filled(count, plain) }))
}

fn numbers(sheet: Sheet) -> List<List<Text>> {
  sheet.tills.map(till => till.transfers.map(it => it.bag).sorted())
}

type Place = Size where it < 3
type Row = Size where it < 4
type Step = add(Place) | move(Place, Place) | number(Place, Row) | retype(Place, Row)

// The model knows which bag is which, and which till listed it before any correction.
data Known { number: Text = "", home: Size? }

test "however look-alike bags are added, moved and numbered, each goes back with its own number" (
  own: [Place; 3],
  steps: List<Step>,
) {
  var sheet = sheet_with(own.map(it => Size(it)))
  var model = List.filled_by(3, till => List.filled(own[till], Known { home: till }))
  for serial, step in steps[..min(steps.size, 30)] {
    match step {
      :add(till) => {
        accept(edit sheet, addition(till))
        model[till].push(Known { home: none })
      }
      :move(from, to) => {
        row = model[from].find_where(it => it.number.is_empty()) else continue
        if from == to { continue }
        accept(edit sheet, move_of(plain, from, to))
        bag = model[from].remove(row)
        model[to].push(bag)
      }
      :number(till, row) | :retype(till, row) => {
        if row >= model[till].size { continue }
        if step is :retype(_, _) { set_number(edit sheet, till, row, "mistyped") }
        set_number(edit sheet, till, row, "{serial}")
        model[till][row].number = "{serial}"
      }
    }
  }

  while sheet.accepted.last() is some(entry) { expect sheet.take_back(copy entry) }

  bags = model.flat_map(it => it)
  expect numbers(sheet)
    == List.filled_by(3, till => bags.filter(it => it.home == till).map(it => it.number).sorted())
}
