import random
import ./cash { Count, Denomination }
import ./cause { Cause }
import ./helpers { bag, cash_of, checked_day, differences, random_bags, sheet_of, till_with }
import ./money { Amount }
import ./slip { Slip }
import ./till { Figure, Figures, Transfer }
import ./till_edit { Edit }

// Two tills that balance. Each test makes a mistake in them, and expects to have it found.
fn true_day() -> Sheet {
  sheet_of([
    Till {
      figures: Figures {
        opening_float: 1_000,
        sales: 12_480.45,
        card: 5_310,
        cash_back: 650,
        refunds: 84.90,
        rounding: 3.55,
      },
      transfers: [
        Transfer { number: "41", amount: 2_000 },
        Transfer { number: "42", amount: 3_100 },
      ],
      counted: cash_of([(:r200, 7), (:r100, 4), (:r50, 9), (:r20, 3), (:r5, 4), (:r2, 1)]),
    },
    Till {
      figures: Figures { opening_float: 1_000, sales: 7_725, card: 3_965, cash_back: 200 },
      transfers: [Transfer { number: "43", amount: 1_500 }],
      counted: cash_of([(:r200, 11), (:r100, 8), (:r20, 3)]),
    },
  ])
}

fn causes(sheet: Sheet) -> List<Cause> { suggestions(sheet).map(it => it.cause) }

fn expect_found(cause: Cause, make_mistake: fn(edit List<Till>)) {
  var sheet = true_day()
  make_mistake(edit sheet.tills)
  expect causes(sheet).first() == cause
  expect decisions.accept(edit sheet, suggestions(sheet)[0])
  expect sheet.tills == true_day().tills
}

test "a day that balances has nothing to explain" {
  expect true_day().tills.all(till => till.outcome().status == :balanced)
  expect causes(true_day()).is_empty()
}

test "mistakes with transfers are found" {
  expect_found(:wrong_till, tills => tills[1].transfers.push(tills[0].transfers.remove(1)))
  expect_found(:wrong_till, tills => tills[0].transfers.push(tills[1].transfers.remove(0)))
  expect_found(:entered_twice, tills => tills[1].transfers.push(Transfer {
    number: "43",
    amount: 1_500,
  }))

  expect_found(:entered_twice, tills => tills[0].transfers.extend(true_day().tills[1].transfers))
  expect_found(:entered_twice, tills => tills[1].transfers.push(Transfer { amount: 1_500 }))
  expect_found(:entered_twice, tills => tills[1].transfers.insert(0, Transfer { amount: 1_500 }))
  expect_found(:swapped_digits, tills => tills[0].transfers[1].amount = 1_300)
}

test "mistakes with totals are found" {
  expect_found(:swapped_totals, tills => {
    tills[0].figures.card = 3_965
    tills[1].figures.card = 5_310
  })

  expect_found(:cash_back_twice, tills => tills[0].figures.card = 5_960)
  expect_found(:forgotten_float, tills => tills[0].figures.opening_float = 0)
  expect_found(:card_refunds, tills => tills[1].figures.refunds = 129.99)
  expect_found(:forgotten_rounding, tills => tills[0].figures.rounding = 0)
  expect_found(:swapped_digits, tills => tills[0].figures.sales = 12_840.45)
  expect_found(:swapped_digits, tills => tills[0].figures.sales = 12_480.54)
  expect_found(:slipped_point, tills => tills[0].figures.refunds = 8_490)
  expect_found(:slipped_point, tills => tills[0].figures.refunds = 8.49)
}

test "mistakes in counting are found" {
  expect_found(:swapped_counts, tills => tills[1].counted =
    cash_of([(:r200, 8), (:r100, 11), (:r20, 3)]))
  expect_found(:stray_piece, tills => tills[1].counted =
    cash_of([(:r200, 11), (:r100, 8), (:r50, 1), (:r20, 2)]))
  expect_found(:miscounted, tills => tills[1].counted.set(:r20, 2))
}

test "a round shortage may be a transfer that nobody wrote down, but an odd one isn't" {
  var sheet = true_day()
  sheet.tills[1].transfers.clear()
  expect causes(sheet) == [:unlisted_transfer]
  sheet.tills[1].figures.sales += 7
  expect causes(sheet).is_empty()
}

test "a small shortage isn't put down to rounding if the sales had no odd cents" {
  var sheet = true_day()
  sheet.tills[1].figures.sales += 13.70
  expect causes(sheet).is_empty()
}

test "two bags with their own numbers aren't taken for one" {
  var sheet = true_day()
  sheet.tills[1].transfers.push(Transfer { number: "44", amount: 1_500 })
  expect causes(sheet).is_empty()
}

test "two tills' unnumbered bags of one amount aren't taken for one" {
  var sheet = true_day()
  sheet.tills[1].transfers[0].number = ""
  sheet.tills[0].transfers.push(Transfer { amount: 1_500 })
  expect causes(sheet).is_empty()
}

// The second drawer has really lost as much as is in the bag, which either till may have sent.
test "a bag that's listed twice isn't moved to cover another drawer's loss" {
  var sheet = true_day()
  twice = copy sheet.tills[each(0, 1)].transfers[0]
  sheet.tills[0].transfers.push(twice)
  sheet.tills[1].figures.sales += twice.amount
  expect causes(sheet) == [:entered_twice, :unlisted_transfer]
  expect decisions.accept(edit sheet, suggestions(sheet)[0])
  expect differences(sheet) == [0, -twice.amount]
}

test "a misfiled transfer is still found when both drawers are a few rand out" {
  var sheet = true_day()
  sheet.tills[0].transfers.push(sheet.tills[1].transfers.remove(0))
  sheet.tills[0].figures.sales += 7
  sheet.tills[1].figures.sales += 13
  expect decisions.accept(edit sheet, suggestions(sheet)[0])
  expect differences(sheet) == [-7, -13]
}

test "two misfiled bags are found one after the other" {
  var sheet = true_day()
  sheet.tills[1].transfers.extend(true_day().tills[0].transfers)
  sheet.tills[0].transfers.clear()
  expect causes(sheet) == [:wrong_till, :wrong_till, :unlisted_transfer]
  for _ in 0..2 { expect decisions.accept(edit sheet, suggestions(sheet)[0]) }

  expect differences(sheet) == [0, 0]
}

test "a till whose bags are all misfiled has them found" {
  var sheet = true_day()
  sheet.tills[1].transfers = List.filled(3, Transfer { amount: 500 })
  sheet.tills[1].figures.sales -= 1_500
  sheet.tills[0].figures.sales += 1_500
  expect causes(sheet).has(:wrong_till)
}

test "two misfiled bags that look alike are found among a till's own" {
  var sheet = true_day()
  sheet.tills[1].transfers.extend([Transfer { amount: 500 }, Transfer { amount: 500 }])
  sheet.tills[0].figures.sales += 1_000
  for _ in 0..2 {
    expect causes(sheet).first() == Cause.wrong_till
    expect decisions.accept(edit sheet, suggestions(sheet)[0])
  }

  expect totals.on_form(sheet) == totals.nothing
}

test "a surplus and a shortage that merely match aren't set against each other" {
  var sheet = true_day()
  sheet.tills[0].figures.sales += 137
  sheet.tills[1].figures.sales -= 137
  expect causes(sheet).is_empty()
}

test "nothing is suggested for a drawer that hasn't been counted, or once it's ruled out" {
  var sheet = true_day()
  sheet.tills[1].figures.sales = 7_665
  sheet.tills[1].counted = Cash {}
  expect causes(sheet).is_empty()

  sheet = true_day()
  sheet.tills[0].figures.card = 5_960
  sheet.ruled_out = suggestions(sheet)
  expect sheet.ruled_out.size == 1 and causes(sheet).is_empty()
}

type BagCents = Int where 1 <= it <= 5_000_000

test "a misfiled bag of any size is found, and all that's suggested can be taken back" (
  cents: BagCents,
) {
  amount = Rand.units(cents)
  var sheet = true_day()
  sheet.tills[0].figures.sales += amount
  sheet.tills[1].transfers.push(Transfer { number: "99", amount })
  expect causes(sheet).first() == Cause.wrong_till

  for suggestion in suggestions(sheet) {
    var changed = copy sheet
    expect decisions.accept(edit changed, suggestion)
      and decisions.take_back(edit changed, changed.accepted[0])
    expect differences(changed) == [-amount, amount]
  }
}

// Whether accepting one of the suggestions would give the true figures back.
fn can_restore(truth: Sheet, entered: Sheet) -> Bool {
  suggestions(entered).any(suggestion => {
    var changed = copy entered
    decisions.accept(edit changed, suggestion) and changed.tills == truth.tills
  })
}

test "any two neighbouring digits that are swapped in any figure are found" {
  var truth = true_day()
  truth.tills[0].figures = Figures {
    opening_float: 1_203.45,
    sales: 12_480.45,
    card: 5_310.67,
    cash_back: 652.13,
    refunds: 84.90,
    rounding: 3.65,
  }

  truth.tills[0].figures.sales += truth.tills[0].outcome().difference
  for figure in Figure.all {
    digits = "{truth.tills[0].figures.get(figure).units}"
    for at in 1..digits.size {
      var typed = List.filled_by(digits.size, it => digits[it])
      typed.swap(at - 1, at)
      cents = typed.utf8()?.to_int() else panic("those are digits")
      var entered = copy truth
      entered.tills[0].figures.set(figure, Rand.units(cents))
      expect entered == truth or can_restore(truth, entered)
    }
  }
}

fn recounted(sheet: Sheet, steps: [(Denomination, Int)]) -> Sheet {
  var entered = copy sheet
  edit counted = entered.tills[0].counted
  for (slot, step) in steps { counted.set(slot, Count(counted.count(slot) + step)) }

  entered
}

test "a slip in counting is found in any slot, whichever way it goes" {
  counted = Cash { pieces: [2, 5, 8, 11, 14, 17, 20, 23, 26, 29, 32] }
  truth = sheet_of([Till { figures: Figures { sales: counted.value() }, counted }])
  for position, slot in Denomination.all {
    for step in [-1, 1] { expect can_restore(truth, recounted(truth, [(slot, step)])) }

    // Moving three pieces swaps the two counts.
    next = Denomination.all.get(position + 1) else continue
    for step in [-1, 1, 3] {
      expect can_restore(truth, recounted(truth, [(slot, step), (next, -step)]))
    }
  }
}

// A bag from the second till is listed on the first. The first drawer is over besides, and the
// second is short.
fn is_move_suggested(amount: Amount, first_extra: Rand, second_loss: Rand) -> Bool {
  var sheet = true_day()
  sheet.tills[0].transfers.push(Transfer { number: "99", amount })
  sheet.tills[0].figures.sales -= first_extra
  sheet.tills[1].figures.sales += amount + second_loss
  causes(sheet).has(:wrong_till)
}

test "a likely mistake may leave up to R100, and a tenth of the difference, on one of its tills" {
  expect is_move_suggested(9_000, 100, 700) and is_move_suggested(9_000, 700, 100)
  expect not is_move_suggested(9_000, 100.01, 100.01)
  expect is_move_suggested(450, 50, 50)
  expect not is_move_suggested(450, 50.01, 50.01)
}

test "of two likely mistakes, the one that leaves less unexplained comes first" {
  var sheet = true_day()
  sheet.tills[0].transfers.push(Transfer { number: "98", amount: 4_000 })
  sheet.tills[0].figures.sales += 7
  sheet.tills[1].figures.sales += 4_000
  sheet.tills.push(true_day().tills[1])
  sheet.tills[2].figures.card += 200
  expect causes(sheet)[..2] == [:cash_back_twice, :wrong_till]
}

test "a suggestion is listed once, though it can be reached twice" {
  var sheet = true_day()
  sheet.tills[0].figures.card = 3_965
  sheet.tills[1].figures.card = 5_310
  expect causes(sheet).count(cause => cause == :swapped_totals) == 1

  sheet = true_day()
  sheet.tills[1].transfers.extend([Transfer { amount: 500 }, Transfer { amount: 500 }])
  sheet.tills[0].figures.sales += 1_000
  expect causes(sheet).count(cause => cause == :wrong_till) == 1
}

test "a float that was left out is taken to be the store's own" {
  var truth = true_day()
  truth.plan.target = 750
  truth.tills[0].figures.opening_float = 750
  truth.tills[0].figures.sales += 250
  var entered = copy truth
  entered.tills[0].figures.opening_float = 0
  expect can_restore(truth, entered)
}

fn explains_shortage(cause: Cause, shortage: Amount) -> Bool {
  var sheet = true_day()
  sheet.tills[1].figures.sales += shortage
  causes(sheet).has(cause)
}

test "a shortage isn't put down to more than R20 of rounding, or to a bag of less than R500" {
  expect explains_shortage(:forgotten_rounding, 19.99)
  expect not explains_shortage(:forgotten_rounding, 20.01)
  expect explains_shortage(:unlisted_transfer, 500)
  expect not explains_shortage(:unlisted_transfer, 400)
  expect not explains_shortage(:unlisted_transfer, 550)
}

test "a transfer isn't taken to be entered twice if the safe has both bags" {
  bags = [bag("", 500), bag("", 500)]
  var sheet = checked_day([till_with(1_700, bags)], bags)
  expect causes(sheet).is_empty()

  sheet.safe.is_checked = false
  expect causes(sheet) == [:entered_twice]
  stale = copy suggestions(sheet)[0]
  sheet.safe.is_checked = true
  expect not decisions.accept(edit sheet, stale)
}

// Moved to the first till, the unnumbered entry would take the one bag that bag 7's entry can have.
test "a bag isn't moved if the others would then pair worse" {
  tills = [
    till_with(1_700, []),
    till_with(1_700, [bag("7", 500)]),
    till_with(1_200, [bag("", 500)]),
  ]
  expect not causes(checked_day(tills, [bag("", 500), bag("8", 500)])).has(:wrong_till)
  expect causes(checked_day(tills, [bag("8", 500), bag("", 500)])).has(:wrong_till)
}

test "what the safe shows is suggested however much it leaves over, if the till comes nearer" {
  expect causes(checked_day([till_with(9_999, [])], [bag("58", 500)])) == [:unlisted_bag]
  expect causes(checked_day([till_with(1_450.01, [])], [bag("58", 500)])) == [:unlisted_bag]
  expect causes(checked_day([till_with(1_450, [])], [bag("58", 500)])).is_empty()
  expect causes(checked_day([till_with(9_999, [bag("7", 5)])], [bag("7", 6)])) == [:bag_amount]
  expect causes(checked_day([till_with(9_999, [bag("7", 6)])], [bag("7", 5)])).is_empty()
  expect causes(checked_day([till_with(3, [bag("7", 5)])], [])) == [:missing_bag]
  expect causes(checked_day([till_with(9_999, [bag("7", 5)])], [])).is_empty()
}

test "a half-entered till gets nothing from the safe" {
  uncounted = Till { figures: Figures { sales: 500 } }
  expect causes(checked_day([uncounted, till_with(0, [bag("9", 700)])], [bag("58", 500)]))
    .is_empty()
}

test "a bag's amount isn't guessed at once the safe is checked, but a figure's still is" {
  var sheet = checked_day([till_with(2_700, [bag("7", 1_050)]), till_with(2_100, [])], [])
  expect causes(sheet) == [:swapped_digits] and suggestions(sheet)[0].changes(1)
  sheet.safe.is_checked = false
  expect causes(sheet) == [:swapped_digits, :swapped_digits, :unlisted_transfer]
}

test "a missing entry that was entered twice gets one card, and none once that's ruled out" {
  var sheet = checked_day([till_with(1_700, [bag("7", 500), bag("7", 500)])], [bag("7", 500)])
  expect causes(sheet) == [:entered_twice]
  decisions.rule_out(edit sheet, copy suggestions(sheet)[0])
  expect causes(sheet).is_empty()
  decisions.reconsider(edit sheet, copy sheet.ruled_out[0])
  expect causes(sheet) == [:entered_twice]
}

test "a second bag with one number and amount isn't added, since that would list it twice" {
  tills = [till_with(1_700, [bag("7", 500)]), till_with(1_700, [])]
  expect causes(checked_day(tills, [bag("7", 500), bag("7", 500)])).is_empty()
  expect causes(checked_day(tills, [bag("7", 500), bag("8", 500)])) == [:unlisted_bag]
}

test "nor is it added beside an entry of another amount, or accepted from a card that's out of date" {
  bags = [bag("A7", 500), bag("a7", 500)]
  var sheet = checked_day([till_with(1_700, []), till_with(1_700, [])], bags)
  stale = copy suggestions(sheet)[0]
  sheet.tills[1].transfers = [each(bag("a7", 500), bag("a7", 400), bag("", 500))]
  expect not causes(sheet).has(:unlisted_bag) and not decisions.accept(edit sheet, stale)
}

test "a second bag is still added if it has another amount, or if neither has a number" {
  (first, second) = each((bag("a7", 500), bag("A7", 600)), (bag("", 500), bag("", 500)))
  expect causes(checked_day([till_with(2_300, [first])], [first, second])) == [:unlisted_bag]
}

// The changes that would make one till's list agree with the safe, taken from the ticket's words.
fn remedies(sheet: Sheet, position: Size) -> List<Edit> {
  var edits = List<Edit>()
  for mismatch in sheet.mismatches() {
    if mismatch is :unlisted(found) { edits.push(:transfer(none, found)) }
    if mismatch is :unequal(entry, found) and entry.till == position {
      edits.push(:transfer(entry.bag, bag(entry.bag.number, found.amount)))
    }

    if mismatch is :missing(entry) and entry.till == position {
      edits.push(:transfer(entry.bag, none))
    }
  }

  edits
}

test "on any day, each remedy that can be accepted has one likely card, and none moves the deposit" (
  seed: u32,
) {
  var rng = random.new(seed)
  tills = List.filled_by(3, _ => {
    sales = Amount(Rand.units(120_000 + 50_000 * rng.below(6) + 340 * rng.below(2)))
    till_with(sales, random_bags(edit rng, 3))
  })

  sheet = checked_day(tills, random_bags(edit rng, 6))
  offered = suggestions(sheet)
  for position in 0..3 {
    for change in remedies(sheet, position) {
      fixes: List<Fix> = [Fix { till: position, change }]
      var tried = copy sheet
      cards = offered.filter(it => it.fixes == fixes)
      expect cards.size
        == if decisions.accept(edit tried, Correction { cause: :missing_bag, fixes }) {
          1
        } else {
          0
        }

      expect cards.all(it => not it.cause.needs_exact_match)
    }
  }

  for suggestion in offered {
    var changed = copy sheet
    expect decisions.accept(edit changed, suggestion) and changed.safe == sheet.safe
    (was, now) = (totals.in_safe(sheet), totals.in_safe(changed))
    expect now.short <= was.short and now.over <= was.over
    expect Slip(changed).from_safe() == Slip(sheet).from_safe()
    expect decisions.take_back(edit changed, changed.accepted[0])
    expect differences(changed) == differences(sheet)
  }
}

// Were the top entry for bag 7 removed, the unnumbered entry would take its bag.
test "of two entries that look alike, the one that's missing is the one that's removed" {
  till = till_with(2_200, [bag("7", 500), bag("", 500), bag("7", 500)])
  var sheet = checked_day([till], [bag("", 500), bag("8", 500)])
  expect causes(sheet) == [:missing_bag]
  expect decisions.accept(edit sheet, suggestions(sheet)[0])
    and totals.on_form(sheet) == totals.nothing
  expect decisions.take_back(edit sheet, sheet.accepted[0]) and sheet.tills == [till]
}
