import random
import unicode
import ./helpers { bag, random_bags }

// The number of the entry that each bag gets, from one till's list.
fn partners(entries: List<Transfer>, bags: [Transfer]) -> List<Text> {
  pair([Till { transfers: entries }], bags).found.map(it => it.entry?.bag.number else "unlisted")
}

test "the same number and amount comes before the same number, whatever the capitals" {
  expect partners([bag("a7", 100), bag("A7", 200)], [bag("a7", 200)]) == ["A7"]
}

test "the same number comes before the same amount" {
  expect partners([bag("", 200), bag("7", 100)], [bag("7", 200)]) == ["7"]
  expect partners([bag("7", 100)], [bag("", 100), bag("7", 200)]) == ["unlisted", "7"]
}

test "an amount only pairs where a number is lacking, and lacking one isn't sharing one" {
  expect partners([bag("7", 100)], [bag("8", 100), bag("", 100)]) == ["unlisted", "7"]
  expect partners([bag("", 100)], [bag("", 200), bag("8", 100), bag("", 100)])
    == ["unlisted", "", "unlisted"]
}

test "anything with no amount is left out" {
  expect pair([Till { transfers: [bag("7", 0), bag("8", 100)] }], [bag("7", 100), bag("8", 0)])
    == Pairing {
      found: [Found { bag: bag("7", 100) }],
      missing: [Entry { till: 0, bag: bag("8", 100) }],
    }
}

test "of two tills' look-alikes, the later till's is taken to be missing" {
  alike = bag(each("", "43"), 1_500)
  expect pair(List.filled(2, Till { transfers: [alike] }), [alike]).missing
    == [Entry { till: 1, bag: alike }]
}

// Ranks every possible pair by its round, its entry and its bag, and takes them in that order.
fn model(tills: [Till], bags: [Transfer]) -> Pairing {
  var entries = List<Entry>()
  for position, till in tills {
    for it in till.transfers {
      if it.amount != 0 { entries.push(Entry { till: position, bag: it }) }
    }
  }

  var found = bags.filter(it => it.amount != 0).map(it => Found { bag: it })
  var ranked = List<(Int, Size, Size)>()
  for row, entry in entries {
    for place, it in found {
      is_same_amount = entry.bag.amount == it.bag.amount
      if entry.bag.number == "" or it.bag.number == "" {
        if is_same_amount { ranked.push((3, row, place)) }
      } else if unicode.equals_no_case(entry.bag.number, it.bag.number) {
        ranked.push((if is_same_amount { 1 } else { 2 }, row, place))
      }
    }
  }

  var has_bag = List.filled(entries.size, false)
  for (_, row, place) in ranked.sorted() {
    if has_bag[row] or found[place].entry is not none { continue }
    has_bag[row] = true
    found[place].entry = entries[row]
  }

  var missing = List<Entry>()
  for row, entry in entries {
    if not has_bag[row] { missing.push(entry) }
  }

  Pairing { found, missing }
}

test "any bags pair as they do in a plain model" (seed: u32) {
  var rng = random.new(seed)
  for _ in 0..10 {
    tills = List.filled_by(3, _ => Till { transfers: random_bags(edit rng, 4) })
    bags = random_bags(edit rng, 9)
    expect pair(tills, bags) == model(tills, bags)
  }
}
