// Reads the words back as a teller would, from a vocabulary of its own.
table value_of(word: Str) -> Int? {
  "zero"      => 0
  "one"       => 1
  "two"       => 2
  "three"     => 3
  "four"      => 4
  "five"      => 5
  "six"       => 6
  "seven"     => 7
  "eight"     => 8
  "nine"      => 9
  "ten"       => 10
  "eleven"    => 11
  "twelve"    => 12
  "thirteen"  => 13
  "fourteen"  => 14
  "fifteen"   => 15
  "sixteen"   => 16
  "seventeen" => 17
  "eighteen"  => 18
  "nineteen"  => 19
  "twenty"    => 20
  "thirty"    => 30
  "forty"     => 40
  "fifty"     => 50
  "sixty"     => 60
  "seventy"   => 70
  "eighty"    => 80
  "ninety"    => 90
  else        => none
}

fn read_back(words: Str) -> Rand {
  var rands = 0, done = 0, group = 0
  for word in words.replace("-", " ").split(' ') {
    match word {
      "and" | "only" | "cent" | "cents" => {}
      "hundred" => group *= 100
      "thousand" => done += replace(edit group, 0) * 1_000
      "million" => done += replace(edit group, 0) * 1_000_000
      "billion" => done += replace(edit group, 0) * 1_000_000_000
      "rand" => rands = done + replace(edit group, 0)
      else => group += value_of(word) else panic("{word} isn't a number")
    }
  }

  Rand.units(rands * 100 + group)
}

test "every number of rands below a thousand, and of cents, reads back" {
  for number in 0..1_000 {
    amount = Rand.units(number * 100 + number % 100)
    expect read_back(in_words(amount)) == amount
  }
}

// This is more than 99 tills can deposit, with 99 of the largest bags each.
type Deposit = Rand where 0 <= it <= 99_999_999_999.99

test "any deposit's words read back as its figures" (amount: Deposit) {
  expect read_back(in_words(amount)) == amount
}
