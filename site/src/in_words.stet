// A bank wants the total in words too, so that a digit can't be added to it afterwards.
import ./money { Rand }

const below_twenty: List<Text> = [
  "zero", "one", "two", "three", "four", "five", "six", "seven", "eight", "nine", "ten", "eleven",
  "twelve", "thirteen", "fourteen", "fifteen", "sixteen", "seventeen", "eighteen", "nineteen",
]

const tens: List<Text> = [
  "twenty", "thirty", "forty", "fifty", "sixty", "seventy", "eighty", "ninety",
]

const scales: List<(Int, Text)> = [
  (1_000_000_000, "billion"), (1_000_000, "million"), (1_000, "thousand"), (100, "hundred"),
]

pub fn in_words(amount: Rand) -> Text {
  require amount >= 0

  rands = "{spell(amount.units / 100)} rand"
  match amount.units % 100 {
    0 => "{rands} only"
    1 => "{rands} and one cent"
    cents => "{rands} and {spell(cents)} cents"
  }
}

fn spell(number: Int) -> Text {
  for (scale, name) in scales {
    if number < scale { continue }
    (lead, rest) = ("{spell(number / scale)} {name}", number % scale)
    if rest == 0 { return lead }
    return if rest < 100 { "{lead} and {spell(rest)}" } else { "{lead} {spell(rest)}" }
  }

  if number < 20 { return below_twenty[number] }
  ten = tens[number / 10 - 2]
  if number % 10 == 0 { ten } else { "{ten}-{below_twenty[number % 10]}" }
}

expect in_words(0) == "zero rand only"
expect in_words(19.01) == "nineteen rand and one cent"
expect in_words(20_005) == "twenty thousand and five rand only"
expect in_words(1_100_090.90) == "one million one hundred thousand and ninety rand and ninety cents"

expect in_words(312_748.15)
  == "three hundred and twelve thousand seven hundred and forty-eight rand and fifteen cents"
