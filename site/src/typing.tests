import ./money

test "an amount is read however a South African writes it" {
  for text in ["1234.5", "1234,50", "1 234,50", "R1 234.50", "r 1,234.50", " 1234.50 "] {
    expect read_amount(text) == 1_234.50
  }

  expect read_amount(".5") == 0.50
  expect read_amount("12.") == 12
  expect read_amount("  ") == 0
}

test "an amount that could be misread is refused" {
  for text in ["1,234", "1.234", "12 50", "1,23.50", "1.2.3", "1.234,50", "-5", "12x", "R", "."] {
    expect read_amount(text) is none
  }
}

test "slips and piles can be added up in the field" {
  expect read_amount("120,50 + R89.90") == 210.40
  expect read_count("20+20+7") == 47
  for unfinished in ["20+", "+20", "20++7"] {
    expect read_count(unfinished) is none and read_amount(unfinished) is none
  }
}

test "a count is a whole number" {
  expect read_count("") == 0
  for text in ["2.5", "2,5", "-1", "R20"] { expect read_count(text) is none }
}

test "a number that's too large is refused" {
  expect read_count("9999") == 9_999
  expect read_count("9999+1") is none
  expect read_amount("9999999.99") == 9_999_999.99
  for text in ["10000000", "9223372036854775807", "99999999999999999999999"] {
    expect read_amount(text) is none
  }
}

test "what a field shows reads back as the same amount" (amount: Amount) {
  expect read_amount(money.digits(amount)) == amount
}

test "no text makes a reader panic" (text: Text) {
  _ = read_amount(text)
  _ = read_count(text)
}
