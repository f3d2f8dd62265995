import ./helpers { cash_of }

const plenty = Cash { pieces: [100; 11] }

test "a full drawer gives the everyday mix, and banks its R200 notes" {
  expect Plan {}.choose(plenty).pieces == [0, 1, 4, 12, 20, 25, 40, 35, 24, 25, 30]
}

test "a full drawer gives the other mixes too" {
  expect Plan { mix: :coins }.choose(plenty).pieces == [0, 0, 2, 10, 25, 45, 65, 60, 44, 45, 40]
  expect Plan { mix: :payday }.choose(plenty).pieces == [0, 3, 6, 9, 11, 12, 15, 12, 10, 10, 10]
}

test "a denomination is running low once the drawer has under half of what the mix asks for" {
  var counted = plenty
  counted.set(:r2, 20)
  expect Plan {}.scarce_in(counted).is_empty()
  counted.set(:r2, 19)
  expect Plan {}.scarce_in(counted) == [:r2]
}

test "enough is half of what the mix asks for, rounded up" {
  expect Plan {}.change_in(plenty).pieces == [0, 1, 2, 6, 10, 13, 20, 18, 0, 0, 0]
}

test "each mix leans the way that its name says" {
  everyday = Plan {}.choose(plenty)
  expect Plan { mix: :coins }.choose(plenty).count(:r5) > everyday.count(:r5)
  expect Plan { mix: :payday }.choose(plenty).count(:r100) > everyday.count(:r100)
}

test "R60 is made from three R20 notes, though an R50 would fit" {
  expect Plan { target: 60 }.choose(cash_of([(:r50, 1), (:r20, 3)])) == cash_of([(:r20, 3)])
}

test "when the R5 coins run out, R10 notes take their place" {
  var counted = plenty
  counted.set(:r5, 5)
  expect Plan {}.choose(counted).pieces == [0, 1, 4, 12, 30, 5, 40, 35, 24, 25, 30]
}

test "when the R100 notes run out, R50 notes take their place and no R200 is left as change" {
  var counted = plenty
  counted.set(:r100, 0)
  expect Plan {}.choose(counted).pieces == [0, 0, 6, 12, 20, 25, 40, 35, 24, 25, 30]
}

test "R200 notes make up only what the smaller money can't" {
  counted = cash_of([(:r200, 9), (:r20, 21), (:r10, 20)])
  expect Plan {}.choose(counted) == cash_of([(:r200, 2), (:r20, 20), (:r10, 20)])
}

test "a float that can't be made exactly is as close as it can be, and never more" {
  counted = cash_of([(:r200, 6), (:r50, 1), (:c20, 2)])
  expect Plan { target: 900 }.choose(counted) == cash_of([(:r200, 4), (:r50, 1), (:c20, 2)])
  expect Plan { target: 100.05 }.choose(plenty).value() == 100
}

test "a float falls short sooner than bank the change that it's low on" {
  fives = Cash { pieces: [5, 0, 0, 2, 3, 4, 3, 4, 0, 0, 0] }
  expect Plan {}.choose(fives).pieces == [4, 0, 0, 2, 3, 4, 3, 4, 0, 0, 0]
  expect Plan {}.choose(fives).value() == 900

  tens = Cash { pieces: [0, 10, 0, 0, 3, 4, 3, 4, 0, 0, 0] }
  expect Plan {}.choose(tens).pieces == [0, 9, 0, 0, 3, 4, 3, 4, 0, 0, 0]
  expect Plan {}.choose(tens).value() == 960
}

test "only a coin under R1 is banked to make the amount exact" {
  var counted = Cash { pieces: [0, 5, 6, 15, 25, 3, 4, 3, 9, 0, 0] }
  expect Plan {}.choose(counted).value() == 1_000
  expect Plan {}.choose(counted).pieces[5..] == [3, 4, 3, 8, 0, 0]

  counted.set(:c50, 4)
  expect Plan {}.choose(counted).value() == 998
  expect Plan {}.choose(counted).pieces[5..] == [3, 4, 3, 4, 0, 0]
}

test "a drawer with less than the float keeps it all" {
  counted = cash_of([(:r100, 2), (:r1, 3)])
  expect Plan {}.choose(counted) == counted
  expect Plan {}.choose(Cash {}) == Cash {}
  expect Plan { target: 0 }.choose(plenty) == Cash {}
}

test "the largest float comes from the fullest drawer" {
  expect Plan { target: max_target }.choose(Cash { pieces: [9_999; 11] }).value() == max_target
}
