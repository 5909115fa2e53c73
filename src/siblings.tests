import ./samples { january }

fn sibling(fee: Amount, birthday: Int = 1) -> Sibling { Sibling { fee, born: january(birthday) } }

test "the lower the fee, the further down the scale" {
  expect discounts([sibling(50), sibling(200), sibling(0), sibling(100)], [10, 25])
    == [25, 0, 25, 10]
}

test "of two equal fees, the older child's is undiscounted, or else the first twin's" {
  expect discounts([sibling(100, birthday: 2), sibling(100, birthday: 1)], [10]) == [10, 0]
  expect discounts([sibling(100), sibling(100)], [10]) == [0, 10]
}

test "there's no discount without a sibling or a scale" {
  expect discounts([sibling(100)], [10]) == [0]
  expect discounts([sibling(100), sibling(50)], []) == [0, 0]
}

test "an agreed discount replaces one step of the scale, and moves nobody along it" {
  agreed: Percent = each(0, 5, 100)
  expect discounts([sibling(50), sibling(200), Sibling { ..sibling(100), agreed }], [10, 25])
    == [25, 0, agreed]
}

test "an agreed discount doesn't change which of two equal fees is undiscounted" {
  twin = Sibling { ..sibling(100), agreed: 25 }
  expect discounts([twin, sibling(100)], [10]) == [0, 10]
  expect discounts([twin, sibling(100)], []) == [0, 0]
  expect discounts([each(twin, sibling(100)), twin], []) == [0, 25]
}
