fn range(first: Serial, last: Serial) -> Range { Range { first, last } }

test "a range includes both of its ends" {
  restriction = Restriction { ranges: [range(10, 20), range(5, 5)] }
  expect [5, 10, 20].all(serial => restriction.allows(serial))
  expect not [4, 6, 9, 21].any(serial => restriction.allows(serial))
}

test "restrictions overlap if they share even one serial" {
  low = Restriction { ranges: [range(0, 10)] }
  expect low.overlaps(Restriction { ranges: [range(30, 40), range(10, 20)] })
  expect not low.overlaps(Restriction { ranges: [range(11, 20)] })
}

test "serials are cut where a range begins or ends, and nowhere else" {
  expect split(every_serial, []) == [every_serial]
  expect split(every_serial, [range(15, last_serial), range(10, 20), range(10, 20)])
    == [range(0, 9), range(10, 14), range(15, 20), range(21, last_serial)]
  expect split(range(12, 12), [range(10, 20)]) == [range(12, 12)]
}

test "the lowest and highest serials can have pieces of their own" {
  highest = range(last_serial, last_serial)
  expect split(every_serial, [highest, range(0, 0)])
    == [range(0, 0), range(1, last_serial - 1), highest]
}
