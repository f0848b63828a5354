const noon = Moment.from_seconds(1_800_000_000)

test "room comes back an hour after the last moment that one could have arrived" {
  var allowance = Allowance.new()
  allowance.add("ann", noon)
  allowance.add("ann", noon + 30m)
  expect allowance.has_room("ann", noon + 30m, 3) and allowance.has_room("bob", noon, 1)
  expect not allowance.has_room("ann", noon + 60m, 2) and allowance.has_room("ann", noon + 61m, 2)
  expect not allowance.has_room("bob", noon, 0)
}

test "setting the clock back makes no room, and a refund does" {
  var allowance = Allowance.new()
  allowance.add("ann", noon)
  expect not allowance.has_room("ann", noon - 5h, 1)
  allowance.refund("ann")
  expect allowance.has_room("ann", noon, 1)
}

expect mailbox_of("ann+7@shop.example") == "ann@shop.example"
expect mailbox_of("ann@shop.example") == "ann@shop.example"
