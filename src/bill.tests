fn amounts(cost: Money, clients: [Text]) -> List<Money> {
  Bill.new(cost, clients).shares.map(share => share.amount)
}

expect amounts(100.00, ["a", "b", "c"]) == [33.34, 33.33, 33.33]
expect amounts(0.02, ["a", "b", "c"]) == [0.01, 0.01, 0.00]
expect amounts(9.99, ["a"]) == [9.99]
expect amounts(9.99, []).is_empty()
