test "the tin, the bag and the kilogram agree when their prices do" {
  expect load_value(10, 90, 2.25) == 36_000
  expect load_value(10, 3600, 90) == 36_000
  expect load_value(10, 40, 1) == 36_000
}

test "a load is rounded once, and not bag by bag" {
  // A bag is 4,090.909… shillings at 100 for a tin of 2.2 kg.
  expect load_value(1, 100, 2.2) == 4091
  expect load_value(100, 100, 2.2) == 409_091
}

test "half a shilling rounds up" {
  expect load_value(1, 40.05, 1) == 3605
  expect load_value(1, 40.06, 1) == 3605
}

test "the largest and the smallest entries are exact" {
  expect load_value(1000, 1_000_000, 0.1) == 900_000_000_000
  expect load_value(1, 0.01, 1000) == 0
}

const tariff = Tariff { haul_per_bag: 400, cess_per_bag: 50, fare: 1200 }

test "hauling and cess go by the bag, and the fare is paid once" {
  account = Account(40_000, 30_000, 10, tariff, 4, 0)
  expect (account.haul, account.cess, account.fare) == (4000, 500, 1200)
  expect (account.costs, account.gain) == (35_700, 4300)
}

test "nights are one of the costs, and don't go by the bag" {
  account = Account(40_000, 30_000, 10, tariff, 4, 300)
  expect (account.nights_away, account.costs, account.gain) == (1200, 36_900, 3100)
}
