const target = Credit { spend: 500, visits: 5 }

test "a target needs both its spending and its visits" {
  expect Credit { spend: 500, visits: 5 }.meets(target)
  expect not Credit { spend: 499.99, visits: 50 }.meets(target)
  expect not Credit { spend: 5000, visits: 4 }.meets(target)
}

test "a surplus of one kind doesn't reduce the shortfall of the other" {
  expect Credit { spend: 900, visits: 2 }.shortfall(target) == Credit { visits: 3 }
  expect Credit { spend: 499.99, visits: 9 }.shortfall(target) == Credit { spend: 0.01 }
}

test "a target has to ask for something" {
  expect Target.of(Credit {}) is none
  expect Target.of(Credit { visits: 1 }) is not none
}
