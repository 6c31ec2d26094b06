expect fill(docks: 10, working: 4, broken: 1) == Stock { available: 4, broken: 1, free: 5 }
expect fill(docks: 0, working: 0, broken: 0) == Stock { available: 0, broken: 0, free: 0 }

test "with too many bicycles on record, the broken ones keep their docks" {
  expect fill(docks: 3, working: 3, broken: 1) == Stock { available: 2, broken: 1, free: 0 }
  expect fill(docks: 3, working: 1, broken: 5) == Stock { available: 0, broken: 3, free: 0 }
}
