import ./counts { Count }
import ./samples { amend, dinner_in, figure_for }

// The figure for a cabin, on an order for 100 in Y.
fn figure_after(amendments: [Amendment], through: Size, cabin: Str = "Y") -> Count {
  book = replay(figure_for("Y", :replace(100)), amendments, Inbox.of(amendments), through)
  book.tallies[dinner_in(cabin)].figure
}

test "amendments apply in the order of their numbers, once each" {
  (first, second) = (amend(1, "Y", :replace(90)), amend(2, "Y", :add(5)))
  expect figure_after([], 0) == :known(100)
  expect figure_after([second, first, second, first], 2) == :known(95)
}

test "a missing amendment blocks a count until a later one replaces it" {
  expect figure_after([amend(2, "Y", :add(5))], 2) == :blocked
  expect figure_after([amend(2, "J", :replace(8))], 2) == :blocked
  expect figure_after([amend(2, "Y", :replace(90)), amend(3, "Y", :add(5))], 3) == :known(95)
}

test "a replacement before the missing amendment doesn't help" {
  expect figure_after([amend(2, "Y", :replace(90)), amend(4, "Y", :add(5))], 4) == :blocked
  expect figure_after([amend(1, "Y", :replace(90))], 2) == :blocked
}

test "a change to a new cabin starts at 0 only if nothing is missing" {
  expect figure_after([amend(1, "J", :add(8))], 1, "J") == :known(8)
  expect figure_after([amend(2, "J", :add(8))], 2, "J") == :blocked
}

test "a cabin that only a disputed amendment mentions is listed as blocked" {
  expect figure_after([amend(1, "Y", :add(1)), amend(1, "J", :replace(8))], 1, "J") == :blocked
}
