test "a change moves a known count" {
  expect Count.known(5).after(:add(3)) == :known(8)
  expect Count.known(5).after(:subtract(5)) == :known(0)
  expect Count.known(5).after(:subtract(6)) == :below_zero
}

test "only a replacement repairs a count" {
  lost = each(Count.blocked, Count.below_zero, Count.may_be_a_repeat)
  expect lost.after(:add(3)) == lost and lost.after(:subtract(0)) == lost
  expect lost.after(:start(3)) == lost
  expect lost.after(:replace(3)) == :known(3)
}
