import ./samples { amend }

test "a repeat is the same amendment" {
  inbox = Inbox.of([amend(1, "Y", :add(2)), amend(1, "Y", :add(2))])
  expect inbox.can_apply(1) and inbox.last_lost(1) == 0 and inbox.gaps(1).is_empty()
}

test "copies that differ are disputed, and a third doesn't settle it" {
  inbox = Inbox.of([amend(1, "Y", :add(2)), amend(1, "Y", :add(3)), amend(1, "Y", :add(2))])
  expect inbox.disputed.keys() == [1] and inbox.last_lost(1) == 1 and inbox.gaps(1).is_empty()
}

test "the gaps are the runs that never arrived" {
  inbox = Inbox.of([amend(6, "Y", :add(1)), amend(2, "Y", :add(1)), amend(5, "Y", :add(1))])
  expect inbox.gaps(6) == [Gap { first: 1, last: 1 }, Gap { first: 3, last: 4 }]
  expect inbox.last_lost(6) == 4
  expect inbox.gaps(8).last() == Gap { first: 7, last: 8 } and inbox.last_lost(8) == 8
}

test "the largest number leaves one gap" {
  inbox = Inbox.of([amend(4_294_967_295, "Y", :add(1))])
  expect inbox.gaps(4_294_967_295) == [Gap { first: 1, last: 4_294_967_294 }]
}
