fn tally_of(figure: Count, take specials: List<(Text, Count)>) -> Tally {
  Tally { figure, specials: Map.of_pairs(specials), may_have_other_specials: false }
}

test "special meals come out of the figure, or go on top of it" {
  tally = tally_of(:known(40), [("VGML", :known(2)), ("CHML", :known(0)), ("KSML", :known(1))])
  specials: List<Special> = [Special { code: "KSML", trays: 1 }, Special { code: "VGML", trays: 2 }]
  expect settle(tally, :included, is_leg_accepted: true)
    == :confirmed(Trays { total: 40, ordinary: 37, specials })
  expect settle(tally, :added, is_leg_accepted: true)
    == :confirmed(Trays { total: 43, ordinary: 40, specials })
}

test "included special meals may fill the cabin, but not overfill it" {
  expect settle(tally_of(:known(2), [("VGML", :known(2))]), :included, is_leg_accepted: true)
    is :confirmed(Trays { ordinary: 0, .. })
  overfull = tally_of(:known(2), [("VGML", :known(3))])
  expect settle(overfull, :included, is_leg_accepted: true)
    is :held(Hold { reason: :too_many_specials, .. })
  expect settle(overfull, :added, is_leg_accepted: true) is :confirmed(Trays { total: 5, .. })
}

test "one count that isn't known holds the cabin" {
  rule = each(SpecialRule.all)
  (lost, reason) =
    each((Count.blocked, Reason.missing_amendment), (Count.below_zero, Reason.below_zero))
  tally = each(tally_of(lost, [("VGML", :known(1))]), tally_of(:known(9), [("VGML", lost)]))
  expect settle(tally, rule, is_leg_accepted: true) is :held(held) and held.reason == reason
}

test "a leg that wasn't ordered is the reason, unless an amendment is missing" {
  (figure, reason) = each(
    (Count.blocked, Reason.missing_amendment),
    (Count.below_zero, Reason.leg_not_ordered),
    (Count.known(0), Reason.leg_not_ordered),
    (Count.known(9), Reason.leg_not_ordered),
  )

  tally = tally_of(figure, [("VGML", :known(1))])
  expect settle(tally, each(SpecialRule.all), is_leg_accepted: false) is :held(held)
    and held.reason == reason
}

test "a held cabin reports the counts that stand" {
  tally = Tally {
    ..tally_of(:known(9), [("VGML", :below_zero), ("KSML", :known(1))]),
    may_have_other_specials: true,
  }

  expect settle(tally, :included, is_leg_accepted: true) == :held(Hold {
    reason: :missing_amendment,
    figure: :known(9),
    specials: [
      SpecialCount { code: "KSML", count: :known(1) },
      SpecialCount { code: "VGML", count: :below_zero },
    ],
    may_have_other_specials: true,
  })
}
