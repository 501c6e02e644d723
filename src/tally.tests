fn ordered() -> Tally {
  var tally = Tally.empty()
  specials = Map<Text, Entry>.of_pairs([("VGML", :replace(4)), ("KSML", :replace(1))])
  tally.apply(Instruction { figure: :replace(100), specials })
  tally
}

test "restating the figure leaves the special meals alone" {
  var tally = ordered()
  tally.apply(Instruction { figure: :replace(90) })
  expect tally.figure == :known(90)
  expect tally.special("VGML") == :known(4) and tally.special("KSML") == :known(1)
}

test "a special meal that was never ordered starts at 0" {
  var tally = ordered()
  tally.apply(Instruction { specials: Map.of_pairs([("CHML", :add(2))]) })
  expect tally.special("CHML") == :known(2)
}

test "ONLY cancels the special meals that aren't named" {
  var tally = ordered()
  tally.apply(Instruction {
    specials: Map.of_pairs([("VGML", :add(1))]),
    lists_every_special: true,
  })

  expect tally.figure == :known(100)
  expect tally.special("VGML") == :known(5) and tally.special("KSML") == :known(0)
}

test "ONLY doesn't give a change something to start from" {
  var tally = Tally { ..ordered(), may_have_other_specials: true }
  tally.apply(Instruction {
    specials: Map.of_pairs([("CHML", :add(1))]),
    lists_every_special: true,
  })

  expect tally.special("CHML") == :blocked and tally.special("DBML") == :known(0)
}
