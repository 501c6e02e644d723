import ./profile { AmendmentStyle }
import ./samples { airline, dinner_in, figure_for }

fn order_with(meals: Str) -> Order {
  read_order(airline(), "ORDER A7\nQX417/08JAN27 LHR-JFK\n{meals}\nEND")
}

test "an order gives counts by leg, service and cabin" {
  order =
    order_with("DIN Y 210 VGML 9\nDIN CREW 12\nDIN Y KSML 1 ONLY\nQX417/09JAN27 JFK-LAX\nDIN Y 80")
  specials = Map<Text, Entry>.of_pairs([("VGML", :replace(9)), ("KSML", :replace(1))])
  expect order.reference == "A7" and order.instructions.size == 3
  expect order.instructions[dinner_in("Y")]
    == Instruction { figure: :replace(210), specials, lists_every_special: true }
  expect order.instructions[Slot { ..dinner_in("Y"), cabin: :crew }]
    == Instruction { figure: :replace(12) }
}

test "case, spacing, line ends and leading zeros make no difference" {
  profile = Profile { ..airline(), airline: "qx", cabins: ["y"] }
  order = read_order(
    profile,
    "\r\n order a7\r\r\nqx0417/8jan27\tlhr-jfk\r\n\r\n  din  y  05 \r\nend\r\n\r\n",
  )
  expect order == Order { reference: "A7", instructions: figure_for("y", :replace(5)) }
}

test "the profile says what a bare number means, but only in an amendment" {
  body = "QX417/08JAN27 LHR-JFK\nDIN Y 5\nEND"
  (style, entry) = each<(AmendmentStyle, Entry)>((:changes, :add(5)), (:replacements, :replace(5)))
  profile = airline(amendment_style: style)
  expect read_amendment(profile, "A7", "AMD A7 3\n{body}")
    == Amendment { number: 3, instructions: figure_for("Y", entry) }
  expect read_order(profile, "ORDER A7\n{body}").instructions == figure_for("Y", :replace(5))
}

test "a count with a sign means the same to any airline, and a bare one doesn't" {
  (word, style, entry) = each<(Text, AmendmentStyle, Entry)>(
    ("40", :replacements, :replace(40)),
    ("40", :changes, :add(40)),
    ("=040", :changes, :replace(40)),
    ("+3", :replacements, :add(3)),
    ("-3", :replacements, :subtract(3)),
    ("4294967295", :replacements, :replace(4_294_967_295)),
  )

  message = "AMD A7 1\nQX417/08JAN27 LHR-JFK\nDIN Y {word}\nEND"
  expect read_amendment(airline(amendment_style: style), "A7", message).instructions
    == figure_for("Y", entry)
}

test "CREW is the crew, even if the profile lists it as a cabin" {
  profile = Profile { ..airline(), cabins: ["CREW", "Y"] }
  order = read_order(profile, "ORDER A7\nQX417/08JAN27 LHR-JFK\nDIN CREW 5\nEND")
  expect order.instructions.keys().map(slot => slot.cabin) == [:crew]
}

test "an amendment has to have the whole of its order's reference" {
  expect read_amendment(airline(), "A7", "AMD {each("A", "A70", "7")} 1\nEND") fails Refusal {
    problem: :other_order,
    ..,
  }
}

test "a reference is made of letters, digits and four marks" {
  mark = Char(u8(each(33..127)))
  heading = read_heading("ORDER A{mark}7\n") catch _ { Heading { reference: "", amendment: none } }
  allowed = "ABCDEFGHIJKLMNOPQRSTUVWXYZabcdefghijklmnopqrstuvwxyz0123456789-/._"
  expect heading.reference == if allowed.contains("{mark}") { "A{mark}7".upper_ascii() } else { "" }
}

test "a heading can be read when the rest can't" {
  expect read_heading("amd a7 02\n%%%") == Heading { reference: "A7", amendment: 2 }
  expect read_heading("ORDER A7\n") == Heading { reference: "A7", amendment: none }
  damaged = each(
    "",
    " \n",
    "ORDER",
    "ORDER A7 1",
    "ORDER Ä7",
    "AMD A7",
    "AMD A7 0",
    "AMD A7 4294967296",
    "HELLO A7",
  )
  expect read_heading(damaged) fails Refusal { problem: :no_heading, line: 1, .. }
}

test "a bad line is refused, with its number and the word at fault" {
  (meals, problem, word) = each(
    ("LUN Y 5", Problem.unknown_service, "LUN"),
    ("DIN", Problem.unknown_cabin, ""),
    ("DIN W 5", Problem.unknown_cabin, "W"),
    ("DIN Y", Problem.bad_count, ""),
    ("DIN Y 5O", Problem.bad_count, "5O"),
    ("DIN Y 5 VGML", Problem.bad_count, ""),
    ("DIN Y 5 VGML KSML 1", Problem.bad_count, "KSML"),
    ("DIN Y 5 VGNL 1", Problem.unknown_special, "VGNL"),
    ("DIN Y VGML 1 5", Problem.unknown_special, "5"),
    ("DIN Y 5 VGML 1 VGML 1", Problem.repeated_count, "VGML"),
    ("DIN Y +5", Problem.change_in_order, "+5"),
    ("DIN Y 5 VGML -1", Problem.change_in_order, "-1"),
    ("ZZ417/08JAN27 LHR-JFK", Problem.other_airline, "ZZ417"),
    ("QX/08JAN27 LHR-JFK", Problem.bad_leg, "QX/08JAN27"),
    ("QX417/30FEB27 LHR-JFK", Problem.bad_leg, "QX417/30FEB27"),
    ("QX417/ LHR-JFK", Problem.bad_leg, "QX417/"),
    ("QX417/08JAN27", Problem.bad_leg, ""),
    ("QX417/08JAN27 LHRJFK", Problem.bad_leg, "LHRJFK"),
    ("QX417/08JAN27 LHR-JFK DIN Y 5", Problem.bad_leg, "DIN"),
    ("QX417/08JAN27 NEW", Problem.bad_leg, "NEW"),
    ("QX417/08JAN27 NEW LHR-JFK", Problem.bad_leg, "LHR-JFK"),
    ("QX417/08JAN27 LHR-JFK NEWS", Problem.bad_leg, "NEWS"),
    ("QX417/08JAN27 LHR-JFK NEW NEW", Problem.bad_leg, "NEW"),
    ("QX417/08JAN27 LHR-JFK NEW DIN Y 5", Problem.bad_leg, "DIN"),
    ("DIN Y 5 NEW", Problem.unknown_special, "NEW"),
  )

  expect order_with(meals) fails Refusal(refusal) and refusal == Refusal { problem, line: 3, word }
}

test "a message that doesn't hang together is refused" {
  expect order_with("DIN Y 5\nDIN Y 6") fails Refusal { problem: :repeated_count, line: 4, .. }
  expect order_with("END") fails Refusal { problem: :after_end, line: 4, .. }
  expect read_order(airline(), "ORDER A7\nDIN Y 5\nEND") fails Refusal {
    problem: :no_leg,
    line: 2,
    ..,
  }

  expect read_order(airline(), "AMD A7 1\nEND") fails Refusal { problem: :not_an_order, .. }
  expect read_amendment(airline(), "A7", "ORDER A7\nEND") fails Refusal {
    problem: :not_an_amendment,
    ..,
  }

  expect read_amendment(airline(), "A7", "AMD A8 1\nEND") fails Refusal {
    problem: :other_order,
    ..,
  }
}

test "a leg with no meals is refused on its own line, even if it had some earlier" {
  leg = "QX417/08JAN27 LHR-JFK{each("", " NEW")}"
  below = each("", "QX418/09JAN27 JFK-LHR\nDIN Y 5")
  expect order_with("DIN Y 5\n{leg}\n{below}") fails Refusal(refusal)
    and refusal == Refusal { problem: :no_meals, line: 4, word: "QX417/08JAN27" }
}

test "a message with no legs is refused at its END" {
  empty = Refusal { problem: :empty_message, line: 4, word: "" }
  expect read_order(airline(), "\nORDER A7\n \nend\n\n") fails Refusal(refusal) and refusal == empty
  expect read_amendment(airline(), "A7", "AMD A7 1\n\n\nEND") fails Refusal(refusal)
    and refusal == empty
}

test "a message that's cut short anywhere is refused" {
  message = "ORDER A7\nQX417/08JAN27 LHR-JFK\nDIN Y 210 VGML 12\nEND"
  expect read_order(airline(), message[..each(0..message.size)]) fails Refusal { .. }
}
