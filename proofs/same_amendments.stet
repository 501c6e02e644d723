// Steps for the laws in proved.stet. They carry a fact over from one list of amendments to another
// that has the same ones.
part of proved

proof fn losses_carry_over(a: [Amendment], b: [Amendment], from: Int) {
  require agree_from(a, b, from)
  claim every number: Int { number < from or is_lost(a, number) == is_lost(b, number) } by {
    if number >= from {
      agreed_copies_carry_over(a, b, number)
      agreed_copies_carry_over(b, a, number)
    }
  }
}

proof fn last_cancels_carry_over(a: [Amendment], b: [Amendment], from: Int, leg: Leg) {
  require agree_from(a, b, from)
  claim every last in a {
    if last.number >= from and is_last_to_cancel(last, a, leg) {
      any same in b {
        is_last_to_cancel(same, b, leg)
          and same.number == last.number
          and same.says_cancel(leg) == last.says_cancel(leg)
      }
    }
  }

  words_carry_over(a, b, from, leg)
  words_carry_over(b, a, from, leg)
}

proof fn words_carry_over(a: [Amendment], b: [Amendment], from: Int, leg: Leg) {
  require agree_from(a, b, from)
  claim every amendment in a {
    amendment.number < from or any same in b { say_the_same_of(amendment, same, leg) }
  } by {
    if b.find(amendment) is some(at) { equal_amendments_say_the_same(amendment, b[at], leg) }
  }
}

spec fn say_the_same_of(a: Amendment, b: Amendment, leg: Leg) -> Bool {
  a.number == b.number
    and a.names(leg) == b.names(leg)
    and a.says_cancel(leg) == b.says_cancel(leg)
    and a.cancels(leg) == b.cancels(leg)
}

proof fn equal_amendments_say_the_same(a: Amendment, b: Amendment, leg: Leg) {
  claim if a == b { say_the_same_of(a, b, leg) }
}

proof fn agreed_copies_carry_over(a: [Amendment], b: [Amendment], number: Int) {
  require every amendment in a { amendment.number != number or b.has(amendment) }
  require every amendment in b { amendment.number != number or a.has(amendment) }
  claim if first_copy(a, number) is some(in_a) and not copies_differ(a, number) {
    first_copy(b, number) is some(in_b) and a[in_a] == b[in_b] and not copies_differ(b, number)
  }

  if first_copy(a, number) is some(in_a)
      and first_copy(b, number) is some(in_b)
      and not copies_differ(a, number) {
    prove every i in 0..b.size { b[i].number != number or a[in_a] == b[i] } by {
      if a.find(b[i]) is some(same) { amendment_equality_carries_over(a[same], a[in_a], b[i]) }
    }

    prove every i in 0..b.size { b[i].number != number or b[i] == b[in_b] } by {
      amendment_equality_carries_over(a[in_a], b[i], b[in_b])
    }
  }
}

// Equal Maps and Sets may hold their entries in different orders, so these have to be proved.
proof fn amendment_equality_carries_over(a: Amendment, b: Amendment, c: Amendment) {
  claim if a == b and a == c { b == c }

  equality_carries_over(a.instructions, b.instructions, c.instructions)
}

proof fn equality_carries_over(a: Instructions, b: Instructions, c: Instructions) {
  claim if a == b and a == c { b == c }

  if a == b and a == c {
    prove every slot, instruction in b { a.has(slot) and c.has(slot) }
    prove every slot, instruction in b { instruction == c[slot] } by {
      instruction_equality_carries_over(a[slot], instruction, c[slot])
    }
  }
}

proof fn instruction_equality_carries_over(a: Instruction, b: Instruction, c: Instruction) {
  claim if a == b and a == c { b == c }
}

proof fn equal_messages_have_equal_entries(
  a: Instructions,
  b: Instructions,
  slot: Slot,
  meal: Meal,
) {
  require a == b
  claim entry_for(a, slot, meal) == entry_for(b, slot, meal)
}
