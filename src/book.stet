// Works out every count of an order, by applying its amendments in the order of their numbers.
import ./counts { ExactCount, Entry, expected_after }
import ./inbox { Amendment, Inbox, copies_differ, first_copy }
import ./restatements { Restatements }
import ./slots { Instructions, Slot }
import ./tally { Meal, Tally }

pub spec fn entry_for(instructions: Instructions, slot: Slot, meal: Meal) -> Entry? {
  (try instructions.get(slot)).entry(meal)
}

// What one count should be after amendment `through`. This is the rule that the code is proved to
// follow, and that the laws in proved.stet are about.
pub spec fn expected(
  order: Instructions,
  amendments: [Amendment],
  through: Int,
  slot: Slot,
  meal: Meal,
) -> ExactCount {
  if through <= 0 {
    return expected_after(:known(0), entry_for(order, slot, meal))
  }

  first = first_copy(amendments, through) else return :blocked
  if copies_differ(amendments, through) { return :blocked }
  entry = entry_for(amendments[first].instructions, slot, meal)
  if amendments[first].restates(slot.leg) { return expected_after(:known(0), entry) }
  expected_after(expected(order, amendments, through - 1, slot, meal), entry)
}

// Whether the order, or any copy of an amendment up to `through`, mentions this cabin.
pub spec fn is_mentioned(
  order: Instructions,
  amendments: [Amendment],
  through: Int,
  slot: Slot,
) -> Bool {
  order.has(slot) or any amendment in amendments {
    amendment.number <= through and amendment.instructions.has(slot)
  }
}

pub data Book {
  tallies: Map<Slot, Tally>,
  // The last amendment that's missing or disputed, or 0.
  last_lost: Size,
  restatements: Restatements,
}

// A lost amendment may have ordered for any cabin, even one that no other message mentions, unless
// its leg has been restated since.
fn Book.starts_blocked(self, slot: Slot) -> Bool { @last_lost > @restatements.last(slot.leg) }

pub fn Book.tally(self, slot: Slot) -> Tally {
  @tallies.get(slot) else if @starts_blocked(slot) { Tally.blocked() } else { Tally.empty() }
}

pub fn replay(order: Instructions, amendments: [Amendment], inbox: Inbox, through: Size) -> Book {
  proved require inbox.describes(amendments)
  proved require every amendment in amendments { amendment.number <= through }
  claim result.restatements.describes(amendments)
  claim every slot: Slot, meal: Meal {
    result.tally(slot).count(meal).exact() == expected(order, amendments, through, slot, meal)
  }

  claim every slot: Slot {
    result.tallies.has(slot) == is_mentioned(order, amendments, through, slot)
  }

  last_lost = inbox.last_lost(through)
  var book = Book { tallies: Map(), last_lost, restatements: Restatements.of(amendments, inbox) }
  spec restatements = book.restatements
  if last_lost == 0 {
    book.apply(0, order)
  } else {
    // No number from before the loss can be trusted, but the kitchen has to see what's blocked.
    book.list(order)
    for at, amendment in amendments {
      invariant book.last_lost == last_lost and identical(book.restatements, restatements)
      invariant book.is_unstarted()
      invariant every slot: Slot {
        book.tallies.has(slot) == is_mentioned(order, amendments[..at], last_lost, slot)
      }

      if amendment.number <= last_lost { book.list(amendment.instructions) }
    }
  }

  for number in last_lost + 1..through + 1 {
    invariant identical(book.restatements, restatements)
    invariant every slot: Slot {
      book.tallies.has(slot) == is_mentioned(order, amendments, number - 1, slot)
    }

    invariant every slot: Slot, meal: Meal {
      book.tally(slot).count(meal).exact()
        == if number <= restatements.last(slot.leg) {
          :known(0)
        } else {
          expected(order, amendments, number - 1, slot, meal)
        }
    }

    book.apply(number, amendments[inbox.first_copies[number]].instructions)
  }

  book
}

// A message from before a leg's last restatement only lists the leg's cabins.
fn Book.apply(edit self, number: Int, instructions: Instructions) {
  claim @last_lost == old @last_lost and identical(@restatements, old @restatements)
  claim every slot: Slot {
    @tallies.has(slot) == ((old @tallies).has(slot) or instructions.has(slot))
  }

  claim every slot: Slot, meal: Meal {
    @tally(slot).count(meal).exact()
      == if number < @restatements.last(slot.leg) {
        (old self).tally(slot).count(meal).exact()
      } else {
        expected_after(
          (old self).tally(slot).count(meal).exact(),
          entry_for(instructions, slot, meal),
        )
      }
  }

  for slot, instruction in instructions {
    invariant every other: Slot {
      @tallies.has(other)
        == ((old @tallies).has(other) or (instructions.has(other) and not _rest.has(other)))
    }

    invariant every other: Slot, meal: Meal {
      @tally(other).count(meal).exact()
        == if _rest.has(other) or number < @restatements.last(other.leg) {
          (old self).tally(other).count(meal).exact()
        } else {
          expected_after(
            (old self).tally(other).count(meal).exact(),
            entry_for(instructions, other, meal),
          )
        }
    }

    if not @tallies.has(slot) { @tallies[slot] = @tally(slot) }
    if number >= @restatements.last(slot.leg) { @tallies[slot].apply(instruction) }
  }
}

// Each count is still as it starts, which is blocked or 0.
spec fn Book.is_unstarted(self) -> Bool {
  every slot, tally in @tallies {
    if @starts_blocked(slot) {
      tally.figure is :blocked
        and tally.may_have_other_specials
        and every _, count in tally.specials { count is :blocked }
    } else {
      tally == Tally.empty()
    }
  }
}

// Lists the cabins of a message from before a loss, without applying it.
fn Book.list(edit self, instructions: Instructions) {
  proved require @is_unstarted()
  claim @is_unstarted()
  claim @last_lost == old @last_lost and identical(@restatements, old @restatements)
  claim every slot: Slot {
    @tallies.has(slot) == ((old @tallies).has(slot) or instructions.has(slot))
  }

  for slot, instruction in instructions {
    if @starts_blocked(slot) {
      edit tally = @tallies.get_or_insert(slot, Tally.blocked())
      for code, _ in instruction.specials { tally.specials[code] = :blocked }
    } else {
      @tallies[slot] = Tally.empty()
    }
  }
}
