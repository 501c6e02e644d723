// The counts of one cabin at one service, as the messages so far have left them.
import ./counts { Count, Entry, expected_after }

// One of a cabin's counts. The profile says whether its figure includes the special meals.
pub type Meal =
  | figure
  | special(Text)
  // Any special meal that no message in hand names, which a confirmation calls OTHERS.
  | other_special

// What one message says about one cabin.
pub data Instruction {
  figure: Entry? = none,
  specials: Map<Text, Entry> = Map(),
  // The message said ONLY, which restates each special meal that it doesn't name as 0.
  lists_every_special: Bool = false,
}

pub spec fn Instruction.entry(self, meal: Meal) -> Entry? {
  match meal {
    :figure => @figure
    :special(code) if @specials.has(code) => @specials[code]
    :special(_) | :other_special => if @lists_every_special { Entry.replace(0) } else { none }
  }
}

pub fn Instruction.replaces_a_count(self) -> Bool {
  @lists_every_special
    or @figure is some(:replace(_))
    or @specials.any((_, entry) => entry is :replace(_))
}

pub data Tally {
  figure: Count,
  specials: Map<Text, Count>,
  // A missing amendment may have ordered a special meal that no other message mentions.
  may_have_other_specials: Bool,
}

pub fn Tally.empty() -> Tally {
  Tally { figure: :known(0), specials: Map(), may_have_other_specials: false }
}

pub fn Tally.blocked() -> Tally {
  Tally { figure: :blocked, specials: Map(), may_have_other_specials: true }
}

pub fn Tally.special(self, code: Str) -> Count {
  @specials.get(code) else if @may_have_other_specials { :blocked } else { :known(0) }
}

pub spec fn Tally.count(self, meal: Meal) -> Count {
  match meal {
    :figure => @figure
    :special(code) => @special(code)
    :other_special => if @may_have_other_specials { :blocked } else { :known(0) }
  }
}

pub fn Tally.apply(edit self, instruction: Instruction) {
  claim every meal: Meal {
    @count(meal).exact() == expected_after((old self).count(meal).exact(), instruction.entry(meal))
  }

  if instruction.figure is some(entry) { @figure = @figure.after(entry) }
  @apply_to_specials(instruction.specials)
  if instruction.lists_every_special {
    @specials.retain((code, _) => instruction.specials.has(code))
    @may_have_other_specials = false
  }
}

fn Tally.apply_to_specials(edit self, entries: Map<Text, Entry>) {
  claim @figure == old @figure and @may_have_other_specials == old @may_have_other_specials
  claim every code: Text {
    @specials.has(code) == ((old @specials).has(code) or entries.has(code))
  }

  claim every code: Text {
    @special(code).exact() == expected_after((old self).special(code).exact(), entries.get(code))
  }

  for code, entry in entries {
    invariant @figure == old @figure and @may_have_other_specials == old @may_have_other_specials
    invariant every other: Text {
      if entries.has(other) and not _rest.has(other) {
        @specials.has(other)
          and @specials[other].exact()
            == expected_after((old self).special(other).exact(), entries[other])
      } else {
        @specials.get(other) == (old @specials).get(other)
      }
    }

    @specials[code] = @special(code).after(entry)
  }
}
