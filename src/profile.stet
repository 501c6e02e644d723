// What differs from one airline's orders to another's.
import ./trays { SpecialRule }

// What a number with no sign means in an amendment. One with +, - or = always means what it says.
pub type AmendmentStyle = changes | replacements

// Codes may be in either case. One that isn't listed is refused, so that a typing slip can't order
// meals for a cabin that doesn't exist while the real cabin goes without.
pub data Profile {
  // What the airline's flight numbers begin with.
  airline: Text,
  special_rule: SpecialRule,
  amendment_style: AmendmentStyle,
  // A confirmation lists services and cabins in these orders. CREW needn't be listed.
  services: List<Text>,
  cabins: List<Text>,
  specials: List<Text>,
}

pub fn find_code(codes: [Text], word: Str) -> Int? {
  codes.find_where(code => code.equals_no_case_ascii(word))
}

// The code as the profile first lists it. Callers look results up by their own codes, so this is
// the spelling to keep, and not the message's.
pub fn spelling_in(codes: [Text], word: Str) -> Str? { codes[try find_code(codes, word)][..] }
