test read_count {
  "40"         => some(:bare(40))
  "=040"       => some(:signed(:replace(40)))
  "+3"         => some(:signed(:add(3)))
  "-3"         => some(:signed(:subtract(3)))
  "4294967295" => some(:bare(4_294_967_295))
}

test "a damaged count isn't read" {
  word = each(
    "",
    "+",
    "=-3",
    "+-3",
    "++3",
    "4O",
    "1.5",
    "1_000",
    "4294967296",
    "99999999999999999999999",
  )
  expect read_count(word) is none
}

test "each date of a leap year reads back" {
  first = read_date("1JAN28") else panic("it's a real date")
  last = read_date("31DEC28") else panic("it's a real date")
  expect "{first} {last}" == "2028-01-01 2028-12-31"
  for date in first.through(last) { expect read_date(write_date(date)) == date }
}

test "a date is written with two digits for its day and its year" {
  word = each("01JAN00", "29FEB00", "09SEP09", "31DEC99")
  expect write_date(read_date(word) else panic("it's a real date")) == word
}

test "each month has its usual name" {
  for at, name in "JAN FEB MAR APR MAY JUN JUL AUG SEP OCT NOV DEC".words().list() {
    expect read_date("01{name}27")?.month == at + 1
  }
}

test "an impossible date isn't read" {
  expect read_date(
    each("29FEB27", "00JAN27", "08JAX27", "08JAN", "08JAN2027", "+8JAN27", "8JÄN27", "éééé")
  ) is none
}

test read_flight_number {
  "417"   => some("417")
  "0417"  => some("417")
  "0417A" => some("417A")
  "A"     => none
  "417AA" => none
  ""      => none
}

test read_route {
  "LHR-JFK"     => some(("LHR", "JFK"))
  "LHRJFK"      => none
  "LH-JFK"      => none
  "LHR-JFK-LAX" => none
  "LHR-JF1"     => none
  "LH1-JFK"     => none
}
