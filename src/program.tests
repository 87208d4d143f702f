import ./samples { date, gearbox_program }

fn is_covered(serial: Str) -> Bool { gearbox_program().covers_serial(serial) }

test is_covered {
  "GX1000"                 => true
  "GX1999"                 => true
  " gx-01 500"             => true
  "GX999"                  => false
  "GX2000"                 => false
  "GX15000"                => false
  "GX15A0"                 => false
  "GX+1500"                => false
  "GY1500"                 => false
  "1500"                   => false
  "GX"                     => false
  "GX99999999999999999999" => false
}

test "coverage runs to the anniversary of delivery" {
  limited = Program { ..gearbox_program(), month_limit: 60 }
  expect limited.last_day(date("2020-03-01")) == date("2025-03-01")
  expect limited.last_day(date("2020-02-29")) == date("2025-02-28")
  expect limited.last_day(date("9998-01-01")) is none
  expect Program { ..limited, month_limit: Int.max_value() }.last_day(date("2020-03-01")) is none
  expect gearbox_program().last_day(date("2020-03-01")) is none
}

test "a part is found however its number is typed" {
  catalog = Catalog(gearbox_program().parts)
  expect ["gear-box", "PUMP ", "oil", "Filter", "TIRE"].map(number => catalog.listing(number))
    == [Listing.covered, :resulting_damage, :supplies, :routine, :unlisted]
}

test "a part may be repeated on one list, but can't be on two" {
  expect Catalog(PartsLists { covered: ["A-1", "A1"] }).listing("a1") == :covered
  expect Catalog(PartsLists { covered: ["A-1"], routine: ["a1"] }) fails PartOnTwoLists {
    number: "a1",
  }
}
