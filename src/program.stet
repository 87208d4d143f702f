// The maker's program: which machines and parts it covers, and its limits.
import json { Json }
import time { Date }
import ./meter { Hours }
import ./money { Amount }
import ./spelling { key_of }

pub type Name = Text where not it.is_blank(), "can't be blank"
pub type Months = Int where it >= 0

pub data Program is Json {
  name: Name,
  serials: List<SerialRange>,
  hour_limit: Hours,
  month_limit: Months? = none,  // Counted from the machine's first delivery.
  cap: Amount? = none,          // The most that the maker pays for one failure, goodwill included.
  whole_dollars: Bool = false,  // Whether what's owed is rounded up.
  parts: PartsLists,
}

pub type DigitCount = Int where it >= 1

// The serial numbers that are the prefix and then a number from first to last.
pub data SerialRange is Json {
  prefix: Text = "",
  first: u64,
  last: u64,
  digits: DigitCount? = none,  // Exactly how many follow the prefix, leading zeros included.
}
  where first <= last, "first is above last",
    not (digits is some(count) and "{last}".size > count),
    "last has more digits than `digits` allows",
    // Hyphens and leading zeros mean nothing, so M70-1234 would pass for number 1234 of the M7.
    digits is not none or not ends_in_digit(prefix),
    "its prefix ends in a digit, so give `digits`, the number of digits that follow it"

fn ends_in_digit(prefix: Str) -> Bool { key_of(prefix).bytes.last() is some('0'..='9') }

pub data PartsLists is Json {
  covered: List<Name>,                // The parts whose failure the program is about.
  resulting_damage: List<Name> = [],  // The parts that such a failure can ruin.
  supplies: List<Name> = [],          // The oil, seals and fasteners that the repair uses up.
  routine: List<Name> = [],           // The parts that are replaced in routine service.
}

pub type Listing = covered | resulting_damage | supplies | routine | unlisted

// Finds the list that a part is on.
pub type Catalog { listings: Map<Text, Listing> }

pub data PartOnTwoLists { number: Text }

pub fn Program.covers_serial(self, serial: Str) -> Bool {
  key = key_of(serial)
  @serials.any(range => {
    digits = key.strip_prefix(key_of(range.prefix)) else return false
    (range.digits is none or range.digits == digits.size)
      and digits.to_u64() is some(number)
      and range.first <= number <= range.last
  })
}

// Returns the last day that's covered, or none if coverage doesn't end within the calendar.
pub fn Program.last_day(self, delivered_on: Date) -> Date? {
  delivered_on.plus_months(try @month_limit)
}

spec fn is_among(key: Str, numbers: [Name]) -> Bool {
  any number in numbers { key_of(number) == key }
}

pub fn Catalog.new(lists: PartsLists) -> Catalog {
  // A part is found on just the list that the program has it on, or else is unlisted.
  claim if succeeds {
    every number: Text {
      key = key_of(number)
      listing = result.listing(number)
      (listing == :covered) == is_among(key, lists.covered)
        and (listing == :resulting_damage) == is_among(key, lists.resulting_damage)
        and (listing == :supplies) == is_among(key, lists.supplies)
        and (listing == :routine) == is_among(key, lists.routine)
    }
  }

  var catalog = Catalog { listings: Map() }
  catalog.add(lists.covered, :covered)
  catalog.add(lists.resulting_damage, :resulting_damage)
  catalog.add(lists.supplies, :supplies)
  catalog.add(lists.routine, :routine)
  catalog
}

fn Catalog.add(edit self, numbers: [Name], listing: Listing) {
  claim if succeeds {
    every key: Text {
      before = (old @listings).get(key)
      if is_among(key, numbers) {
        @listings.get(key) == listing and (before is none or before == listing)
      } else {
        @listings.get(key) == before
      }
    }
  }

  for number in numbers {
    if @listings.get_or_insert(key_of(number), listing) != listing {
      fail PartOnTwoLists { number }
    }
  }
}

pub fn Catalog.listing(self, number: Str) -> Listing {
  @listings.get(key_of(number)) else :unlisted
}
