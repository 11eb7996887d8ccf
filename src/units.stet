// The units that the whole program counts in, and how they're written.

// An amount of work, in quarter hours. It has to fit in a 16-bit lane.
pub type Quarters = u16

// The sum of the first `count` amounts, or of all of them if there are fewer.
pub spec fn total(amounts: [Quarters], count: Int) -> Int {
  claim result >= 0

  if count <= 0 { 0 } else { total(amounts, count - 1) + (amounts.get(count - 1) else 0) }
}

// The quarter hours that are free on one day.
pub type DailyQuarters = u16 where it <= whole_day

pub const whole_day = 24 * 4

// A day, counted from the first day of the plan.
pub type Day = u16

// A chance, in hundredths of a percent.
pub type Chance = Int where 0 <= it <= certain

pub const certain = 10_000

// A share of a job, which leaves some of it.
pub type Percent = Int where 1 <= it <= 100

type Hundredths = Decimal(2)

// Reads hours such as "6" or "1.25". Anything between two quarter hours is refused, since rounding
// it either way would change what the user wrote.
pub fn parse_hours(text: Str) -> Quarters? {
  hundredths = (try Hundredths.read(text)).units
  if hundredths % 25 != 0 { return none }
  Quarters.of(hundredths / 25)
}

pub fn hours_text(quarters: Size) -> Text {
  "{Hundredths.units(quarters * 25).text().without_trailing_zeros()}"
}

// Reads a percentage such as "90%" or "99.5%". The sign is required, so that 0.9 can't be misread.
pub fn parse_chance(text: Str) -> Chance? {
  Chance.of((try Hundredths.read(try text.strip_suffix("%"))).units)
}

pub fn chance_text(chance: Chance) -> Text {
  "{Hundredths.units(chance).text().without_trailing_zeros()}%"
}

test parse_hours {
  "6"        => 24
  "0.25"     => 1
  "1.5"      => 6
  "0"        => 0
  "16383.75" => 65_535
  "16384"    => none
  "1.1"      => none
  "1.251"    => none
  "-1"       => none
  "six"      => none
}

test hours_text {
  1      => "0.25"
  2      => "0.5"
  40     => "10"
  65_535 => "16383.75"
}

test parse_chance {
  "90%"     => 9000
  "99.99%"  => 9999
  "100%"    => certain
  "100.01%" => none
  "0.001%"  => none
  "-1%"     => none
  "0.9"     => none
}

test "a chance reads back as it's written" (chance: Chance) {
  expect parse_chance(chance_text(chance)) == chance
}
