// Works out a count from a percentage. No float is used, since one would put 29% of 50 just under
// its exact half.
import unicode
import ./score { Successes, Tries }

pub const max_decimals = 6

type Exact = Decimal(6)

// A percentage is kept in millionths of one percent.
const whole = 100_000_000

pub type Percentage = Int where 0 <= it <= whole

pub fn percentage_in(cell: Str) -> Percentage? {
  number = without_percent_sign(cell)
  (units, rest) = number.cut('.')
  decimals = rest else ""
  is_plain = units.bytes.all(it => it.is_digit()) and decimals.bytes.all(it => it.is_digit())
  if not is_plain or decimals.size > max_decimals { return none }
  Percentage.of((try Exact.read(number)).units)
}

// The count is within a half of that share of the tries, and an exact half has gone up.
pub spec fn is_nearest_count(cell: Str, tries: Int, count: Int) -> Bool {
  percentage = Exact.read(without_percent_sign(cell)) else return false
  excess_in_millionths = count * 100 * 1_000_000 - tries * percentage.units
  -50_000_000 < excess_in_millionths <= 50_000_000
}

fn without_percent_sign(cell: Str) -> Str { unicode.trim(cell.strip_suffix("%") else cell) }

pub fn nearest_count(tries: Tries, percentage: Percentage) -> Successes {
  // Rounding never gives a place more than it tried for, or spoils a clean sheet or a full house.
  claim result <= tries
  claim if percentage == 0 { result == 0 }
  claim if percentage == 100 * 1_000_000 { result == tries }
  claim never panics

  (tries * percentage + whole / 2) / whole
}
