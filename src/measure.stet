// Reads and writes what was measured with a tape. A length is held as a whole number of ticks,
// which are ten-thousandths of the user's unit. They give three decimals, and a gap may be half of
// one.

type Length = Decimal(4)

pub const ticks_per_unit = 10_000

// A few lengths of this size can be added up without overflow.
pub const max_ticks = 100_000_000_000_000 * ticks_per_unit

pub type Ticks = Int where 0 <= it <= max_ticks
pub type Step = Int where 1 <= it <= max_ticks

// The side of a grid square, and the least distance from a wall to the border's squares.
pub data Scale { step: Step, margin: Ticks }

pub type NumberError = malformed | too_large

pub fn parse(number: Str) -> Ticks {
  (whole, after_point) = number.cut('.')
  decimals = after_point else "0"
  if not are_digits(whole) or not are_digits(decimals) or decimals.size > 3 {
    fail NumberError.malformed
  }

  ticks = "{whole}{decimals.pad_end(4, '0')}".parse_digits(10) else fail NumberError.too_large
  Ticks.of(ticks) else fail NumberError.too_large
}

pub fn are_digits(text: Str) -> Bool {
  not text.is_empty() and text.bytes.all(byte => byte.is_digit())
}

pub fn describe(ticks: Int) -> Text { Length.units(ticks).text().without_trailing_zeros() }

// A length that's given on the command line.
pub data Measurement { ticks: Ticks }

Measurement is Shown {
  fn text(self) -> Text { describe(@ticks) }
}

pub Measurement is FromText {
  misfit = "must be a number such as 12 or 0.125, with three decimals at most, up to 10^14"

  fn read(text: Str) -> Measurement? {
    Measurement { ticks: parse(text) catch _ { return none } }
  }
}

test "a number is read exactly" {
  expect ["0", "12", "007.5", "0.001", "283.125", "100000000000000"].map(number => parse(number))
    == [0, 120_000, 75_000, 10, 2_831_250, max_ticks]
}

test "a number has digits on both sides of any point, and three decimals at most" {
  number = each("", ".", "1.", ".5", "1.0000", "1.2.3", "-1", "+1", "1e3", "1,5", " 1", "1_0", "٣")
  expect parse(number) fails NumberError.malformed
}

expect parse(each("100000000000000.001", "9".repeat(30))) fails NumberError.too_large

test "a length is written with no trailing zeros or point" {
  expect [0, 5, 45_625, 1_175_000, 1_000_000, -7_500].map(ticks => describe(ticks))
    == ["0", "0.0005", "4.5625", "117.5", "100", "-0.75"]
}
