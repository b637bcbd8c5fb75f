// Credits, as exact fractions. They all have one denominator, so adding them is adding whole
// numbers, and nothing is ever rounded.
import ./figure

// A transcript's figure is counted in 3000ths, which hold three decimals as well as thirds.
pub const ticks_per_unit = 3000
pub const max_units = 1000

// Every whole number up to 16 divides this, and so do round figures such as 20, 100 and 120.
const common_multiple = 3_603_600

// The common denominator. A "grain" is one of these parts of a credit.
pub const one_credit = ticks_per_unit * common_multiple
pub const max_credits_per_line = 10

// An amount in a school's own units, in ticks.
pub type Amount = Int where 1 <= it <= max_units * ticks_per_unit

// What a school gives for a course that lasts all year, in ticks.
pub type FullYear = Int where 1 <= it <= max_units * ticks_per_unit and one_credit % it == 0

// What one line of a transcript is worth, in grains. A full-year course is one credit.
pub type Credit = Int where 1 <= it <= max_credits_per_line * one_credit

// Returns none if that's more than a line can be worth.
pub fn convert(amount: Amount, full_year: FullYear) -> Credit? {
  claim if result is some(credit) { credit * full_year == amount * one_credit }
  claim (result is none) == (amount > max_credits_per_line * full_year)

  Credit.of(amount * (one_credit / full_year))
}

data MixedNumber { whole: Int, numerator: Int, denominator: Int }

fn mixed_number(numerator: Int, denominator: Int) -> MixedNumber {
  require numerator >= 0 and denominator > 0
  claim 0 <= result.numerator < result.denominator
  claim (result.whole * result.denominator + result.numerator) * denominator
    == numerator * result.denominator

  rest = numerator % denominator
  divisor = rest.gcd(denominator)
  MixedNumber {
    whole: numerator / denominator,
    numerator: rest / divisor,
    denominator: denominator / divisor,
  }
}

fn MixedNumber.text(self) -> Text {
  if @numerator == 0 { return "{@whole}" }
  fraction = "{@numerator}/{@denominator}"
  if @whole == 0 { fraction } else { "{@whole} {fraction}" }
}

// Writes a number of grains in lowest terms, as in "2 5/6".
pub fn credit_text(grains: Int) -> Text { mixed_number(grains, one_credit).text() }

// The same with its noun, as in "1/2 credit" or "2 credits".
pub fn credit_phrase(grains: Int) -> Text {
  noun = if 0 < grains <= one_credit { "credit" } else { "credits" }
  "{credit_text(grains)} {noun}"
}

// Writes grade points, which are counted in tenths of a grain.
pub fn tenths_text(tenths: Int) -> Text { mixed_number(tenths, 10 * one_credit).text() }

pub fn amount_text(amount: Amount) -> Text { mixed_number(amount, ticks_per_unit).text() }

// Reads "5", "2.5", ".25", "1/3" or "1 1/2". Returns none for a figure that it can't hold exactly.
pub fn read_amount(text: Str) -> Amount? {
  claim if result is some(ticks) { figure.spells(text, ticks) }

  // Only a very long figure can be refused although it's an amount.
  claim every ticks: Amount {
    if text.size <= 9 and figure.spells(text, ticks) { result == ticks }
  }

  Amount.of(try read_ticks(text))
}

// The credit that graduation requires in an area, in ticks of a full-year course.
pub type Required = Int where 0 <= it <= max_units * ticks_per_unit

// Reads a figure as `read_amount` does, except that it may be 0 or blank.
pub fn read_required(text: Str) -> Required? {
  claim if text.is_blank() {
    result == 0
  } else if result is some(ticks) {
    figure.spells(text, ticks)
  }

  claim every ticks: Required {
    if not text.is_blank() and text.size <= 9 and figure.spells(text, ticks) { result == ticks }
  }

  if text.is_blank() { 0 } else { Required.of(try read_ticks(text)) }
}

fn read_ticks(text: Str) -> Int? {
  claim if result is some(ticks) { figure.spells(text, ticks) }
  claim every ticks: Int {
    if text.size <= 9 and figure.spells(text, ticks) { result == ticks }
  }

  match text.words().list() {
    [word] => if word.has('/') { try read_fraction(word) } else { try read_decimal(word) }
    [whole, fraction] => (try read_digits(whole)) * ticks_per_unit + (try read_fraction(fraction))
    else => none
  }
}

fn read_fraction(text: [u8]) -> Int? {
  claim if result is some(ticks) { figure.is_fraction(text, ticks) }
  claim every ticks: Int {
    if text.size <= 9 and figure.is_fraction(text, ticks) { result == ticks }
  }

  (numerator, denominator) = text.cut('/')
  exact_ticks(try read_digits(numerator), try read_digits(try denominator))
}

fn read_decimal(text: [u8]) -> Int? {
  claim if result is some(ticks) { figure.is_decimal(text, ticks) }
  claim every ticks: Int {
    if text.size <= 9 and figure.is_decimal(text, ticks) { result == ticks }
  }

  (whole, some(decimals)) = text.cut('.') else return exact_ticks(try read_digits(text), 1)
  proof figure.digits_join(whole, decimals)
  digits = try read_digits(concat([whole, decimals]))
  exact_ticks(digits, 10.pow(decimals.size))
}

fn read_digits(text: [u8]) -> Int? {
  claim (result is not none) == (0 < text.size <= 9 and figure.are_digits(text))
  claim if result is some(number) { number == value_of_digits(text, 10) }

  if text.size > 9 { none } else { text.parse_digits(10) }
}

fn exact_ticks(numerator: Int, denominator: Int) -> Int? {
  claim if result is some(ticks) { ticks * denominator == numerator * ticks_per_unit }
  claim every ticks: Int {
    if denominator > 0 and ticks * denominator == numerator * ticks_per_unit { result == ticks }
  }

  scaled = numerator * ticks_per_unit
  if denominator > 0 and scaled % denominator == 0 { scaled / denominator } else { none }
}

// A transcript can't print a third, so it prints 0.33, 0.34 or 0.667. Returns the thirds that such
// a figure stands for, and any other figure as it is.
pub fn restore_thirds(amount: Amount) -> Amount {
  claim (result - amount).abs() * 100 < ticks_per_unit
  claim result == amount or figure.is_rounded_third(amount, result)

  rest = amount % ticks_per_unit
  thousandths = rest * 1000 / ticks_per_unit
  match thousandths {
    330 | 333 | 334 | 340 => amount - rest + ticks_per_unit / 3
    660 | 666 | 667 | 670 => amount - rest + ticks_per_unit * 2 / 3
    else => amount
  }
}
