// What a typed figure of credit means, for the claims in credit.stet. Nothing here ever runs.
import ./credit { ticks_per_unit }

// Says whether the text is a decimal, a fraction or a mixed number that comes to just so many
// ticks.
pub spec fn spells(text: [u8], ticks: Int) -> Bool {
  match text.word_list() {
    [word] => is_decimal(word, ticks) or is_fraction(word, ticks)
    [whole, fraction] =>
      are_digits(whole) and is_fraction(fraction, ticks - value(whole) * ticks_per_unit)
    else => false
  }
}

pub spec fn is_decimal(text: [u8], ticks: Int) -> Bool {
  (whole, rest) = text.cut('.')
  decimals = rest else []
  scale = 10.power(decimals.size)
  whole.size + decimals.size > 0
    and are_digits(whole)
    and are_digits(decimals)
    and ticks * scale == (value(whole) * scale + value(decimals)) * ticks_per_unit
}

pub spec fn is_fraction(text: [u8], ticks: Int) -> Bool {
  (above, some(below)) = text.cut('/') else return false
  above.size > 0
    and are_digits(above)
    and are_digits(below)
    and value(below) > 0
    and ticks * value(below) == value(above) * ticks_per_unit
}

// `exact` is a third or two past a whole number, and less than a hundredth from what was typed.
pub spec fn is_rounded_third(typed: Int, exact: Int) -> Bool {
  exact * 3 % ticks_per_unit == 0
    and exact % ticks_per_unit != 0
    and (exact - typed).abs() * 100 < ticks_per_unit
}

pub spec fn are_digits(text: [u8]) -> Bool {
  every byte in text { '0' <= byte <= '9' }
}

spec fn value(digits: [u8]) -> Int { value_of_digits(digits, 10) }

pub proof fn digits_join(first: [u8], second: [u8]) {
  claim value(first + second) == value(first) * 10.power(second.size) + value(second)

  if second.size > 0 { digits_join(first, second[..second.size - 1]) }
}
