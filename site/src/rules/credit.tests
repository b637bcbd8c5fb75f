fn amount(text: Str) -> Amount { read_amount(text) else panic("that's an amount") }

fn converted(text: Str, full_year: Str) -> Int {
  unit = FullYear.of(amount(full_year)) else panic("that's a full year")
  convert(amount(text), unit) else panic("that fits on a line")
}

test "a figure is read as a decimal, a fraction or a mixed number" {
  expect ["5", "2.50", ".125", "1/3", " 1 1/2 ", "5.0000"].map(text => amount_text(amount(text)))
    == ["5", "2 1/2", "1/8", "1/3", "1 1/2", "5"]
}

test "a figure that can't be held exactly is refused" {
  text = each("", ".", "0", "-1", "1/0", "1/7", "0.0001", "1001", "1 2", "1.2.3", "half", "1e2")
  expect read_amount(text) is none
}

expect read_amount("99999999999999999999") is none

test "thirds and halves add up with nothing lost" {
  third = converted("0.5", "1.5")
  expect credit_text(third * 3) == "1"
  expect credit_phrase(third + converted("5", "10")) == "5/6 credit"
  expect credit_phrase(third * 7) == "2 1/3 credits"
  expect credit_phrase(0) == "0 credits"
}

test "the usual units all convert" {
  unit = each("1", "1.25", "1.5", "2", "2.5", "3", "4", "5", "6", "7.5", "10", "15", "110", "120")
  expect converted(unit, unit) == one_credit
}

test "only a rounded third is restored" {
  figures = ["0.33", "0.34", "0.667", "3.333", "0.3", "0.35", "0.5"]
  expect figures.map(text => amount_text(restore_thirds(amount(text))))
    == ["1/3", "1/3", "2/3", "3 1/3", "3/10", "7/20", "1/2"]
}

test "of all the figures with three decimals, just eight are thirds" {
  whole = each(0, 3)
  restored = List.filled_by(999, at => at + 1).filter_map(thousandths => {
    typed = amount("{whole}.{thousandths.zero_pad(3)}")
    thirds = (restore_thirds(typed) - whole * ticks_per_unit) / 1000
    if restore_thirds(typed) == typed { none } else { some((thousandths, thirds)) }
  })

  expect restored
    == [(330, 1), (333, 1), (334, 1), (340, 1), (660, 2), (666, 2), (667, 2), (670, 2)]
}

test "grade points are written in lowest terms" {
  expect [0, 5, 37, 120].map(tenths => tenths_text(tenths * one_credit))
    == ["0", "1/2", "3 7/10", "12"]
}

test "a full-year course can be any whole number up to 16" {
  unit = "{each(1..17)}"
  expect credit_text(converted("1", unit)) == if unit == "1" { "1" } else { "1/{unit}" }
}

test "an amount reads back as it's written" (ticks: Amount) {
  expect read_amount(amount_text(ticks)) == ticks
}

test "a requirement is read exactly, may be blank or 0, and is otherwise refused" {
  for (text, ticks) in [
    ("", 0), (" ", 0), ("0", 0), ("0.0", 0), (" 3.5 ", 10500), ("3 1/2", 10500), ("1/3", 1000),
    ("0.33", 990),
  ] {
    expect read_required(text) == ticks
  }

  for text in ["-1", "two", "1/0", "0/0", "1/7", "0.3333", "1,5", "1e2", "+1", ".", "1001"] {
    expect read_required(text) is none
  }
}
