fn over(numerator: i128, denominator: i128) -> Fraction {
  Fraction { numerator: whole(numerator), denominator: whole(denominator) }
}

test "money is rounded to the nearest cent, and a tie goes up" {
  expect "{over(0, 7).to_money()}" == "0.00"
  expect "{over(4_999, 1_000_000).to_money()}" == "0.00"
  expect "{over(5, 1_000).to_money()}" == "0.01"
  expect "{over(25, 1_000).to_money()}" == "0.03"
  expect "{over(99_995, 1_000).to_money()}" == "100.00"
}

test "a fraction is shown to a number of places" {
  expect over(2, 3).to_fixed(6) == "0.666667"
  expect over(25, 2).to_fixed(1) == "12.5"
  expect over(25, 2).to_fixed(0) == "13"
}

test "a fraction is shown exactly, in lowest terms" {
  expect over(0, 3_600).mixed() == "0"
  expect over(7_200, 3_600).mixed() == "2"
  expect over(1_200, 3_600).mixed() == "1/3"
  expect over(45_000, 3_600).mixed() == "12 1/2"
  expect over(45_000, 3_600).lowest_terms() == (whole(25), whole(2))
  expect over(0, 3_600).lowest_terms() == (whole(0), whole(1))
}

test "a product can be wider than any fixed-size integer" {
  expect "{product(i128.max_value(), 10)}" == "1701411834604692317316873037158841057270"
}

test "fractions are added, subtracted and compared" {
  expect over(1, 3).add(over(1, 3)).add(over(1, 2)).mixed() == "1 1/6"
  expect over(1, 2).checked_sub(over(1, 3))?.mixed() == "1/6"
  expect over(1, 3).checked_sub(over(1, 2)) is none
  expect over(1, 3).is_less(over(1, 2)) and not over(1, 2).is_less(over(2, 4))
}

type Divisor = Int where 1 <= it <= 16

// Every Divisor divides it.
const common_multiple = 720_720

// So a step takes no longer for the steps that came before it.
test "a running total is exact, and keeps within a common denominator of its terms" (
  terms: List<(Bool, u32, Divisor)>,
) {
  var total = Fraction.zero(), parts: i128 = 0
  for (subtracts, top, bottom) in terms {
    change = i128(top) * (common_multiple / bottom)
    if subtracts {
      difference = total.checked_sub(over(top, bottom))
      expect (difference is none) == (change > parts)
      total = difference else continue
      parts -= change
    } else {
      total = total.add(over(top, bottom))
      parts += change
    }

    expect total.mixed() == over(parts, common_multiple).mixed()
    expect whole(common_multiple).div_rem(total.denominator)?.remainder == Nat.zero()
  }
}

test "every way of comparing two fractions goes by their values" (scales: (u64, u64)) {
  (m, n) = (i128(scales.0) + 1, i128(scales.1) + 1)
  terms = [1, 2, 6].flat_map(bottom => List.filled_by(4, top => (top, bottom)))
  for (x, p) in terms {
    for (y, q) in terms {
      (a, b) = (over(m * x, m * p), over(n * y, n * q))
      same = x * q == y * p
      expect (a == b) == same and [a].has(b) == same
      expect (a.lowest_terms() == b.lowest_terms()) == same
      expect (a.mixed() == b.mixed()) == same
      expect (a.is_less(b) or b.is_less(a)) != same
      expect (a.checked_sub(b) == Fraction.zero()) == same
    }
  }
}

test "what's shown exactly reads back as the same number" (top: u64, bottom: u32) {
  denominator = i128(bottom) + 1
  var rest = i128(top)
  for word in over(top, denominator).mixed().words() {
    (above, below) = word.cut('/')
    divisor = i128.parse(below else "1")
    expect denominator % divisor == 0
    rest -= i128.parse(above) * (denominator / divisor)
  }

  expect rest == 0
}

test "an amount is shown with all of its cents" (cents: u64) {
  expect "{Money { cents: whole(cents) }}" == "{cents / 100}.{Int(cents % 100).zero_pad(2)}"
}
