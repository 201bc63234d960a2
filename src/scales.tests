type Digits = Int where 1 <= it <= 999_999_999
type Power = Int where -30 <= it <= 30

// A number as an archive would write it. Few decimals are exact in binary.
fn decimal(digits: Int, power: Int) -> F64 { "{digits}e{power}".to_float() else panic("a number") }

test "whatever a scale's digits, exactly 5% from it passes, and a little more doesn't" (
  digits: Digits,
  power: Power,
) {
  span = Span { start: 0, end: 1 }
  for sign in [1, -1] {
    var scales = Scales.new()
    scales.add(span, decimal(sign * digits, power))
    for (thousandths, outward) in [(1050, 1), (950, -1)] {
      limit = digits * thousandths
      expect scales.disputed(span, decimal(sign * limit, power - 3)) == []
      expect scales.disputed(span, decimal(sign * (limit + outward), power - 3)) == [span]
    }
  }
}
