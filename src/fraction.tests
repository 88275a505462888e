type Denominator = u8 where it > 0

test "reads whole numbers, decimals and fractions" {
  expect parse("2") == of(2)
  expect parse(each("1.5", "3/2", "6/4", "1 1/2", " 1  1/2 ")) == of(3, 2)
  expect parse(each("0.1", ".1", ".100")) == of(1, 10)
  expect parse("0") == of(0)
}

test "refuses what isn't one exact number" {
  expect parse(each("", ".", "1.", "1/0", "/2", "1/", "1/2/3", "1.5/2", "1..2", "1e3")) is none
  expect parse(each("-1", "+1", "1-2", "1-1/2", "1,5", "1 2", "1 3/2", "1.5 1/2", "½")) is none
}

test "arithmetic gives lowest terms" (a: u8, b: Denominator, c: Denominator, d: Denominator) {
  (left, right) = (of(a, b), of(c, d))
  expect left.plus(right) == of(u64(a) * d + u64(c) * b, u64(b) * d)
  expect left.times(right) == of(u64(a) * c, u64(b) * d)
  expect left.times(right).over(right) == left
  expect Int(left.numerator.to_u64() else 0) == Int(a) / Int(a).gcd(b)
}

test "nothing is lost beyond 64 bits" {
  var amount = of(1)
  for _ in 0..100 { amount = amount.times(of(7, 3)) }
  for _ in 0..100 { amount = amount.over(of(7, 3)) }
  expect amount == of(1)
}
