// Amounts of money, all in one currency.

pub type Amount = Decimal(2)
pub type Money = Amount where it >= 0

// Reads an amount such as 12, 12.50 or $12.50. A comma is refused, since 1,250 could be either of
// two amounts.
pub fn read(text: Str) -> Money? {
  digits = text.trim_prefix("$").trim_prefix("€").trim_prefix("£")
  if not digits.bytes.all(byte => byte.is_digit() or byte == '.') { return none }
  Money.of(try Amount.read(digits))
}

expect read("12") == 12.00
expect read("$12.5") == 12.50
expect read("€0") == 0.00
expect read(each("", "-1", "1,250", "1.005", "1e3", "free", "99999999999999999999")) is none
