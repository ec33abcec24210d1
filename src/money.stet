// Amounts of money, all in one currency.

pub type Amount = Decimal(2)
pub type Money = Amount where it >= 0

const signs: [Str] = ["$", "€", "£"]

pub fn sign_of(price: Str) -> Str? { signs.first_where(sign => price.starts_with(sign)) }

// Reads a price such as 12, 12.50 or $12.50.
pub fn read(price: Str) -> Money? { read_number(price.trim_prefix(sign_of(price) else "")) }

// 1,250 and 1.250 are refused, since each could be either of two amounts.
fn read_number(digits: Str) -> Money? {
  if not digits.bytes.all(byte => byte.is_digit() or byte == '.') { return none }
  if digits.cut('.').1?.size == 3 { return none }
  Money.of(try Amount.read(digits))
}

// An amount on the command line, which is written like a price with no currency sign.
pub data Typed { amount: Money }

pub Typed is Shown {
  fn text(self) -> Text { "{@amount}" }
}

pub Typed is FromText {
  misfit = "must be like 12.50"

  fn read(text: Str) -> Typed? { Typed { amount: try read_number(text) } }
}

expect read("12") == 12.00
expect read("$12.5") == 12.50
expect read("€0") == 0.00
expect read(each("", "-1", "1,250", "1.005", "1e3", "free", "$€5", "99999999999999999999")) is none
