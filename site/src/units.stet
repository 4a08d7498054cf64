// Lengths are kept in millimetres, and shown and typed in the units that a mechanic would use.

pub table Unit | size: Int | places: Int | symbol: Str {
  whole        | 1         | 0           | ""
  cm           | 10        | 1           | "cm"
  metres       | 1000      | 3           | "m"
}

// The amount with no zeros after its last decimal, as in "37.5" or "40".
pub fn Unit.number(self, amount: Int) -> Text {
  require amount >= 0

  if amount % @size == 0 { return "{amount / @size}" }
  var text = "{amount / @size}.{(amount % @size).zero_pad(@places)}"
  while text.ends_with("0") { text.truncate(text.size - 1) }
  text
}

pub fn Unit.show(self, amount: Int) -> Text { "{@number(amount)} {@symbol}".trim() }

// Takes a decimal comma as well as a point, since that's how the Dutch write it. A length is
// rounded to the millimetre, but a count has to be whole.
pub fn Unit.read(self, text: Str) -> Int? {
  if self is :whole { return text.trim().to_int() }
  number = try text.trim().replace(",", ".").to_float()
  (number * F64(@size)).round().to_int()
}

pub fn cm(millimetres: Int) -> Text { Unit.cm.show(millimetres) }

pub fn metres(millimetres: Int) -> Text { Unit.metres.show(millimetres) }

expect [cm(375), cm(400), cm(0)] == ["37.5 cm", "40 cm", "0 cm"]
expect [metres(11_250), metres(1045), metres(2000)] == ["11.25 m", "1.045 m", "2 m"]
expect Unit.cm.read(" 37,5 ") == 375 and Unit.metres.read("2") == 2000
expect Unit.whole.read("2.5") is none and Unit.cm.read("") is none and Unit.cm.read("1e99") is none

test "an amount reads back as it was shown" (unit: Unit, amount: u16) {
  expect unit.read(unit.number(amount)) == Int(amount)
}
