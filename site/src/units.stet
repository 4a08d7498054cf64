// Lengths are kept in millimetres, and shown in the units that a mechanic would use.

// "37.5", or "40" for a whole number of centimetres.
pub fn cm_number(millimetres: Int) -> Text {
  if millimetres % 10 == 0 { "{millimetres / 10}" } else { "{millimetres / 10}.{millimetres % 10}" }
}

pub fn cm(millimetres: Int) -> Text { "{cm_number(millimetres)} cm" }

// Rounded to the nearest centimetre, and with no zeros at the end, as in "11.25 m" or "9.4 m".
pub fn metres(millimetres: Int) -> Text {
  centimetres = (millimetres + 5) / 10
  (whole, rest) = (centimetres / 100, centimetres % 100)
  if rest == 0 { return "{whole} m" }
  if rest % 10 == 0 { "{whole}.{rest / 10} m" } else { "{whole}.{rest.zero_pad(2)} m" }
}

expect [cm(375), cm(400), cm(0)] == ["37.5 cm", "40 cm", "0 cm"]

expect [metres(11_250), metres(9400), metres(1045), metres(1996)]
  == ["11.25 m", "9.4 m", "1.05 m", "2 m"]
