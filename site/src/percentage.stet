// How percentages are written. A total or a change on a year earlier is a Trend, and has to be
// rounded from its exact value. Only rates and gaps are floats, which can't tell an exact half.
import ./ratio { Ratio, with_point }
import ./trend { Trend }

// The size of the rise or the fall, such as "12.5%".
pub fn exact(change: Trend) -> Text { "{with_point(change.tenths_of_percent(), 1)}%" }

pub fn exact_signed(change: Trend) -> Text { signed(exact(change), change.is_fall()) }

// To six places, and with just the plain minus that a spreadsheet reads.
pub fn exact_for_csv(change: Trend) -> Text {
  digits = change.growth.distance_from_one()?.times(Ratio(100, 1)).to_fixed(6) else "0.000000"
  signed(digits, change.is_fall(), plus: "", minus: "-")
}

pub fn from_float(fraction: F64, places: Size = 1) -> Text {
  "{(fraction.abs() * 100.0).to_fixed(places)}%"
}

pub fn from_float_signed(fraction: F64, places: Size = 1) -> Text {
  signed(from_float(fraction, places), fraction < 0.0)
}

// What rounds to zero has no sign.
fn signed(size: Str, is_fall: Bool, plus: Str = "+", minus: Str = "−") -> Text {
  if size.bytes.all(byte => byte is '0' | '.' | '%') { return size }
  "{if is_fall { minus } else { plus }}{size}"
}
