// The units that a client may ask for.
import json { Json }

pub table Units | uses_fahrenheit: Bool | uses_miles: Bool {
  us            | true                  | true
  uk            | false                 | true
  metric        | false                 | false
}

pub Units is Json

// Divides, and rounds a half upward as weather reports do, so -1.5 becomes -1.
pub fn nearest(amount: Int, unit: Int) -> Int {
  require unit > 0

  (2 * amount + unit).floor_div(2 * unit)
}
