// A winter is a list of storms and thaws.
import ./ledger { Percent }

pub type Inches = Int where 1 <= it <= 60, "Enter whole inches from 1 to 60."

pub type Weather = storm(Inches) | thaw(Percent)

pub fn Weather.inches(self) -> Int {
  match self {
    :storm(inches) => inches
    :thaw(_) => 0
  }
}

pub fn Weather.kind(self) -> Text {
  if self is :storm(_) { "Storm" } else { "Thaw" }
}

pub fn Weather.amount(self) -> Text {
  match self {
    :storm(inches) => "{inches} in"
    :thaw(percent) => "−{percent}%"
  }
}
