// What a surveyor records about one trap.
pub module

import ./days { Day }

pub type Hundredths = Decimal(2)
pub type Thousandths = Decimal(3)

// These ranges are wider than any real trap's, and catch a number in the wrong unit.
pub type Millimeters = Thousandths where 0 < it <= 100, "must be over 0 and at most 100"
pub type BarGauge = Hundredths where 0 <= it <= 350, "must be from 0 to 350"

// The name of a trap, an area or a round.
pub type Name = Text where is_name(it), "must be one line of text, with no space at either end"

pub type Condition = good | failed_open | failed_closed | leaking

pub data Survey {
  day: Day,
  area: Name,
  orifice: Millimeters,
  pressure: BarGauge,
  condition: Condition,
}

fn is_name(text: Str) -> Bool {
  not text.is_empty() and text.trim() == text and not text.bytes.any(b => b < ' ' or b == 0x7f)
}

expect is_name("Boiler house 2") and is_name("=10LBA/ü")
expect not is_name(each("", " ", "T1 ", "a\nb", "\u{1b}[2J"))
