// Frequencies, and the bands that channels and groups take up. Everything is in whole kilohertz.

pub type Khz = Int where it >= 0, "can't be negative"
pub type Width = Int where it > 0, "has to be above 0"

pub data Band { lower: Khz, upper: Khz } where lower < upper

// Returns the band of a channel, or none if it would begin below 0 or end beyond what an Int holds.
// An odd width puts both edges on a half kilohertz. They're rounded outward, so that a span is
// never understated.
pub fn Band.around(center: Khz, width: Width) -> Band? {
  claim (result is not none) == (width <= 2 * center and 2 * center + width <= 2 * Int.max_value())
  claim if result is some(band) {
    0 <= (2 * center - width) - 2 * band.lower <= 1
      and 0 <= 2 * band.upper - (2 * center + width) <= 1
  }

  half = width.ceil_div(2)
  Band { lower: try Khz.of(center - half), upper: try center.checked_add(half) }
}

pub fn has_band(center: Khz, width: Width) -> Bool { Band.around(center, width) is not none }

pub fn Band.width(self) -> Width { @upper - @lower }

// Returns the narrowest band that covers both.
pub fn Band.joined_with(self, other: Band) -> Band {
  Band { lower: min(@lower, other.lower), upper: max(@upper, other.upper) }
}

// Writes a frequency in megahertz, with all three places, as in 555.000.
pub fn exact_mhz(khz: Khz) -> Text { "{khz / 1000}.{(khz % 1000).zero_pad(3)}" }

// Like `exact_mhz`, without zeros at the end, as in 555 or 555.25.
pub fn mhz(khz: Khz) -> Text {
  if khz % 1000 == 0 { return "{khz / 1000}" }

  var text = exact_mhz(khz)
  while text.ends_with("0") { _ = text.pop() }
  text
}
