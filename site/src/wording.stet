// The page's words for things.
import ./geometry { units_per_centimeter, units_per_meter }
import ./sitting { Company }
import ./stroke { Nib }

// Lengths are rounded down, so that the page never promises ink that isn't there.
pub fn meters(ink: Int) -> Text {
  "{ink / units_per_meter}.{(ink % units_per_meter / units_per_centimeter).zero_pad(2)} m"
}

pub fn whole_meters(ink: Int) -> Text { "{ink / units_per_meter} m" }

pub fn centimeters(ink: Int) -> Text { "{ink / units_per_centimeter} cm" }

pub fn alike(likeness: F64) -> Text { "{likeness.to_fixed(1)}% alike" }

pub table nib_name(nib: Nib) -> Str {
  :guided   => "Guided"
  :freehand => "Freehand"
  :bare     => "Bare"
}

pub table nib_hint(nib: Nib) -> Str {
  :guided   => "Curls while you linger, until it matches the gray beneath."
  :freehand => "Curls for as long as you linger. You judge how dark."
  :bare     => "No curls, and your own line is a wall. Don’t get boxed in."
}

pub table company_name(company: Company) -> Str {
  :neighbors => "Neighbors"
  :cousins   => "Cousins"
  :siblings  => "Siblings"
  :doubles   => "Doubles"
}

pub table company_hint(company: Company) -> Str {
  :neighbors => "A passing resemblance, and ink to spare"
  :cousins   => "A family look, and just enough ink"
  :siblings  => "Much alike, and a little short of ink"
  :doubles   => "Hard to tell apart, and short of ink"
}

expect meters(450_000) == "45.00 m" and meters(10_599) == "1.05 m" and meters(99) == "0.00 m"
