// Soft shapes to paint a face with. Each gives how much of a place it covers, from 0 to 1.

// Falls smoothly from 1 to 0 as `value` passes `edge`, over twice `softness`.
pub fn below(value: F64, edge: F64, softness: F64) -> F64 {
  t = ((edge - value) / (2.0 * softness) + 0.5).clamp(0.0, 1.0)
  t * t * (3.0 - 2.0 * t)
}

pub fn above(value: F64, edge: F64, softness: F64) -> F64 { 1.0 - below(value, edge, softness) }

// A smudge around the origin that's strongest in its middle, and gone at twice its radii.
pub fn smudge(x: F64, y: F64, radius_x: F64, radius_y: F64) -> F64 {
  rest = 1.0 - (squared(x / radius_x) + squared(y / radius_y)) / 4.0
  if rest <= 0.0 { 0.0 } else { squared(squared(rest)) }
}

// A filled oval around the origin.
pub fn oval(x: F64, y: F64, radius_x: F64, radius_y: F64, softness: F64) -> F64 {
  below(
    (squared(x / radius_x) + squared(y / radius_y)).sqrt(),
    1.0,
    softness / min(radius_x, radius_y),
  )
}

// Lays a tone over another.
pub fn cover(under: F64, tone: F64, amount: F64) -> F64 { under + (tone - under) * amount }

pub fn squared(x: F64) -> F64 { x * x }
