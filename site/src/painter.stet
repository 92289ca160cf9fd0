// Paints a face in soft grays, from back to front. Places here are measured from the bridge of the
// nose, with y pointing down, and a head is about 330 wide.
import ./face { Face }
import ./features
import ./hair
import ./shading { above, below, cover, oval, smudge, squared }
import ./tones { Tones }
import ./vector { Vector }

// Where the bridge of the nose is on the sheet, and how many of the sheet's units make one here.
const bridge = Vector { x: 3000.0, y: 3550.0 }
const scale = 12.0

pub fn paint(face: Face, columns: Int) -> Tones {
  Tones.painted(columns, place => tone_at(face, (place - bridge) / scale) * vignette(place))
}

// The shoulders fade away before they reach the edge of the sheet.
fn vignette(place: Vector) -> F64 {
  below(place.y + squared((place.x - bridge.x) / 170.0), 7230.0, 220.0)
    * below((place.x - bridge.x).abs(), 2750.0, 200.0)
}

fn tone_at(face: Face, upright: Vector) -> F64 {
  place = upright.turned(face.pose.tilt * 0.07)
  var tone = hair.behind(face, place)
  tone = with_body(face, upright, tone)
  tone = with_ears(face, place, tone)
  head = below(head_radius(face, place), 1.0, 0.018)
  if head > 0.0 { tone = cover(tone, face_tone(face, place), head) }
  hair.in_front(face, place, tone).clamp(0.0, 1.0)
}

fn half_width(face: Face) -> F64 { face.measure(:head_width, 146.0, 180.0) }

fn chin(face: Face) -> F64 { face.measure(:chin_length, 222.0, 262.0) }

fn skin(face: Face) -> F64 { face.measure(:skin, 0.0, 0.14) }

// This is 0 at the bridge of the nose, and 1 all round the head's outline.
fn head_radius(face: Face, place: Vector) -> F64 {
  if place.y < 0.0 {
    return (squared(place.x / half_width(face)) + squared(place.y / 225.0)).sqrt()
  }

  down = place.y / chin(face)
  narrowing = 1.0 + face.measure(:jaw, 0.32, -0.22) * min(down * down, 1.0)
  (squared(place.x * narrowing / half_width(face)) + down * down).sqrt()
}

fn with_body(face: Face, place: Vector, under: F64) -> F64 {
  if place.y < 60.0 { return under }
  across = place.x.abs()
  neck_width = half_width(face) * 0.58 + squared(max(place.y - 230.0, 0.0) / 14.0)
  jaw_shadow =
    below(head_radius(face, place + Vector { x: face.pose.light * 22.0, y: -8.0 }), 1.16, 0.12)
  roundness = above(-place.x * face.pose.light / neck_width, 0.55, 0.5) * 0.3
    + above(across / neck_width, 0.95, 0.2) * 0.25
  neck = skin(face) + 0.06 + max(jaw_shadow * 0.55, roundness)
  tone = cover(under, neck, below(across, neck_width, 3.0))

  shoulders = above(place.y, 244.0 + across * 0.2 + squared(across / 38.0), 3.0)
  neckline =
    oval(place.x, place.y - 240.0, half_width(face) * 0.68, face.measure(:collar, 120.0, 66.0), 3.0)
  cloth = face.measure(:collar, 0.25, 0.6) - place.x * face.pose.light * 0.0005
  cover(tone, cloth, shoulders * (1.0 - neckline))
}

fn with_ears(face: Face, place: Vector, under: F64) -> F64 {
  x = (place.x + face.pose.turn * 6.0).abs() - half_width(face) - 2.0 + (place.y - 35.0) * 0.16
  y = place.y - 35.0
  ear = skin(face)
    + 0.25
    + smudge(x - 3.0, y, 9.0, 26.0) * 0.4
    + (1.0 - oval(x, y, 17.0, 42.0, 5.0)) * 0.25
  cover(under, ear, oval(x, y, 21.0, 47.0, 2.5))
}

fn face_tone(face: Face, place: Vector) -> F64 {
  // A turned head carries its features to one side, and most of all those in the middle.
  shift = face.pose.turn * 20.0 * max(1.0 - squared(place.x / half_width(face)), 0.0)
  front = Vector { x: place.x - shift, y: place.y }
  outline = above(head_radius(face, place), 0.99, 0.06) * 0.22
  tone = skin(face) + shade(face, front) + outline + hair.shadow(face, place)
  features.laid_over(face, front, tone)
}

// How far the skin leans away from a lamp that's above and to one side.
fn shade(face: Face, place: Vector) -> F64 {
  height = relief(face, place)
  slope_x = relief(face, place + Vector { x: 1.0 }) - height
  slope_y = relief(face, place + Vector { y: 1.0 }) - height
  light = (0.74 - slope_x * face.pose.light * 0.52 + slope_y * 0.42)
    / (1.0 + squared(slope_x) + squared(slope_y)).sqrt()
  below(light, 0.42, 0.52) * 0.56
}

// How far the face stands out from the paper.
fn relief(face: Face, place: Vector) -> F64 {
  (x, y) = (place.x, place.y)
  tip = features.nose_tip(face)
  mouth = features.mouth_line(face)
  nose = face.measure(:nose_width, 15.0, 22.0)
  skull = -62.0 * squared(squared(head_radius(face, place))) - squared(x) / 800.0
  sockets = -15.0 * smudge(x.abs() - features.eye_offset(face) + 8.0, y + 4.0, 42.0, 27.0)
  cheeks = face.measure(:smile, 7.0, 14.0) * smudge(x.abs() - 88.0, y - 72.0, 48.0, 44.0)
  ridge = 20.0 * smudge(x, y - tip * 0.66, nose * 0.95, tip * 0.5) * below(y, tip, 14.0)
  bulb = 15.0 * smudge(x, y - tip + 13.0, nose * 1.15, 18.0)
  wings = 8.0 * smudge(x.abs() - nose * 1.3, y - tip + 7.0, 12.0, 13.0)
  jaw = 9.0 * smudge(x, y - mouth, 56.0, 36.0) + 13.0 * smudge(x, y - chin(face) + 36.0, 44.0, 28.0)
  skull + sockets + cheeks + ridge + bulb + wings + jaw
}
