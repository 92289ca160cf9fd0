// Hair is one mass behind the head, and another over its top. Places are as in painter.stet.
import ./face { Face }
import ./shading { above, below, cover, oval, smudge, squared }
import ./vector { Vector }

pub fn tone(face: Face) -> F64 { face.measure(:hair_tone, 0.68, 0.98) }

pub fn behind(face: Face, place: Vector) -> F64 { mass(face, place) * strands(face, place) }

pub fn in_front(face: Face, place: Vector, under: F64) -> F64 {
  amount =
    mass(face, place) * (1.0 - opening(face, place, 5.0)) * below(place.y, front_end(face), 22.0)
  if amount == 0.0 { under } else { cover(under, strands(face, place), amount) }
}

// The hair shades the skin beside it.
pub fn shadow(face: Face, place: Vector) -> F64 {
  if face.hair is :receding {
    0.0
  } else {
    (1.0 - opening(face, place, 26.0)) * below(place.y, 0.0, 40.0) * 0.3
  }
}

// How far down the hair hangs in front of the ears.
fn front_end(face: Face) -> F64 {
  if face.hair is :bob | :long | :curls { 130.0 } else { 4.0 }
}

// The whole outline of the hair, as if the face weren't there.
fn mass(face: Face, place: Vector) -> F64 {
  (x, y) = (place.x, place.y)
  head = face.measure(:head_width, 146.0, 180.0)
  volume = face.measure(:hair_volume, 8.0, 42.0)
  match face.hair {
    :cropped => oval(x, y + 50.0, head + 12.0, 180.0 + volume, 5.0) * below(y, 10.0, 14.0)
    :receding => oval(x, y + 45.0, head + 6.0 + volume * 0.6, 150.0, 7.0) * below(y, 20.0, 14.0)
      * above(y, -150.0, 30.0)
    :swept => {
      quiff =
        oval(x + face.measure(:parting, -30.0, 30.0), y + 165.0, head * 0.9, 74.0 + volume, 5.0)
      max(quiff, oval(x, y + 60.0, head + 10.0 + volume * 0.4, 185.0, 5.0) * below(y, 10.0, 14.0))
    }
    :bun => {
      knot =
        oval(x + face.measure(:parting, -90.0, 90.0), y + 236.0, 56.0 + volume * 0.6, 50.0, 5.0)
      max(knot, oval(x, y + 55.0, head + 10.0 + volume * 0.3, 185.0, 5.0) * below(y, 20.0, 14.0))
    }
    :bob => curtain(place, head + 18.0 + volume, 130.0 + volume * 1.6)
    :long =>
      curtain(place, head + 14.0 + volume + max(y, 0.0) * 0.06 + 6.0 * (y / 38.0).sin(), 340.0)
    :curls => {
      angle = (y + 60.0).atan2(x)
      frizz = 6.0 * (angle * 15.0).sin() + 4.0 * (angle * 26.0).sin()
      oval(x, y + 60.0, head + 30.0 + volume * 0.7 + frizz, 190.0 + volume * 0.8 + frizz, 7.0)
    }
  }
}

// Hair that's round on top, and hangs straight down to `end`.
fn curtain(place: Vector, half_width: F64, end: F64) -> F64 {
  oval(place.x, min(place.y + 10.0, 0.0), half_width, 245.0, 5.0)
    * below(place.y + squared(place.x / 36.0), end + 30.0, 10.0)
}

// Where the face shows through the hair.
fn opening(face: Face, place: Vector, softness: F64) -> F64 {
  x = place.x - face.pose.turn * 8.0
  head = face.measure(:head_width, 146.0, 180.0)
  height = face.measure(:hairline, 120.0, 168.0)
  from_parting = (x - face.measure(:parting, -75.0, 75.0)).abs()
  hairline = match face.hair {
    :cropped | :curls => -height + squared(squared(x / head)) * 50.0
    :receding => -300.0
    :swept => -height - 8.0 + from_parting * 0.26
    :bob => -height * 0.66 + from_parting * 0.08
    :long | :bun => -height - 22.0 + from_parting * 0.4 + squared(from_parting / 24.0)
  }

  sides = oval(
    x,
    min(place.y, 0.0),
    head - 12.0,
    if face.hair is :receding { 420.0 } else { 260.0 },
    softness * 1.4,
  )
  above(place.y, hairline, softness * 1.4) * sides
}

// Streaks run out from the parting, and shine where the lamp catches them.
fn strands(face: Face, place: Vector) -> F64 {
  x = place.x - face.measure(:parting, -75.0, 75.0)
  angle = x.atan2(place.y + 250.0) + place.y * x.sign() * 0.0016
  streaks = if face.hair is :curls {
    (place.x / 9.0 + 2.0 * (place.y / 17.0).sin()).sin()
      * (place.y / 9.0 + 2.0 * (place.x / 21.0).sin()).sin()
  } else {
    (angle * 31.0).sin() * 0.55 + (angle * 73.0).sin() * 0.45
  }

  shine = smudge(place.x - face.pose.light * 100.0, place.y + 175.0, 85.0, 60.0)
  tone(face) * (1.0 - shine * 0.42) + streaks * (0.035 + shine * 0.08)
}
