// The eyes, brows, nose and mouth, and what's worn on them. Places are as in painter.stet.
import ./face { Face }
import ./hair
import ./shading { above, below, cover, oval, smudge, squared }
import ./vector { Vector }

pub fn eye_offset(face: Face) -> F64 { face.measure(:eye_gap, 62.0, 78.0) }

pub fn nose_tip(face: Face) -> F64 { face.measure(:nose_length, 80.0, 104.0) }

pub fn mouth_line(face: Face) -> F64 {
  nose_tip(face) * 0.6 + face.measure(:chin_length, 84.0, 102.0)
}

pub fn laid_over(face: Face, place: Vector, skin: F64) -> F64 {
  var tone = with_whiskers(face, place, skin)
  if place.y < 50.0 {
    tone = with_brow(face, place, with_eye(face, place, tone))
  } else {
    tone = with_mouth(face, place, with_nostrils(face, place, tone))
  }

  if face.has_glasses { with_glasses(face, place, tone) } else { tone }
}

fn with_eye(face: Face, place: Vector, skin: F64) -> F64 {
  outward = place.x.abs() - eye_offset(face)
  size = face.measure(:eye_size, 32.0, 40.0)
  opening = 1.0 - squared(outward / size)
  y = place.y + outward * 0.06
  upper_lid = 3.0 - opening * face.measure(:eye_size, 14.0, 20.0)
  lower_lid = 3.0 + opening * 10.0
  within = above(opening, -0.15, 0.25)

  from_pupil = place.x - place.x.sign() * eye_offset(face) - face.measure(:gaze, -5.0, 5.0)
  var eyeball = cover(0.04 + skin * 0.3, 0.86, oval(from_pupil, y + 1.0, 15.5, 15.5, 2.0))
  eyeball = cover(eyeball, 1.0, oval(from_pupil, y + 1.0, 8.0, 8.0, 2.0))
  eyeball = cover(eyeball, 0.1, oval(from_pupil - face.pose.light * 5.0, y + 5.0, 2.8, 2.8, 1.5))

  var tone = skin + smudge(outward + 4.0, y + 6.0, 40.0, 22.0) * 0.2
  tone += below((y - upper_lid + 10.0).abs(), 1.5, 3.0) * within * 0.2
  tone = cover(tone, eyeball, above(y, upper_lid, 1.5) * below(y, lower_lid, 1.5))
  tone = cover(tone, 0.55, below((y - lower_lid).abs(), 1.2, 2.0) * within * 0.7)
  cover(tone, 1.0, below((y - upper_lid).abs(), 3.4, 2.2) * within)
}

fn with_brow(face: Face, place: Vector, under: F64) -> F64 {
  along = (place.x.abs() - eye_offset(face) - 4.0) / 50.0
  middle = -face.measure(:brow_height, 38.0, 56.0)
    + 10.0 * squared(along - 0.15)
    + along * face.measure(:brow_slant, -6.0, 5.0)
  weight = face.measure(:brow_weight, 5.5, 11.5) * (0.9 - 0.3 * along)
  amount = below((place.y - middle).abs(), weight, 3.5) * below(along.abs(), 0.95, 0.16)
  cover(under, max(hair.tone(face), 0.8), amount)
}

fn with_nostrils(face: Face, place: Vector, under: F64) -> F64 {
  width = face.measure(:nose_width, 15.0, 22.0)
  (across, y) = (place.x.abs(), place.y - nose_tip(face))
  cast_shadow = smudge(place.x + face.pose.light * 9.0, y - 9.0, width * 1.5, 10.0) * 0.3
  wing = smudge(across - width * 1.85, y + 5.0, 4.5, 12.0) * 0.3
  cover(
    under + cast_shadow + wing,
    0.95,
    oval(across - width, y - 2.0 + (across - width) * 0.2, 9.5, 5.0, 3.5),
  )
}

fn with_mouth(face: Face, place: Vector, under: F64) -> F64 {
  along = place.x / face.measure(:mouth_width, 48.0, 68.0)
  y = place.y - mouth_line(face) + squared(along) * face.measure(:smile, -2.0, 14.0)
  fullness = face.measure(:lips, 10.0, 19.0) * (1.0 - squared(along))
  bow = 3.5 * smudge(place.x, 0.0, 8.0, 1.0)
  upper = above(y, bow - fullness * 0.9, 2.5) * below(y, 0.0, 1.5)
  lower = above(y, 0.0, 1.5) * below(y, fullness * 1.2, 2.5)
  shine = smudge(place.x - face.pose.light * 9.0, y - fullness * 0.55, 20.0, 6.0)

  var tone = under + smudge(place.x, y - fullness * 1.2 - 9.0, 34.0, 9.0) * 0.3
  tone = cover(tone, 0.66, upper)
  tone = cover(tone, 0.46 - shine * 0.26, lower)
  cover(tone, 1.0, below(y.abs(), 2.8, 2.5) * below(along.abs(), 1.06, 0.1))
}

fn with_whiskers(face: Face, place: Vector, skin: F64) -> F64 {
  if face.whiskers is :shaved { return skin }
  droop = squared(place.x / 16.0)
  middle = (nose_tip(face) + mouth_line(face)) / 2.0
  var amount = oval(place.x, place.y - middle - droop, 72.0, 14.0, 5.0)
  if face.whiskers is :beard {
    cheek_line = mouth_line(face) - 8.0 - squared(place.x / 15.0)
    round_the_mouth = oval(place.x, place.y - mouth_line(face) - 14.0, 56.0, 22.0, 9.0)
    amount = max(amount, above(place.y, cheek_line, 16.0) * (1.0 - round_the_mouth))
  }

  cover(skin, hair.tone(face) * 0.85 + skin * 0.25, amount)
}

fn with_glasses(face: Face, place: Vector, under: F64) -> F64 {
  outward = place.x.abs() - eye_offset(face) - 2.0
  lens = oval(outward, place.y - 8.0, 50.0, 40.0, 2.0)
  rim = oval(outward, place.y - 8.0, 58.0, 48.0, 2.0)
  bar = below((place.y + 8.0).abs(), 4.0, 2.0)
  cover(under, 0.95, max(rim, bar) * (1.0 - lens))
}
