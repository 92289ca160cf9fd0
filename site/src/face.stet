// What makes one face differ from another. painter.stet turns that into a picture.
import random { Rng }

pub type Feature =
  | head_width
  | chin_length
  | jaw
  | eye_gap
  | eye_size
  | gaze
  | brow_height
  | brow_weight
  | brow_slant
  | nose_length
  | nose_width
  | mouth_width
  | lips
  | smile
  | skin
  | hair_tone
  | hair_volume
  | hairline
  | parting
  | collar

pub type Hair = cropped | swept | bob | long | curls | bun | receding
pub type Whiskers = shaved | mustache | beard

pub fn Hair.is_short(self) -> Bool { self is :cropped | :swept | :receding }

// How a face sits for its picture. Each of these runs from -1 to 1.
pub data Pose { turn: F64, tilt: F64, light: F64 }

pub type Face {
  amounts: List<F64>,
  pub readonly hair: Hair,
  pub readonly whiskers: Whiskers,
  pub readonly has_glasses: Bool,
  pub readonly pose: Pose,
}

fn any_amount(edit rng: Rng) -> F64 { rng.float() * 2.0 - 1.0 }

pub fn Face.random(edit rng: Rng) -> Face {
  var amounts = List<F64>()
  for _ in Feature.all { amounts.push(any_amount(edit rng)) }
  hair = Hair.all[rng.below(Hair.all.size)]
  Face {
    amounts,
    hair,
    whiskers: if hair.is_short() { Whiskers.all[rng.below(Whiskers.all.size)] } else { :shaved },
    has_glasses: rng.chance(0.25),
    pose: Pose {
      turn: any_amount(edit rng),
      tilt: any_amount(edit rng),
      light: if rng.chance(0.5) { 1.0 } else { -1.0 },
    },
  }
}

// A face that's `difference` of the way from this one to a stranger's, and sits in the same pose.
// Only a distant one may differ in wearing glasses or in its hairstyle, and short hair stays short.
pub fn Face.relative(self, edit rng: Rng, difference: F64) -> Face {
  stranger = Face.random(edit rng)
  var relative = copy self
  for i, amount in stranger.amounts { relative.amounts[i] += (amount - @amounts[i]) * difference }
  if rng.chance((difference - 0.55) * 3.0) and stranger.hair.is_short() == @hair.is_short() {
    relative.hair = stranger.hair
    relative.whiskers = stranger.whiskers
  }

  if rng.chance(difference - 0.45) { relative.has_glasses = stranger.has_glasses }
  relative
}

// Where this face falls between the least and the most that a feature can measure.
pub fn Face.measure(self, feature: Feature, least: F64, most: F64) -> F64 {
  least + (most - least) * (@amounts[Int(feature)] + 1.0) / 2.0
}
