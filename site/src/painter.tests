import random
import ./helpers { at }

fn any_face(seed: Int) -> Face {
  var rng = random.new(seed)
  Face.random(edit rng)
}

test "every tone is a gray, and the top corners are bare paper" (seed: Int) {
  tones = paint(any_face(seed), 24)
  expect tones.values.size == 24 * 30
  expect tones.values.all(tone => 0.0 <= tone <= 1.0)
  expect tones.at(at(0, 0)) == 0.0 and tones.at(at(6000, 0)) == 0.0
}

test "the pupils are dark, and the cheek on the lamp's side is lighter than the other" (seed: Int) {
  face = any_face(seed)
  eye = Vector { x: features.eye_offset(face) + face.measure(:gaze, -5.0, 5.0), y: 1.0 }
  expect features.laid_over(face, eye, 0.0) > 0.85
  cheek = Vector { x: 115.0 * face.pose.light, y: 70.0 }
  expect shade(face, cheek) + 0.1 < shade(face, Vector { ..cheek, x: -cheek.x })
}

test "a close relative keeps the pose and the hair, and differs a little in the rest" (seed: Int) {
  var rng = random.new(seed)
  face = Face.random(edit rng)
  twin = face.relative(edit rng, 0.25)
  expect twin != face and twin.pose == face.pose and twin.hair == face.hair
  expect (twin.measure(:jaw, 0.0, 1.0) - face.measure(:jaw, 0.0, 1.0)).abs() <= 0.25
}
