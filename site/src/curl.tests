import random
import ./helpers { at, flat_gray, ink_near, level_line }

// The share of the brush's middle that's inked, after it has rested on a straight line.
fn cover_after(rounds: Int, aim: Aim, tone: F64) -> F64 {
  var thread =
    Thread.of(level_line(2000, 4000, 3000), 100_000) else panic("a straight line is uncrossed")
  var rng = random.new(1)
  face = flat_gray(tone)
  for _ in 0..rounds {
    work(edit thread, Brush { center: at(3000, 3000), radius: 400, aim }, face, edit rng)
  }

  expect thread.points[..10] == level_line(2000, 2360, 3000)
  F64(ink_near(thread.points, at(3000, 3000), 250)) * strands.thread_width / 250_000.0
}

test "following the face, the thread curls until it's as dark as the gray under it" {
  expect cover_after(200, :follow_face, 0.0) < 0.06
  expect 0.24 < cover_after(200, :follow_face, 0.5) < 0.36
  expect 0.5 < cover_after(200, :follow_face, 1.0) < 0.65
}

test "crowding darkens with time, whatever the face, and stops short of solid ink" {
  expect cover_after(15, :crowd, 0.0) < cover_after(50, :crowd, 0.0)
  expect 0.5 < cover_after(250, :crowd, 0.0) < 0.65
}

test "smoothing adds no ink" { expect cover_after(100, :smooth, 1.0) < 0.06 }
