// The drawings that many tests start from.
import ./geometry { Point }
import ./saved { Saved }
import ./svg_path

// Three level strands of 40 cm, which are 10 cm apart, joined on the right and then on the left.
pub const a = Saved {
  seed: 1,
  company: :cousins,
  line: "m1000,2000 4000,0 0,1000 -4000,0 0,1000 4000,0",
}

pub const points_of_a: List<Point> = svg_path.read(a.line) else panic("drawing A can't be read")

// Three sides of a rectangle, which take exactly a meter.
pub const b = Saved { seed: 2, company: :cousins, line: "m1500,5000 0,-3500 3000,0 0,3500" }
pub const c = Saved { ..b, company: :doubles }

// This runs along the top edge, where all six faces are bare paper.
pub const like_no_face = Saved { seed: 12, company: :cousins, line: "m0,0 6000,0 0,100 -6000,0" }

pub const crossed_line = "m0,0 4000,4000 0,-4000 -4000,4000"

// This takes 49.61 m, and drawing A's sitter allows 49.
pub const too_long_for_a = "m0,0" + " 6000,0 0,50 -6000,0 0,50".repeat(41)
