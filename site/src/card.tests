import ./drawings { a, b }

test "a damaged portrait has no card" {
  too_long = "m0,0" + " 6000,0 0,50 -6000,0 0,50".repeat(41)
  line =
    each("m0,0 4000,4000 0,-4000 -4000,4000", "m0,0 9000,0", "nonsense", "m0,0 10,0", "", too_long)
  expect Card.from_text(json.encode(Saved { ..a, line })) is none
  expect Card.from_text(each("", "[7]", `{"seed":1,"company":"triplets"}`)) is none
}

test "no seed stops a portrait from being judged" {
  seed = each(-1, 0, Int.max_value(), Int.min_value())
  expect Card.from_text(json.encode(Saved { ..b, seed })) is not none
}
