import ./drawings { a, b, crossed_line, too_long_for_a }

test "a damaged portrait has no card" {
  line = each(crossed_line, "m0,0 9000,0", "nonsense", "m0,0 10,0", "", too_long_for_a)
  expect Card.from_text(json.encode(Saved { ..a, line })) is none
  expect Card.from_text(each("", "[7]", `{"seed":1,"company":"triplets"}`)) is none
}

test "no seed stops a portrait from being judged" {
  seed = each(-1, 0, Int.max_value(), Int.min_value())
  expect Card.from_text(json.encode(Saved { ..b, seed })) is not none
}
