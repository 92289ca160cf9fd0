import ./drawings { a, b }

test "the saved drawing opens under its own id, whatever else is stored" {
  own = Saved { ..a, id: "own" }
  stored = Stored { drawing: own, last_id: "last", last_sitter: "cousins-2", first_version: b }
  expect stored.drawing_to_open() == own
}

test "the first version's drawing opens only until there's a sign of a newer one" {
  alone = Stored { first_version: a }
  expect alone.drawing_to_open() == Saved { ..a, id: "cousins-1" }
  with_a_sign = each(
    Stored { ..alone, is_damaged: true },
    Stored { ..alone, last_id: "last" },
    Stored { ..alone, is_first_version_retired: true },
  )

  expect with_a_sign.drawing_to_open() is none
}

fn id_of_a(last_id: Text?, last_sitter: Text?) -> Text? {
  (try Stored { drawing: a, last_id, last_sitter }.drawing_to_open()).id
}

test "a drawing with no id takes the last one only if it's of the same sitter" {
  expect id_of_a(none, none) == "cousins-1"
  expect id_of_a("last", "cousins-1") == "last" and id_of_a("last", none) == "last"
  expect id_of_a("last", "cousins-2") == "last+cousins-1"
}

expect Stored {}.drawing_to_open() is none
