fn hook(number: Int, id: Str) -> Hook { Hook { number, id } }

test "a hook is read back from its key" (number: u32, id: Text) {
  expect Hook.from_key(hook(number, id).storage_key()) == hook(number, id)
}

test "other keys aren't hooks" {
  expect Hook.from_key(each("wall/7", "wall/x/a", "wall/07/a", "hall/7/a", "")) is none
}

test "the wall has the last copy of each drawing that isn't on the easel, the newest first" {
  stored = [hook(10, "a"), hook(11, "c"), hook(2, "a"), hook(9, "b")]
  expect on_the_wall(stored, "d") == [hook(11, "c"), hook(10, "a"), hook(9, "b")]
  expect on_the_wall(stored, "a") == [hook(11, "c"), hook(9, "b")]
  expect next_hook(stored, "b") == hook(12, "b")
}

test "two portraits that two tabs gave the same number both hang" {
  expect on_the_wall([hook(1, "a"), hook(1, "b")], "c").size == 2
}

expect on_the_wall([], "a").is_empty() and next_hook([], "a") == hook(1, "a")
