// Which portraits are on the wall. A drawing has one id for life, and the wall is every stored
// portrait but the one whose id is on the easel. So the easel alone decides where a drawing is, and
// one save of it moves a drawing each way at once.

// Where a portrait is stored. One that was hung later has a higher number.
pub data Hook { number: Int, id: Text }

pub const prefix = "wall/"

pub fn Hook.storage_key(self) -> Text { "{prefix}{@number}/{@id}" }

pub fn Hook.from_key(text: Str) -> Hook? {
  claim if result is some(hook) { hook.storage_key() == text }

  (number, some(id)) = (try text.strip_prefix(prefix)).cut('/') else return none
  hook = Hook { number: try number.to_int(), id }
  if hook.storage_key() == text { hook } else { none }
}

pub fn next_hook(stored: [Hook], id: Str) -> Hook {
  claim result.id == id and every hook in stored { hook.number < result.number }

  var highest = 0
  for hook in stored { highest = max(highest, hook.number) }
  Hook { number: highest + 1, id }
}

// A drawing that has been worked on again may have been stored more than once.
pub fn on_the_wall(stored: [Hook], on_easel: Str) -> List<Hook> {
  // No drawing is lost.
  claim every hook in stored {
    hook.id == on_easel or any shown in result { shown.id == hook.id }
  }

  // None is in two places.
  claim every shown in result { shown.id != on_easel }
  claim every j in 0..result.size {
    every i in 0..j { result[i].id != result[j].id }
  }

  // Each is as it was last hung, and the last to be hung comes first.
  claim every shown in result {
    stored.has(shown)
      and every hook in stored { hook.id != shown.id or hook.number <= shown.number }
  }

  claim every i in 1..result.size { result[i - 1].number >= result[i].number }

  var wall = List<Hook>()
  for hook in stored.sorted_by(it => it.number).reversed() {
    if hook.id != on_easel and not wall.any(it => it.id == hook.id) { wall.push(hook) }
  }

  wall
}
