// The portraits that are stored in the browser. Each is a file, since 60 can be too much for a
// slot, and so that damage to one can't harm another.
import browser
import json
import ./hooks { Hook }
import ./saved { Saved }

// Gives none if the browser won't say.
pub fn list() -> List<Hook>? {
  files = try await Storage.files(hooks.prefix)
  files.filter_map(((name, _)) => Hook.from_key(name))
}

// Replaces a drawing's stored copies with this one, or with none if it's being dropped.
pub fn replace_copies(stored: [Hook], id: Str, portrait: Saved?) -> Bool {
  // No other drawing's copy is removed, and none at all until the new one is on disk.
  claim before remove(copies) {
    (every hook in copies { hook.id == id }) and (portrait is none or put returned true)
  }

  claim if result and portrait is some(wanted) {
    any put(hook, written) returned true { hook.id == id and written == wanted }
  }

  if portrait is some(it) and not await put(hooks.next_hook(stored, id), it) { return false }
  await remove(stored.filter(it => it.id == id))
}

// Gives true once the portrait is on disk.
fn put(hook: Hook, portrait: Saved) -> Bool {
  claim if result { Storage.set_file returned true }

  await Storage.set_file(hook.storage_key(), File([json.encode(portrait)], "portrait.json"))
}

// A copy that another tab has hung since then isn't the one that was asked about, so it stays.
pub fn take_down(hook: Hook) -> Bool {
  claim before remove(copies) {
    every other in copies { other.id == hook.id }
  }

  stored = await list() else return false
  await remove(stored.filter(it => it.id == hook.id and it.number <= hook.number))
}

// The oldest copy goes first, so that a crash halfway can't put it back on the wall.
fn remove(copies: [Hook]) -> Bool {
  for hook in copies.sorted_by(it => it.number) {
    if not await Storage.set_file(hook.storage_key(), none) { return false }
  }

  true
}

pub fn text_on(hook: Hook) -> Text? {
  :found(file) = await Storage.get_file(hook.storage_key()) else return none
  await Files.read_text(file)
}
