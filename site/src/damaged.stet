// The text of a saved kitchen that couldn't be read. It stays under `kitchen_key` until the next
// save, when the slot in saving.stet copies it to `unread_key`. If that's taken, the slot adds ".2"
// to the key, and so on. It saves nothing if there's no room for the copy.
import json
import storage
import ./rules/kitchen { Kitchen }
import ./storage_keys { kitchen_key, unread_key }

live first_copy = storage.slot(unread_key, "", from_text: as_it_is, area: :unsent)

pub live has_copy = @first_copy.found is not none

fn as_it_is(text: Str) -> Text? { Text(text) }

// The oldest comes first.
fn keys_of_copies() -> List<Text> {
  Storage.keys(:unsent)
    .filter(name => name.starts_with(unread_key))
    .sorted_by(name => (name.size, name[..]))
}

pub fn latest_text() -> Text? {
  if Storage.get(:unsent, kitchen_key) is some(saved) and json.try_decode<Kitchen>(saved) is none {
    return saved
  }

  Storage.get(:unsent, try keys_of_copies().last())
}

// The slot never copies a text twice. So if an old one has come back, the copies after it have to
// go, or one of them would be taken for the latest.
pub fn prepare_for_save() {
  keys = keys_of_copies()
  at = keys.find_where(name => Storage.get(:unsent, name) == Storage.get(:unsent, kitchen_key))
    else return
  for later in keys[at + 1..] { _ = Storage.set(:unsent, later, none) }
}
