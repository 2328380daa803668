// The saves that couldn't be read, which are kept for her until she dismisses them.
import codec
import sha256
import storage
import ./state

// The pack's slot moves such a text here at the next save, over any that was here before. So each
// also gets a key of its own, which begins with this one.
const unread_key = "{state.storage_key}.unread"

pub var texts = List<Text>()

live other_tabs = storage.watch(state.storage_key, on.outside_change: gather())

// A tab that has been asleep may only come across the damage as it saves.
task follow_the_pack {
  restart on state.pack

  gather()
}

fn gather() {
  @texts = []
  for (_, text) in stored() {
    if @texts.has(text) { continue }
    @texts.push(text)

    // If there's no room for the copy, the text is still offered from where it is.
    _ = Storage.set(:local, "{unread_key}.{codec.hex(sha256.sha256(text))}", text)
  }
}

pub fn dismiss(text: Str) {
  for (key, found) in stored() {
    if found == text { _ = Storage.set(:local, key, none) }
  }

  gather()
}

// Each key that holds such a text, with that text.
fn stored() -> List<(Text, Text)> {
  Storage.keys(:local).filter_map(key => {
    text = try Storage.get(:local, key)
    is_damaged_pack = key == state.storage_key and state.read_backup(text) is none
    if is_damaged_pack or key.starts_with(unread_key) { (copy key, text) } else { none }
  })
}
