// Keeps a copy of a stored text in a file, which outlasts a crash. The text itself may not, since a
// browser can take a minute to write it out.
//
// Each copy's name is its number, and the latest number is stored beside the text. A crash takes
// both back together, so the copy is the newer just when its number is higher.

import browser

fn number_key(key: Str) -> Text { "{key}.copied" }
fn last_number(key: Str) -> Int { Storage.get(:local, number_key(key))?.to_int() else 0 }

// Puts back what a crash has taken, if anything. If this returns false, the copy may be all that's
// left of something, so it mustn't be renewed.
pub fn recover(key: Str) -> Bool {
  file = match await Storage.get_file(key) {
    :found(found) => found
    :missing => return true
    :failed(_) => return false
  }

  number = Files.name(file).to_int() else 0
  if number <= last_number(key) { return true }
  text = await Files.read_text(file) else return false

  // Another tab may have put it back meanwhile, and played on.
  number <= last_number(key)
    or (Storage.set(:local, key, text) and Storage.set(:local, number_key(key), "{number}"))
}

// Copies the text as it stands. Returns true once that's on disk.
pub fn renew(key: Str) -> Bool {
  number = "{last_number(key) + 1}"
  file = Storage.get(:local, key).map(text => File([text], number))
  Storage.set(:local, number_key(key), number) and await Storage.set_file(key, file)
}
