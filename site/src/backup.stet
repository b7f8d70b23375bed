// Lets the saved game outlast a crash. A browser can take a minute to write out a stored text, so
// after each change the save is copied to a file, which is written at once. As the page opens, it
// puts that copy back if it's the newer.
//
// Each copy's name is its number, and the latest number is stored beside the save. A crash takes
// both back together, so the copy is the newer just when its number is higher.

import browser
import ./session { storage_key }

const number_key = "{storage_key}.copied"

// Until the copy has been checked, the save may be one that a crash went back to. If the copy is
// `unavailable`, it may be all that's left of something, so it mustn't be renewed.
type State = unchecked | checked | unavailable

var state = State.unchecked
var has_renewal_failed = false

pub live is_loading = @state == :unchecked
pub live is_at_risk = @state == :unavailable or @has_renewal_failed

task check_copy {
  run while @is_loading

  is_checked = await recover()

  // The session would hear of it by itself, but only after a link had been followed.
  session.read_again()
  @state = if is_checked { :checked } else { :unavailable }
}

// A browser that never answers mustn't keep the page blank.
task give_up {
  run while @is_loading

  await sleep(10s)
  @state = :unavailable
}

task keep_copy_current {
  run while @state == :checked
  restart on session.saved

  @has_renewal_failed = not await renew()
}

fn last_number() -> Int { Storage.get(:local, number_key)?.to_int() else 0 }

// Puts back what a crash has taken, if anything. Returns false if it can't tell, or can't do that.
fn recover() -> Bool {
  file = match await Storage.get_file(storage_key) {
    :found(found) => found
    :missing => return true
    :failed(_) => return false
  }

  number = Files.name(file).to_int() else 0
  if number <= last_number() { return true }
  text = await Files.read_text(file) else return false

  // Another tab may have put it back meanwhile, and played on.
  number <= last_number()
    or (Storage.set(:local, storage_key, text) and Storage.set(:local, number_key, "{number}"))
}

// Copies the save as it stands. Returns true once that's on disk.
fn renew() -> Bool {
  number = "{last_number() + 1}"
  file = Storage.get(:local, storage_key).map(text => File([text], number))
  Storage.set(:local, number_key, number) and await Storage.set_file(storage_key, file)
}
