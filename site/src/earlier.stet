// The list of one's earlier windows. Each entry is stored under a key of its own, because a
// browser has no lock on its storage, and two tabs that rewrote one list could lose a window.
import json { Json }
import page
import storage
import widgets/dialog
import ./report { Report }
import ./saved { Save }
import ./studio

// A key goes on with the window's number, which sorts it, and an id that no other tab can pick.
const prefix = "stained-glass-earlier/"

// The page used to keep the whole list under one key. Those windows stay there, and none is added.
data SetAside { codes: List<Text> = [] }
SetAside is Json

live old_list = storage.slot("stained-glass-set-aside", SetAside {})

var stored = read_stored()
live other_tabs = storage.watch(prefix, on.outside_change: @stored = read_stored())

// Newest first. Two tabs may have stored the same window at once, and it's listed only once.
pub live entries = Set.of(@old_list.value.codes + @stored).into_list().reversed()

fn stored_keys() -> List<Text> { Storage.keys(:local).filter(key => key.starts_with(prefix)) }

fn read_stored() -> List<Text> { stored_keys().filter_map(key => Storage.get(:local, key)) }

fn number_in(key: Str) -> Int? { key.strip_prefix(prefix)?.cut(' ').0.to_int() }

// Returns false if the browser wouldn't keep it.
pub fn add(save: Save) -> Bool {
  entry = save.entry()
  @old_list.read_again()
  @stored = read_stored()
  if @entries.has(entry) { return true }

  number = (stored_keys().filter_map(number_in).max() else 0) + 1
  if not Storage.set(:local, "{prefix}{number.zero_pad(10)} {page.uuid()}", entry) { return false }
  @stored.push(entry)
  true
}

// Returns false if the browser wouldn't let go of it.
fn remove(entry: Str) -> Bool {
  for key in stored_keys() {
    if Storage.get(:local, key) == entry { _ = Storage.set(:local, key, none) }
  }

  @stored = read_stored()
  if @old_list.value.codes.has(entry) {
    @old_list.change(it => it.codes.retain(other => other != entry))
    if @old_list.has_failed { return false }
  }

  not @stored.has(entry)
}

pub action ask_to_remove(entry: Text, name: Text) {
  skip if running for entry

  question = "Remove {name} from your earlier windows?"
  detail = "Undo won't put it back."
  if not await dialog.confirm(question, detail, accept: "Remove", is_destructive: true) { return }
  if remove(entry) {
    studio.tell(Report { text: "Removed one of your earlier windows." })
  } else {
    studio.tell(report.refused("This browser wouldn't remove that window."))
  }
}
