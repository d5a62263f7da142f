// Keeps the window in the browser between visits.
import browser
import json
import router
import storage
import ./earlier
import ./player
import ./rules/code
import ./rules/piece { Piece }
import ./studio

const saved_key = "stained-glass-window"

// The text is a code in JSON. The slot takes it as it is, or it would keep its own copy of one that
// can't be read, which nobody could see or remove.
live saved = storage.slot(
  saved_key,
  "",
  from_text: any_text,
  to_text: same_text,
  on.outside_change: follow_other_tab(),
)

fn any_text(text: Str) -> Text? { text }
fn same_text(text: Text) -> Text { text }

pub var found_saved = saved_piece()

// The saved window as this tab last saw it. The slot's own value may be one that it failed to save.
// One that can't be read counts as unseen, so that it's put on the list before the next save.
var last_saved: Text = if @found_saved is none { "" } else { code_in(@saved.value) }

// Where a saved window that couldn't be read is now, for as long as the page speaks of it.
pub type Unreadable = still_saved | listed

pub var unreadable: Unreadable? = if @found_saved is none and @saved.found is not none {
  :still_saved
} else {
  none
}

// One's own windows that have made way for another, and have yet to go on the list.
var displaced: List<Text> = []

var has_no_room = false
pub live is_unable_to_save = @has_no_room and not studio.shows_link

fn code_in(text: Str) -> Text { json.try_decode<Text>(text) else "" }

fn saved_piece() -> Piece? { code.decode(code_in(@saved.value)) }

// What stands for the stored text on the list. One that can't be read goes there whole, and with
// quotation marks, which no code has, so that it can't pass for a window.
fn entry_for(text: Str) -> Text {
  inner = code_in(text)
  if not inner.is_empty() and (inner == @last_saved or code.decode(inner) is not none) {
    return inner
  }

  if is_unreadable(text) { text } else { json.encode(text.text()) }
}

fn is_unreadable(entry: Str) -> Bool { entry.has('"') }

pub fn is_saved(piece: Piece) -> Bool { code.encode(piece) == @last_saved }

// The window will be put on the list before another is saved.
pub fn set_aside(piece: Piece) { @displaced.push(code.encode(piece)) }

pub type Listing = nothing_to_keep | kept | no_room

// Lists all that a save would lose, which includes a window that another tab has saved unheard.
pub fn prepare_to_save() -> Listing {
  stored = Storage.get(:local, saved_key).map(text => entry_for(text)) else ""
  if is_unreadable(stored) { @unreadable = :still_saved }
  if stored != @last_saved and not stored.is_empty() { @displaced.push(stored) }
  @last_saved = stored
  list_displaced()
}

fn list_displaced() -> Listing {
  had_any = not @displaced.is_empty()
  while @displaced.first() is some(text) and earlier.add(text) { _ = @displaced.remove(0) }
  @has_no_room = not @displaced.is_empty()
  if @has_no_room { :no_room } else if had_any { :kept } else { :nothing_to_keep }
}

task save_edits {
  restart on studio.edit_count

  if studio.edit_count == 0 { return }
  text = code.encode(studio.piece)

  // A reload opens the link in the address if there is one, and otherwise the saved window.
  if studio.shows_link { return put_in_address("#{text}") }
  take_link_from_address()
  take_back(text)
  if prepare_to_save() == :no_room { return }
  @saved.set(json.encode(text))
  if @saved.has_failed { return }
  @last_saved = text
  @unreadable = if @unreadable == :still_saved { :listed } else { none }
}

// Undo, Redo or Back may have brought back a window that had made way, and that needn't be listed.
fn take_back(text: Str) {
  if studio.origin == :own { @displaced.retain(other => other != text) }
}

fn take_link_from_address() {
  if not router.fragment().is_empty() { put_in_address("") }
}

fn put_in_address(ending: Str) {
  if Href.on_this_site(window.location.pathname + ending) is some(page) { router.replace(page) }
}

fn follow_other_tab() {
  @unreadable = none
  piece = saved_piece() else {
    if @saved.found is not none { @unreadable = :still_saved }
    @last_saved = ""
    return
  }

  // The other tab has either changed the window that was saved, or put it on the list.
  @displaced.retain(text => text != @last_saved)

  // This tab may be hidden, and what it has played so far was the old window.
  player.catch_up()
  studio.follow(piece)
  @last_saved = code_in(@saved.value)
  _ = list_displaced()
  take_link_from_address()
}

// The browser's Back or Forward has come to an address with no link.
pub fn close_link() {
  if not studio.shows_link { return }
  studio.leave_link()
  take_back(code.encode(studio.piece))
}
