// Saves the window after each change, and sees that none of one's own is lost. There are two rules.
// - A window of one's own is set aside when it makes way for one that wasn't made from it. That's
//   the first half of this file, which has every way in which one window replaces another.
// - Nothing is saved until all that was set aside is under Your earlier windows, along with any
//   save that this tab hasn't accounted for. That's the second half.
import browser
import router
import storage
import ./earlier
import ./geometry/patterns { Pattern }
import ./player
import ./report { Report }
import ./rules/code
import ./rules/glazing { glaze }
import ./rules/piece { Piece }
import ./saved { Readable, Save, Stored }
import ./studio { Version }

// The slot takes the text as it is, or it would keep its own copy of one that can't be read, which
// nobody could see or remove.
live slot = storage.slot(
  saved.key,
  "",
  from_text: any_text,
  to_text: same_text,
  on.outside_change: follow_other_tab(),
)

fn any_text(text: Str) -> Text? { text }
fn same_text(text: Text) -> Text { text }

// The one save that this tab may write over: the window that it opened, saved or followed, or
// whatever it has since set aside. The slot's own value may be one that it failed to save.
var accounted_for: Save? = saved.at_opening?.save

// What has been set aside, and has yet to go on the list.
var displaced: List<Save> = []

// Where a saved window that couldn't be read is now, for as long as the page speaks of it.
pub type Unreadable = still_saved | listed

pub var unreadable: Unreadable? = if saved.at_opening is none and @slot.found is not none {
  :still_saved
} else {
  none
}

var has_no_room = false
pub live is_unable_to_save = @has_no_room and not studio.shows_link

fn is_saved(piece: Piece) -> Bool { @accounted_for == Save.of(piece) }

fn make_way(leaving: Version) {
  if leaving.origin == :own { @displaced.push(Save.of(leaving.piece)) }
}

// Undo, Redo or Back may have brought back a window that had made way, and that needn't be listed.
fn take_back(save: Save) {
  if studio.origin == :own { @displaced.retain(other => other != save) }
}

pub fn start_from(pattern: Pattern) {
  glass = glaze(pattern.leadwork(), studio.glass.palette, studio.fresh_seed())
  make_way(studio.opened.version)
  news = match prepare_to_save() {
    :nothing_to_keep => Report { text: "This is a new window. Undo brings back the last one." }
    :kept => Report { text: "This is a new window. Your last one is under Your earlier windows." }
    :no_room =>
      report.refused("The page couldn't save this new window. Undo brings back the last one.")
  }

  studio.make_change(Piece(glass, studio.piece.speed), 0, news, origin: :pattern)
}

// This saves nothing, so one's own window isn't listed until the link's is changed or replaced.
pub fn look_at(take linked: Piece, text: Str) {
  if linked == studio.piece { return }
  make_way(studio.opened.version)
  studio.show_link(linked)
  studio.tell(Report { text })
}

// The browser's Back or Forward has come to an address with no link.
pub fn close_link() {
  if not studio.shows_link { return }
  studio.leave_link()
  take_back(Save.of(studio.piece))
  studio.tell(Report { text: "This is your own window again." })
}

pub fn undo() {
  left = studio.step(:back) else return

  // A link's window isn't saved, so the change that's being undone stays saved behind it.
  if studio.shows_link and is_saved(left.piece) { make_way(left) }
  studio.tell(Report { text: "Undone." })
}

pub fn redo() {
  left = studio.step(:forward) else return
  if studio.origin != :own { make_way(left) }
  studio.tell(Report { text: "Redone." })
}

fn follow_other_tab() {
  @unreadable = none
  Readable { save, piece } = Stored { json: @slot.value }.read() else {
    if @slot.found is not none { @unreadable = :still_saved }
    @accounted_for = none
    return
  }

  // The other tab has either changed the window that was saved, or put it on the list.
  @displaced.retain(other => other != @accounted_for)

  // This tab may be hidden, and what it has played so far was the old window.
  player.catch_up()
  if piece != studio.piece and not is_saved(studio.piece) { make_way(studio.opened.version) }
  studio.follow(piece)
  @accounted_for = save
  _ = list_displaced()
  take_link_from_address()
}

task save_edits {
  restart on studio.edit_count

  if studio.edit_count == 0 { return }
  text = code.encode(studio.piece)

  // A reload opens the link in the address if there is one, and otherwise the saved window.
  if studio.shows_link { return put_in_address("#{text}") }
  take_link_from_address()
  take_back(:window(text))
  if prepare_to_save() == :no_room { return }
  @slot.set(Stored.of_code(text).json)
  if @slot.has_failed { return }
  @accounted_for = :window(text)
  @unreadable = if @unreadable == :still_saved { :listed } else { none }
}

type Listing = nothing_to_keep | kept | no_room

// Lists all that a save would lose, which includes a window that another tab has saved unheard.
fn prepare_to_save() -> Listing {
  found = saved.stored_now()?.to_save(@accounted_for)
  if found is some(:unreadable(_)) { @unreadable = :still_saved }
  if found is some(save) and found != @accounted_for { @displaced.push(save) }
  @accounted_for = found
  list_displaced()
}

fn list_displaced() -> Listing {
  had_any = not @displaced.is_empty()
  while @displaced.first() is some(save) and earlier.add(save) { _ = @displaced.remove(0) }
  @has_no_room = not @displaced.is_empty()
  if @has_no_room { :no_room } else if had_any { :kept } else { :nothing_to_keep }
}

fn take_link_from_address() {
  if not router.fragment().is_empty() { put_in_address("") }
}

fn put_in_address(ending: Str) {
  if Href.on_this_site(window.location.pathname + ending) is some(page) { router.replace(page) }
}
