// Keeps the window in the browser between visits, and shares it as a link or a recording.
import browser
import json { Json }
import router
import storage
import worker
import ./audio/recording { record }
import ./player
import ./report { Report }
import ./rules/code
import ./rules/glass { Glass }
import ./studio

live saved = storage.slot("stained-glass-window", "", on.outside_change: follow_other_tab())

// The codes of saved windows that were replaced while a link's was showing, oldest first.
data SetAside { codes: List<Text> = [] }
SetAside is Json

live set_aside = storage.slot("stained-glass-set-aside", SetAside {})
pub live earlier_codes = @set_aside.value.codes

// Whether a link's window has been shown since the saved one was.
var is_saved_hidden = false

pub fn saved_glass() -> Glass? { code.decode(@saved.value) }

task save_edits {
  restart on studio.edit_count

  if studio.edit_count == 0 { return }
  text = code.encode(studio.glass)

  // A reload opens the link in the address if there is one, and otherwise the saved window.
  if studio.is_linked { return put_in_address("#{text}") }
  if @is_saved_hidden and @saved.value != text and not put_aside(@saved.value) { return }
  @saved.set(text)
  note_that_saved_is_shown()
}

task notice_links {
  restart on studio.is_linked

  if studio.is_linked { @is_saved_hidden = true }
}

fn note_that_saved_is_shown() {
  @is_saved_hidden = false
  if not router.fragment().is_empty() { put_in_address("") }
}

// Returns false if the browser wouldn't keep it.
fn put_aside(text: Str) -> Bool {
  if text.is_empty() { return true }
  @set_aside.change(it => if not it.codes.has(text) { it.codes.push(text) })
  not @set_aside.has_failed
}

fn put_in_address(ending: Str) {
  if Href.on_this_site(window.location.pathname + ending) is some(page) { router.replace(page) }
}

fn follow_other_tab() {
  if saved_glass() is some(glass) {
    studio.open(glass, "This window was changed in another tab.")
    if not studio.is_linked { note_that_saved_is_shown() }
  }
}

// Looking at a friend's window doesn't replace one's own until something is changed.
task open_link {
  restart on router.fragment()

  if router.fragment().is_empty() { return }
  if code.decode(router.fragment()) is some(glass) {
    studio.open(glass, "This window came from a link. Undo goes back to your own.", is_linked: true)
  } else {
    studio.tell(report.refused("That link is damaged or cut short, so this isn't its window."))
  }
}

pub action copy_link() {
  skip if running

  link = "{window.location.origin}{window.location.pathname}#{code.encode(studio.glass)}"
  if await Clipboard.write(link) {
    studio.tell(Report { text: "Copied a link to this window." })
  } else {
    studio.tell(report.refused("This browser wouldn't copy the link."))
  }
}

pub action download_sound() {
  skip if running

  (score, turns_a_minute) = (copy player.score, player.turns_a_minute)
  file = await worker.run(() => record(score, turns_a_minute))
    else return studio.tell(report.refused("The recording couldn't be made."))

  Files.download(File([Uint8Array(file)], "stained-glass.wav", type: "audio/wav"))
  studio.tell(Report { text: "Recorded one turn of the beam." })
}
