// Keeps the window in the browser between visits, and shares it as a link or a recording.
import browser
import router
import storage
import worker
import ./audio/recording { record }
import ./player
import ./report { Report }
import ./rules/code
import ./rules/glass { Glass }
import ./studio

live saved = storage.slot("stained-glass-window", "", on.outside_change: follow_other_tab())

pub fn saved_glass() -> Glass? { code.decode(@saved.value) }

task save_edits {
  restart on studio.edit_count

  if studio.edit_count == 0 { return }
  text = code.encode(studio.glass)

  // A reload opens the link in the address if there is one, and otherwise the saved window.
  if studio.is_linked { return put_in_address("#{text}") }
  @saved.set(text)
  if not router.fragment().is_empty() { put_in_address("") }
}

fn put_in_address(ending: Str) {
  if Href.on_this_site(window.location.pathname + ending) is some(page) { router.replace(page) }
}

fn follow_other_tab() {
  if saved_glass() is some(glass) {
    studio.open(glass, "This window was changed in another tab.")
  }
}

// Looking at a friend's window doesn't replace one's own until something is changed.
task open_link {
  restart on router.fragment()

  if router.fragment().is_empty() { return }
  if code.decode(router.fragment()) is some(glass) {
    studio.open(glass, "This window came from a link. Undo goes back to your own.", is_linked: true)
  } else {
    studio.tell(report.refused("That link is damaged or cut short, so this isn't its window."))
  }
}

pub action copy_link() {
  skip if running

  link = "{window.location.origin}{window.location.pathname}#{code.encode(studio.glass)}"
  if await Clipboard.write(link) {
    studio.tell(Report { text: "Copied a link to this window." })
  } else {
    studio.tell(report.refused("This browser wouldn't copy the link."))
  }
}

pub action download_sound() {
  skip if running

  (score, turns_a_minute) = (copy player.score, player.turns_a_minute)
  file = await worker.run(() => record(score, turns_a_minute))
    else return studio.tell(report.refused("The recording couldn't be made."))

  Files.download(File([Uint8Array(file)], "stained-glass.wav", type: "audio/wav"))
  studio.tell(Report { text: "Recorded one turn of the beam." })
}
