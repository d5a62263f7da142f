// Sharing the window as a link, and opening the link that's in the address.
import browser
import router
import ./earlier
import ./keeping
import ./report { Report }
import ./rules/code
import ./studio

pub action copy_link() {
  skip if running

  link = "{window.location.origin}{window.location.pathname}#{code.encode(studio.piece)}"
  if await Clipboard.write(link) {
    studio.tell(Report { text: "Copied a link to this window." })
  } else {
    studio.tell(report.refused("This browser wouldn't copy the link."))
  }
}

// Looking at a friend's window doesn't replace one's own until something is changed.
task open_link {
  restart on router.fragment()

  text = router.fragment()
  if text.is_empty() { return keeping.close_link() }
  is_earlier = earlier.entries.has(text)
  piece = code.decode(text) else {
    why = if is_earlier {
      "That earlier window is damaged, and can't be opened."
    } else {
      "That link is damaged or cut short, so this isn't its window."
    }

    return studio.tell(report.refused(why))
  }

  if not is_earlier {
    keeping.look_at(piece, "This window came from a link. Undo goes back to your own.")
  } else if piece == studio.piece and not studio.shows_link {
    studio.tell(Report { text: "This is one of your earlier windows, and it was showing already." })
  } else {
    keeping.look_at(piece, "This is one of your earlier windows. Undo goes back to your latest.")
  }
}
