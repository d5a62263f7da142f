// One's earlier windows, as small pictures.
import icons { Icon }
import ../earlier
import ../rules/code { Parts, read_parts }
import ./paths { path_along }
import ./picture { Picture }

pub view EarlierWindows() {
  // The pictures that are out of sight are drawn one to a frame, so that the page opens promptly.
  var pictures_due = 12

  task draw_the_rest {
    run while @pictures_due <= earlier.entries.size

    loop {
      _ = await Window.next_frame()
      @pictures_due += 1
    }
  }

  <section aria-label="Your earlier windows">
    <header><h2>"Your earlier windows"</h2></header>
    <ul class="gallery" tabindex="-1">
      for i, entry in earlier.entries key entry {
        <EarlierWindow entry={entry} place={i + 1} has_picture={i < @pictures_due}/>
      }
    </ul>
  </section>
}

// Each opens as any link does, so going back to one sets the latest aside in its turn.
view EarlierWindow(entry: Str, place: Int, has_picture: Bool) {
  live parts = read_parts(entry)
  live panes = @parts?.notes.size.with_noun("pane", "panes") else "damaged"
  live verses = 1 + (@parts?.later_verses.size else 0)
  live size = if @verses > 1 { "{@panes}, {@verses} verses" } else { @panes }

  <li class.in-question={earlier.ask_to_remove.running_for(entry)}>
    <a href="#{entry}" aria-label="Window {place}, {@size}">
      if has_picture and @parts is some(parts) { <FirstVerse parts={parts}/> }
      if @parts is none {
        <span class="damaged"><Icon name={icons.triangle_alert}/>"Damaged"</span>
      }
      if @verses > 1 { <span class="count">"{@verses} verses"</span> }
    </a>
    <button
      class="remove"
      aria-label="Remove window {place}, {@size}"
      on.click={earlier.ask_to_remove(entry, "window {place} ({@size})")}
    >
      <Icon name={icons.x}/>
    </button>
  </li>
}

view FirstVerse(parts: Parts) {
  <Picture outlines={parts.panes().map(pane => path_along(pane.edges))} notes={parts.notes}/>
}
