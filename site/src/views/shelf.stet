// Windows to start from, and ways to take this one away.
import icons { Icon }
import ../commands
import ../earlier
import ../geometry/patterns { Pattern }
import ../keeping
import ../links
import ../recorder
import ./gallery { EarlierWindows }

pub view Shelf() {
  <section aria-label="Start from">
    <header><h2>"Start from"</h2></header>
    <div class="choices">
      for pattern in Pattern.all {
        <button on.click={keeping.start_from(pattern)}>{pattern.label}</button>
      }
    </div>
  </section>
  <footer class="choices">
    <button class="ghost small" on.click={links.copy_link()}>
      <Icon name={icons.link}/>"Copy link"
    </button>
    <button
      class="ghost small"
      aria-busy={recorder.download_sound.running}
      on.click={recorder.download_sound()}
    >
      <Icon name={icons.download}/>"Save sound"
    </button>
    <button class="ghost small" on.click={commands.run(:help)}>
      <Icon name={icons.circle_question_mark}/>"Help"
    </button>
  </footer>
  if not earlier.entries.is_empty() { <EarlierWindows/> }
}
