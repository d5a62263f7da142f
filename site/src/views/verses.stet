// The verses as small numbered pictures, and the buttons that arrange them.
import icons { Icon }
import widgets/tabs
import ../counting { numbers_below }
import ../edits
import ../player
import ../rules/piece { most_verses }
import ../studio
import ./frame
import ./picture { Picture }

// `children` draws the showing verse.
pub view Verses(children: view()) {
  <tabs.Panel id="verses" class="showing" tabindex="-1">children()</tabs.Panel>
  <div class="verses">
    <tabs.Tabs
      id="verses"
      class="pictures"
      aria-label="Verses"
      items={numbers_below(studio.verse_count)}
      selected={studio.showing}
      on.select={studio.show_verse(value)}
    >
      view label(verse) { <NumberedPicture verse={verse}/> }
    </tabs.Tabs>
    <Buttons/>
  </div>
}

view NumberedPicture(verse: Int) {
  live notes = studio.piece.verses.get(verse)?.notes

  if @notes is some(notes) { <Picture outlines={frame.outlines} notes={notes}/> }
  <span class="sr-only">"Verse "</span>
  <span class="number">"{verse + 1}"</span>
}

// A button that can't be used keeps the focus, and says why if it's pressed.
view Buttons() {
  <div class="buttons">
    <button
      class="ghost"
      data-tip="Put a copy after this verse"
      aria-disabled={studio.verse_count == most_verses}
      on.click={edits.add_verse()}
    >
      <Icon name={icons.plus}/>"Add verse"
    </button>
    <button
      class="ghost"
      aria-label="Move verse earlier"
      aria-disabled={studio.showing == 0}
      on.click={edits.move_verse(studio.showing - 1)}
    >
      <Icon name={icons.arrow_left}/>"Earlier"
    </button>
    <button
      class="ghost"
      aria-label="Move verse later"
      aria-disabled={studio.showing == studio.verse_count - 1}
      on.click={edits.move_verse(studio.showing + 1)}
    >
      <Icon name={icons.arrow_right}/>"Later"
    </button>
    <button
      class="ghost"
      aria-label="Remove verse"
      aria-disabled={studio.verse_count == 1}
      on.click={edits.remove_verse()}
    >
      <Icon name={icons.trash_2}/>"Remove"
    </button>
    <button class="ghost" aria-pressed={player.repeats_verse} on.click={player.toggle_repeat()}>
      <Icon name={icons.repeat_1}/>"Repeat this verse"
    </button>
  </div>
}
