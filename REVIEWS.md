# Reviews

## 2027-01-09, at 771e9c2

**No bug found.**

### What I tried

On the built page, in Chromium:

- The ticket's eight cases, and repeated recoloring by keyboard and by touch at 390 by 664.
- 660 random steps of recoloring, locking, drawing, erasing, verses, palettes, Undo and reloads. A separate model, which read only the drawn outlines, agreed on every click's picks, notes and refusal. No step left a unison, and no recoloring changed the strip's rhythm.
- Two tabs, changing a friend's link and undoing that, five damaged links, and listing, opening and removing earlier windows.
- Scribbles of up to 4,800 pieces with their copies, each refused or fitted within 1.5 s. **Save sound** on eight verses at one turn a minute took 3 s, for 482 s of sound.

By tests that I didn't commit:

- 37,000 cuts and erasures, many along the rim or shaded to and fro. Every window read back from its saved form, and every pane was heard.
- 6,400 cuts and palettes on windows with up to four panes in five locked. The search never gave up.

I didn't judge the sound by ear, fill the browser's storage, or try another browser.

### For the owner to decide

README.md allows the first four, and doesn't mention the last two.

1. **Six petals drawn with one stroke can't always be given one note.** On Bare, with Freehand and 6 copies, draw a loop from the center and back that opens about 50 degrees there. The petals look as if they meet at the center, but the thin glass between them is closed up, so each shares an edge with the next. Recolor with 6 copies is refused. At 36 degrees it works. The rose's inner petals are refused too, and they're the first that a visitor will try.
2. **A spot on lead gives lopsided picks, and the keyboard's pointer starts on the center line.** On the ticket's eighths, with 2 copies and A, focus the window, press Up eight times and then Enter. Panes 1 and 4 become A, and not the opposite panes 1 and 5. With 4 copies it picks 1, 3, 4 and 6, and is refused. The picks are marked first.
3. **Two panes that don't touch may be refused one note, with nothing locked.** On the first rose, with 2 copies and A, click the inner petal at twelve o'clock. Its chain takes A from the petal opposite. The page says so. No other order of turns would help there.
4. **An erasure can change what a locked pane sounds like.** On Bare, draw a small ring, lock the middle and erase the ring. The whole window is then locked, and its note is an octave higher.
5. **A saved window that can't be read is lost without a word.** I cut three characters off the stored text. The page opened on the rose and said nothing, and the next change overwrote the text, with no copy kept. I found no way for the page itself to write such a save.
6. **The browser's Back doesn't leave an earlier window.** Open one and press Back. The address loses its link, but that window stays showing, so a reload shows a different one. Undo does go back.
