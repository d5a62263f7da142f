# Reviews

## 2027-01-09, at 771e9c2

**No bug found.**

### What I tried

On the built page, in Chromium:

- The ticket's eight cases, and repeated recoloring by keyboard and by touch at 390 by 664.
- 660 random steps of recoloring, locking, drawing, erasing, verses, palettes, Undo and reloads. A separate model, which read only the drawn outlines, agreed on every click's picks, notes and refusal. No step left a unison, and no recoloring changed the strip's rhythm.
- Two tabs, changing a friend's link and undoing that, five damaged links, and listing, opening and removing earlier windows.
- Scribbles of up to 4,800 pieces with their copies, each refused or fitted within 1.5 s. **Save sound** on eight verses at one turn a minute took 3 s, for 482 s of sound.

By tests that I didn't commit:

- 37,000 cuts and erasures, many along the rim or shaded to and fro. Every window read back from its saved form, and every pane was heard.
- 6,400 cuts and palettes on windows with up to four panes in five locked. The search never gave up.

I didn't judge the sound by ear, fill the browser's storage, or try another browser.

### For the owner to decide

README.md allows the first four, and doesn't mention the last two.

1. **Six petals drawn with one stroke can't always be given one note.** On Bare, with Freehand and 6 copies, draw a loop from the center and back that opens about 50 degrees there. The petals look as if they meet at the center, but the thin glass between them is closed up, so each shares an edge with the next. Recolor with 6 copies is refused. At 36 degrees it works. The rose's inner petals are refused too, and they're the first that a visitor will try.
2. **A spot on lead gives lopsided picks, and the keyboard's pointer starts on the center line.** On the ticket's eighths, with 2 copies and A, focus the window, press Up eight times and then Enter. Panes 1 and 4 become A, and not the opposite panes 1 and 5. With 4 copies it picks 1, 3, 4 and 6, and is refused. The picks are marked first.
3. **Two panes that don't touch may be refused one note, with nothing locked.** On the first rose, with 2 copies and A, click the inner petal at twelve o'clock. Its chain takes A from the petal opposite. The page says so. No other order of turns would help there.
4. **An erasure can change what a locked pane sounds like.** On Bare, draw a small ring, lock the middle and erase the ring. The whole window is then locked, and its note is an octave higher.
5. **A saved window that can't be read is lost without a word.** I cut three characters off the stored text. The page opened on the rose and said nothing, and the next change overwrote the text, with no copy kept. I found no way for the page itself to write such a save.
6. **The browser's Back doesn't leave an earlier window.** Open one and press Back. The address loses its link, but that window stays showing, so a reload shows a different one. Undo does go back.

## 2027-01-09, at 3d5e468

**Two bugs found.** This review looked where the one above didn't.

### Bugs

**1. On a phone, once the beam has moved, the page is wider than the screen, and its messages are out of sight.**

- *Input:* In Chromium as a phone of 390 by 664, with touch, tap **Let the sun in**. After two and a half seconds, tap **Pause** or leave it playing. Swipe down to the foot of the page, and tap C on the palette's keyboard.
- *Right answer:* "A palette needs five notes…" shows at the top of the screen, as it does if the beam has never moved. The page still fits the phone. Playing shouldn't hide the reason for a refusal.
- *What it did:* The message was wholly above the screen, so the tap seemed to do nothing. It stayed there for the ten seconds of playing that I watched. Every refusal, and "Copied a link", uses that same line.
- *With the beam paused there:* The page was 450 wide. A sideways swipe slid it by 60, which cut off the window and the first swatch. **Help** opened 418 wide, with the ends of its lines and part of **Close** off the screen.
- *On a desktop:* In a browser window of 800 by 900, a horizontal scrollbar came and went every five seconds while it played. At 900, 1280 and 1920 wide the page fitted.

**2. A cut changes the notes of panes that it never touched, when it needn't, and doesn't say so.**

- *Input:* On the first rose, with nothing locked, pick **Ring** and 1 copy. Tab to the window, and press Left 17 times, Down twice, Enter, Right 5 times, Down 11 times and Enter. That draws an arc on the left side.
- *Right answer:* The 66 panes whose outlines don't change keep their notes. README.md says that "a cut keeps the unlocked panes' notes where it can", and here it can. Lock the arch at three o'clock first, and the same cut changes none of the 66. A separate search on the drawn outlines agrees.
- *What it did:* 13 of them changed between C and A, including every arch on the right side. Nothing was marked, and the page said only "The window has 88 panes." Undo brings the tune back, but takes the cut away.
- *Another input:* With **Straight** and 1 copy, press Right 17 times, Up 6 times, Enter, Left 10 times, Down 22 times and Enter. Four untouched panes change. This time even the panes that are cut could all have kept their notes, each in one of its pieces.
- *How often:* 269 of 3,402 random lines and rings on the first rose, with 1 copy, changed an untouched pane. None of them had to.

### What else I tried

On the built page, in Chromium:

- Storage that's really full, and storage that's blocked. The page warned each time, and saved again once there was room.
- **Save sound** on three verses with different palettes, with the window replaced during the recording. At 27 moments, the notes in the file and their shares of the sound were close to those of the drawn panes under the beam.
- Undo and Escape in the middle of a drag, letting go outside the window, shortcuts on the slider and the verses, and three ways of closing **Help**.
- Leaving the page and coming back after another tab's change, and five more damaged links.
- Screens from 320 to 1920 wide, and hovering and 210 shuffles while eight verses played.

By a test that I didn't commit: 3,000 sessions of lines and rings on the four patterns, looking for lost lead, missing lines, false edges and changed notes. That found bug 2.

I didn't try a real phone, another browser or a screen reader, or judge the sound by ear.

### For the owner to decide

1. **Mirror can cancel a line on its own axis.** On Bare, with Straight and 1 copy, a line from the center to twelve o'clock runs on and halves the window. With Mirror on, the same line draws nothing, and the page says that it "cut no glass that's wide enough to keep".
2. **At 320 wide, the page is 9 too wide** even before the beam moves. At 360 it fits.
