# Stained Glass Without Unisons

This is a web page for making music by making a stained glass window. You draw lead lines across a round window, and the page gives each pane a color, which is also a note. Panes that share an edge never have the same one. A sunbeam then sweeps round the window and sounds every pane that it touches, so the lead is the rhythm and the colors are the tune.

## Start it

The page is written in Stet, and running it needs Stet and Node 22.15 or later. Run this command in the project's folder, and open http://127.0.0.1:8080.

    stet run --watch

To put the page on a site, run `stet release`, which writes it to site/dist. The sound needs https or localhost. Stet's pages are experimental, and this one has been tried only in Chromium.

## Make a first piece

A first visit opens on a rose window. These steps make a new one, with two verses of three notes each. The page speaks in the line under the window.

1. Under **Start from**, click **Bare**. The page says "This is a new window. Undo brings back the last one."
2. Click **Straight**, and then **3** beside **Copies**. Drag from the center of the window straight up to its rim. The page says "The window has 3 panes."
3. Under **Recolor with**, click **C**, and then click the pane on the right. In the same way, give **D** to the bottom pane, and then **E** to the one on the left. The page chose the first colors at random, so what it says here varies.
4. Click **Names**. Clockwise from the top, the panes read C, D and E.
5. Click **Add verse**. The page says "Added verse 2, as a copy of verse 1."
6. Click **D** under **Recolor with**, and then the pane on the right. Its neighbor is already D, so the two have to swap. The page says "C and D changed places along a chain of 2 panes."
7. Below the strip that's under the window, click the small picture numbered 1. Then click **Let the sun in**. You hear C, D and E, and then D, C and E, in forty seconds. Click **Pause** when you've heard enough.
8. Click **Save sound**. The browser downloads stained-glass.wav, and the page says "Recorded 2 verses."

The piece is saved in your browser, and **Copy link** shares it. **Help** lists the keys, including those for drawing without a mouse.

## What is proved

`stet prove` proves each of these for every input.

**Panes and verses**

- Panes that share an edge never have the same note, and every note is in a palette of five or six. That holds in every verse of any window, however it was made or loaded.
- Panes that meet only at a point may have the same note.
- A window has one to eight verses, all with the same lead and padlocks, and so with the same rhythm.
- Recoloring, shuffling or changing the palette of one verse never alters another. Locking a pane or setting the speed alters no verse's notes.
- Showing another verse doesn't change the window or its Undo steps, or make a link's window yours.

**Recoloring, shuffles and palettes**

- A swap exchanges two notes on all the panes that are connected to the chosen one through those notes, and on no others. It's refused exactly when it would alter a locked pane.
- A recoloring makes the picked panes' swaps, one after another. It's refused exactly when one of them is, or when a picked pane would end up without the note, which is checked on every click.
- A recoloring that's carried out leaves the note on every picked pane. One that's refused leaves the window as it was.
- With one pane picked, a refusal reports the chain and its locked panes.
- A locked pane keeps its note and its lock through a shuffle and a new palette, and no other pane becomes locked.
- A shuffle is never refused, and nor is a palette that has all the notes in use.

**Cuts and erasures**

- In every verse, the pane under each padlock has that lock and its note afterward, and no other pane becomes locked.
- After a cut, each locked pane is mostly glass that was locked before, which is checked on every cut.
- The search says that there's no way to keep a verse's locked notes only if there's none, and the same goes for a new palette.
- When the verses are fitted to new lead, each untouched pane keeps its note if any coloring of its verse keeps them all and the locks, unless a search for notes gives up.
- The page's report of the change lists exactly the untouched panes whose notes changed, in every verse.
- No cut, erasure, link or save gives a window over 250 panes or 5,000 pieces of lead. Once a stroke has been trimmed and joined to the lead, it's refused as too much only if the window would be over those limits.

**Sound**

- Recoloring never changes when a pane sounds, how wide it is then, or its octave. Nor does a shuffle or a new palette. That's proved in four parts:
  - None of the three changes the lead or the speed, or moves, starts or stops the beam.
  - The same lead always gives the same rhythm: a pane sounds wherever the beam is measured to lie on it.
  - The synthesizer is given only this window's music, the page's own beam, and a sample of a note that you pick.
  - New notes or another verse don't move the synthesizer's beam. A pane chimes when the beam reaches it, and never because its note has changed.
- Left to itself, the sound goes on to the next verse at twelve o'clock and at no other time, and from the last verse to the first. With **Repeat this verse** it stays.
- Each pitch's loudness comes from the total width of its panes under the beam.

**Earlier windows**

- The code that removes an earlier window is called from just one place.

### Where the proofs stop

- The proofs begin once a click or a stroke has been understood, and end before anything is drawn.
- The proofs about a cut, an erasure and a shuffle say what each leaves alone, and not that the page makes it.
- The search for notes may give up, and nothing proves that this is rare. The quick search that's tried first isn't proved. Its answer is checked on every call, and a proved search takes over if it has none.
- The proofs about sound say what the synthesizer is sent, and how loud it aims to make each pitch. They don't say that it's sent in time, or what comes out of the speakers.
- Each control is proved separately. One that's added later can't make a unison, but it could change the lead or a lock, as Undo and **Start from** do.
- The proofs about controls assume Stet's model of a page, which is experimental. No proof covers code that stops with an error.

## What is only tested

`stet test --scripts` runs the tests, which check these things.

- **Measuring glass.** Generated scribbles and sessions of drawing and erasing check that the panes fill the window, that each is heard, and that panes which look as if they share an edge are neighbors. A slow model checks each pane's width at every step of the beam. Generated lines and rings check that **Mirror** changes nothing for a line on its axis. Finding the pane under a click or a padlock is only tested too.
- **Cuts and erasures.** Tests check that the page makes them and shows the result, and that divided and joined panes keep an old note where they can. Counting points checks that the panes which count as untouched are those with the same glass. Random cuts and erasures on the patterns check that no note is lost that could have been kept. Tests also check that the changed panes are marked, counted and put in words.
- **Recoloring.** Tests check that a click recolors at all, with the swatch's note, and which panes it picks in what order. They check that a repeated recoloring is one Undo step, that hovering shows its chains, how many panes it says have changed, and the reason and the marks for a refusal. A slow model checks its notes too.
- **The search for notes.** It doesn't give up on generated windows, or on the patterns with up to nine panes in ten locked. With nothing locked, there's always a coloring. A shuffle gives a new tune, and the page takes a palette that drops a note in use.
- **Sound.** The sound keeps time with the drawn beam, to a tenth of a second, and is in the verse that's showing. site/src/speaker.tests checks that on a real synthesizer, through every control and kind of change, and that holding the beam by the pointer or Space stays in the verse. The synthesizer's tuning and loudness, and what **Save sound** records, are measured from the samples. test/listen.mjs listens to the built page in Chromium, times a pane's sound against its glow, and times the next verse while the page is kept busy. Nobody has yet judged the sound by ear.
- **Verses.** Tests add, move and remove verses, and check which verse then shows and which one a refusal names.
- **Saving and Undo.** Saves and links read back with their verses and speed, and old ones still open. Looking at links saves nothing, and a window that you've worked on stays saved or on the list, in random runs of **Start from**, links, opening and removing earlier windows, Undo, Redo, changes and reloads in two tabs. Back and Forward show the window that the address stands for and store nothing, in random runs with storage full at times. A saved window that can't be read is announced and kept, for nine kinds of bad text. The rest of saving and Undo is only tested too.
- **Earlier windows.** Removing one asks first, heeds the answer and loses no other, even with two tabs asking at once. Fifty of the largest windows are all pictured, and leave **Help** close by.
- **The page itself.** All that the page draws and says is only tested, including a refused chain and the first piece above. The page and **Help** fit screens from 320 to 1,920 pixels wide, and playing doesn't widen the page.

## The rules

### Lead and panes

- **Freehand**, **Straight** and **Ring** draw lead, which makes a cut. **Erase** takes lead out, which joins panes.
- Each end of a line runs on until it meets lead, and an end that just overshoots is trimmed.
- Glass that's too thin to see is joined to a neighbor. Lines that miss a junction by a hair leave a very short edge, which counts as an edge even if it looks like a point.
- A window has at most 250 panes, and 5,000 straight pieces of lead. A stroke that has over 5,000 pieces with its copies is refused before it's fitted.

### Copies and Mirror

- **Copies** and **Mirror** repeat a line, an erasure or a recoloring round the center.
- Drawing and erasing share one setting. **Recolor** has its own, which starts at 1 copy with **Mirror** off, and isn't saved. The buttons show and set the setting of the tool that's in hand.
- **Lock** takes one pane. While it's in hand, the buttons are dimmed, and show and set the setting for drawing.
- A line that's its own mirror image, or one of its copies', cuts just as it does with **Mirror** off. So does one that's so near to its image that no glass would be seen between them.

### Notes, palettes and shuffles

- Panes that share an edge never have the same note, though panes that meet at a point may.
- **Palette** picks five or six of the twelve notes, from a keyboard or a ready-made scale. **Shuffle** colors the unlocked panes afresh.
- A palette holds note names. A pane's octave comes from where it lies: low in the middle, and high at the rim.
- The search for notes gives up after 2,000 dead ends. If it was trying to keep the untouched panes' notes, the cut or the erasure goes ahead. If it was trying to keep just the locked ones, a cut, an erasure or a palette is refused with "found no way", and a shuffle leaves the notes as they are.

### Recoloring

- **Recolor** gives a pane the chosen note, and swaps the two notes along its chain. The chain is all the panes that are connected to it through those two notes. Recoloring never changes when a pane sounds.
- A click picks the pane under the pointer, and the pane under each copy of that spot. A pane that's picked twice counts once, and with one pane picked it's an ordinary recoloring. A spot that's exactly on lead picks the pane to its right or below it, and so does each copy. A click on the stone picks nothing.
- Each picked pane has one turn: the clicked pane first, then its copies clockwise, and then the mirror image and its copies clockwise. If it lacks the note at its turn, it swaps along its chain, which is found in the window as the earlier swaps left it.
- The click is one change, and leaves the note on every picked pane. If they all have the note already, the page says so, and there's no Undo step.
- The click is refused, and changes nothing, if a swap would alter a locked pane or if a picked pane lacks the note after the last turn. No other order is tried. So picked panes that share an edge, such as the rose's six inner petals with 6 copies, are always refused.
- A refusal gives the first of these reasons that applies. If a swap would alter a locked pane, it shows just the chains that would, with their padlocks. If picked panes share an edge, it puts a cross on each. Otherwise it puts one on each picked pane that would lose the note, and shows the chains through them.
- Hovering shows all the chains that a click would swap, and a resting pointer's are drawn afresh for each verse. After the click they're marked until the verse changes, and the page says how many panes changed. A pane that one chain swaps and another swaps back is marked, but isn't counted.

### Locks

- **Lock** keeps a pane's note. The verses share the padlocks, and in each verse a locked pane keeps the note that it has there.
- A lock holds through every recoloring, shuffle, palette, cut and erasure. So taking a locked note out of the palette is refused, and so is erasing between two locked panes.
- Erasing between a locked pane and an unlocked one leaves the joined pane locked, however much glass that adds to it.
- When a locked pane is cut, the piece with the padlock keeps the lock and the note. The cut is refused if that piece would be lost in a neighbor.
- A lock keeps a note's name and not its octave, so a cut or an erasure can change a locked pane's octave.
- Undo and **Start from** replace the whole window, locks and all.

### Notes through a cut or an erasure

- A cut or an erasure changes every verse, and verses that were alike are still alike afterward. If any verse refuses it, none changes, and the page names the first that did. Lead that's too intricate, or that cuts a locked pane too thin, is no one verse's fault, so none is named.
- A pane is untouched if it's neither divided nor joined to other glass. A pane that loses a sliver to a neighbor is touched, and so is that neighbor. A pane whose outline is only bent by rounding, by under a thousandth of the window's width, is untouched. So is one that a line crosses without dividing it, as from an island to the rim.
- In each verse, if any coloring keeps the locks and every untouched pane's note, the page uses one.
- After that, divided and joined panes keep an old note where they can. A divided pane keeps its note in one piece: the one where its name was drawn, or else the largest that can have it. A joined pane takes the note of its largest part that fits. Where two can't both keep a note, a pane that only lost or gained a sliver comes first, and then the larger.
- If no coloring is found that keeps every untouched pane's note, the change goes ahead. It keeps the locks, and treats every other note as a preference, so it may change more panes than the fewest possible.
- The page then marks all the untouched panes that changed in the showing verse, says how many there are, and names any other verse where some changed. The marks stay until the next message, another tool or Escape. When another verse is chosen or played, the message stays, and that verse's changed panes are marked.

### Verses

- A window has one to eight verses, whose pictures are below the strip. They share the lead, and each has its own notes and palette. **Recolor**, **Shuffle** and **Palette** change only the showing verse.
- **Add verse** puts a copy after the showing verse, and shows it. **Earlier** and **Later** move the showing verse. **Remove** takes it out if there's another, and then the next shows, or else the one before.
- Choosing a verse shows and plays it at once, without moving the beam. Neither that nor playing into a verse is a change, so it makes no Undo step, and doesn't make a pattern's or a link's window yours.

### Playing

- **Let the sun in** starts the beam. It sustains each pane that it touches, louder where more of it lies on the pane.
- The strip below the window is one turn, unrolled. Dragging along it holds the beam, and so does holding Space while it has the focus. The arrows there move the beam. Holding, dragging or nudging the beam never changes the verse.
- The verses play in order for one turn each, and the first follows the last. The sound changes verse at twelve o'clock, even if the page is busy or hidden, and a pane that lies across twelve o'clock changes note without chiming.
- **Repeat this verse** stays on the showing verse, and isn't saved.
- **Save sound** records every verse once as a WAV file, from the first, with one echo at the end.

### Undo and Redo

- Each change is one Undo step, and the last 200 can be undone. Undo and Redo show the verse where the change was made, and don't move the beam.
- Moving a verse past one just like it is a step.
- Setting the speed is a change. A drag of its slider is one step, unless it ends where it began, and so is each press of an arrow there.

### Saving, links and other tabs

- The window is saved in the browser, and **Copy link** shares it. The verses and the speed belong to the window, in the save, links, other tabs and earlier windows.
- A window opens at its first verse. A save, a link or an earlier window from before there were verses opens as one verse, at 3 turns a minute. A link with any bad verse is damaged.
- Looking at a link never replaces your saved window, and the link's window isn't kept. Changing it, or starting from a pattern, saves the new window and keeps yours.
- The browser's Back to the address with no link shows your own window again, and Forward shows the link's. Neither saves a window or loses one, even one that there was no room to save. Your own is the one that showed last without a link, and Back returns to it as Undo or Redo would.
- A tab that follows another's change stays at its own verse number, or else goes to the last. Undo there shows the first verse that the change altered.
- If the saved window can't be read, the page opens on the rose and says so. Before anything replaces that text, it goes under **Your earlier windows** as it is, marked **Damaged**, and can be removed as usual. The warning lasts until a reload or the second change. Text that goes bad while the page is open is announced and kept in the same way.
- If the browser has no room to keep your window, readable or not, it stays the saved one, and the page says that it couldn't save the new one. It tries again at each change, so removing an earlier window can make room. Until then, the new one lasts only as long as the page is open.

### Start from, and your earlier windows

- **Start from** makes one verse of a pattern, with the showing palette and speed, and keeps the window that it replaces under **Your earlier windows**.
- A pattern that you haven't changed isn't kept. After a reload, or in another tab, the page can't tell, and keeps it.
- Each earlier window is a small picture of its first verse, with the number of verses if it has several. It opens as a link does, and the page says that it's yours.
- The newest is first. No window is listed twice, and one that's kept a second time stays in its place. A long list scrolls, nothing drops off it, and Undo takes none off.
- The cross beside an earlier window removes it, after asking. That leaves the window that's showing, the saved one and the rest of the list as they were.

### Small screens

- On a phone, the swatches and **Let the sun in** come straight after the window. On a short one, the sentence under the title makes way for them.
- From 320 pixels wide up, the page and **Help** fit the screen's width, wherever the beam is.

## The code

| In site/src | What it has |
|-|-|
| geometry/ | Strokes and their copies, what a click aims at, lead on an exact grid, the panes that it encloses, what becomes of them in a cut, and the beam's sweep |
| rules/glass, piece, notes, graph, limits, refusal | A colored window, a piece and its verses, and their claims, parts and limits |
| rules/chain, recoloring | Chains, and recoloring several panes |
| rules/glazing, retuning, motif | First colorings, shuffles and palettes |
| rules/refit, refit_spec | Fitting a verse to new lead, and what the claims ask of that |
| rules/granting, coloring, backtrack | The two searches for notes, and the check of their answers |
| rules/score, code | A piece as music, and as the text of a save or a link |
| audio/ | The synthesizer, as plain functions |
| studio | The window that's showing, and its Undo steps |
| edits, report | Each change to the window, and what the page says about it |
| keeping | Saving, and every way in which one window replaces another. Read this to learn why none is lost. |
| saved, earlier, links | The forms of a saved window, the list of earlier ones, and links |
| hand, commands | The tool that's in hand, and the keys |
| player, speaker, recorder | The beam, the audio thread, and **Save sound** |
| app, views/ | What the page draws, and the claims about the whole page |
| counting | The list of the numbers below n |
| testing/ | The gestures, questions and ready-made windows that the page tests share |

A .tests file is named for the module that it tests, or else for its subject, as back_and_forward.tests is.

The page uses Stet's look, icons, dialog, tabs, tooltips, shortcuts and extra/undo. It leaves out toasts, because a message here explains marks on the window, and has to stay beside them for as long as they do. It leaves out list_keys, because the earlier windows are ordinary links and buttons, which Tab reaches. It leaves out extra/sortable, because the verses' pictures are tabs, where a tap or an arrow chooses one, and only the showing verse is moved.
