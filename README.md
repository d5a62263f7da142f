# Stained Glass Without Unisons

A round window whose colors are notes. You draw the lead, the page colors the panes so that neighbors differ, and a sunbeam sweeps them into chords. The lead is the rhythm, and the colors are the tune.

    stet run --watch    # serves it at http://127.0.0.1:8080
    stet release        # writes the site to site/dist

It's written in Stet, whose pages are experimental, and it has been tried only in Chromium. The sound needs https or localhost.

## Using it

- **Let the sun in** starts the beam. It sustains each pane that it touches, louder where more of it lies on the pane. The strip below the window is one turn unrolled, and dragging along that holds the beam. So does holding Space while the strip has the focus, and the arrows move it.
- **Recolor** gives a pane the chosen note, and swaps the two notes along its chain. Hover to see the chain first. **Lock** keeps a pane's note.
- **Freehand**, **Straight** and **Ring** draw lead, and **Erase** takes it out.
- **Copies** and **Mirror** repeat a line, an erasure or a recoloring round the center.
- **Palette** picks five or six of the twelve notes, from a keyboard or a ready-made scale.
- **Add verse** gives the window another coloring, and the verses play in order. Their pictures are below the strip.
- On a phone, the swatches and **Let the sun in** come straight after the window. On a short one, the sentence under the title makes way for them. From 320 pixels wide up, the page and **Help** fit the screen's width, wherever the beam is.
- The window is saved in the browser. **Copy link** shares it, and **Save sound** records its verses as a WAV file. **Help** lists the keys, including those for drawing without a mouse.

## The rules that it keeps

**Proved,** by `stet prove`:

*Panes and verses*

- Panes that share an edge never have the same note, and every note is in a palette of five or six. That holds in every verse of any window, however it was made or loaded.
- Panes that meet only at a point may have the same note. What looks like a point may be a short edge.
- A window has one to eight verses, all with the same lead and padlocks, and so with the same rhythm.
- Recoloring, shuffling or changing the palette of one verse never alters another. Locking a pane or setting the speed alters no verse's notes.
- Showing another verse doesn't change the window or its Undo steps, or make a link's window yours.

*Recoloring*

- A swap exchanges two notes on all the panes that are connected to the chosen one through those notes, and on no others. It's refused exactly when it would alter a locked pane.
- A recoloring makes the picked panes' swaps, one after another. It's refused exactly when one of them is, or when a picked pane would end up without the note, which is checked on every click.
- A recoloring that's carried out leaves the note on every picked pane. One that's refused leaves the window as it was.
- With one pane picked, a refusal reports the chain and its locked panes. That they're then drawn is only tested.
- Recoloring never changes when a pane sounds, how wide it is then, or its octave. Nor does a shuffle or a new palette. That's proved in four parts:
  - None of the three changes the lead or the speed, or moves, starts or stops the beam.
  - The same lead always gives the same rhythm: a pane sounds wherever the beam is measured to lie on it.
  - The synthesizer is given only this window's music, the page's own beam, and a sample of a note that you pick.
  - New notes or another verse don't move the synthesizer's beam. A pane chimes when the beam reaches it, and never because its note has changed.

*Sound*

- Left to itself, the sound goes on to the next verse at twelve o'clock and at no other time, and from the last verse to the first. With **Repeat this verse** it stays.
- Each pitch's loudness comes from the total width of its panes under the beam.

*Locks and refusals*

- In every verse, a locked pane keeps its note and its lock through a shuffle and a new palette. After a cut or an erasure, the pane under its padlock has them, though perhaps in another octave. No other pane becomes locked.
- After a cut, each locked pane is mostly glass that was locked before, which is checked on every cut. An erasure may join any amount of glass to a locked pane.
- A shuffle is never refused, and nor is a palette that has all the notes in use.
- The search says that there's no way to keep a verse's locked notes only if there's none.
- No cut, erasure, link or save gives a window over 250 panes or 5,000 pieces of lead. Once a stroke has been trimmed and joined to the lead, it's refused as too much only if the window would be over those limits.

*Notes through a cut or an erasure*

- When the verses are fitted to new lead, each untouched pane keeps its note if any coloring of its verse keeps them all and the locks, unless a search for notes gives up. That the page shows that result, and the measuring of which panes are untouched, are only tested.
- The page's report of the change lists exactly the untouched panes whose notes changed, in every verse. That they're then marked, counted and put in words is only tested.

*Earlier windows*

- The code that removes an earlier window is called from just one place. That it asks first, and heeds the answer, is only tested.

**Where the proofs stop.**

- The proofs begin once a click or a stroke has been understood, and end before anything is drawn. That a click recolors at all, with the swatch's note, and which panes it picks in what order, is only tested. So is all measuring of glass.
- The proofs about a cut, an erasure and a shuffle say what each leaves alone. That the page makes them at all, and that divided and joined panes keep an old note where they can, is only tested. So is that the page takes a palette which drops a note in use.
- The search for notes may give up, after 2,000 dead ends. If it was trying to keep the untouched panes' notes, the cut or the erasure goes ahead. If it was trying to keep just the locked ones, a cut, an erasure or a palette is refused with "found no way", and a shuffle leaves the notes as they are. Nothing proves that this is rare.
- The quick search that's tried first isn't proved. Its answer is checked on every call, and a proved search takes over if it has none.
- The proofs about sound say what the synthesizer is sent, and how loud it aims to make each pitch. They don't say that it's sent in time, or what comes out of the speakers.
- Each control is proved separately. One that's added later can't make a unison, but could change the lead or a lock, as Undo and **Start from** do.
- The proofs about controls assume Stet's model of a page, which is experimental. No proof covers code that stops with an error.

**Only tested:**

- Turning strokes into outlines, and measuring the beam on them. Generated scribbles and sessions of drawing and erasing check that the panes fill the window, that each is heard, and that panes which look as if they share an edge are neighbors. A slow model checks each pane's width at every step.
- That **Mirror** changes nothing for a line on its axis, on generated lines and rings.
- That the panes which count as untouched are those with the same glass, by counting points, and that random cuts and erasures on the patterns lose no note that they could have kept.
- That the search doesn't give up, on generated windows and on the patterns with up to nine panes in ten locked. That with nothing locked there's always a coloring, and that a shuffle gives a new tune.
- That the sound keeps time with the drawn beam, to a tenth of a second, and is in the verse that's showing. site/src/speaker.tests plays the page's orders on a real synthesizer, through every control and kind of change.
- The synthesizer's tuning and loudness, by measuring its samples. test/listen.mjs listens to the built page in Chromium, times a pane's sound against its glow, and times the next verse while the page is kept busy. Nobody has yet judged the sound by ear.
- That looking at links saves nothing, and that a window which you've worked on stays saved or on the list, in random runs of **Start from**, links, opening and removing earlier windows, Undo, Redo, changes and reloads in two tabs.
- That Back and Forward show the window that the address stands for and store nothing, in random runs with storage full at times.
- That a saved window which can't be read is announced, and kept before anything replaces it, for nine kinds of bad text.
- That removing an earlier window loses no other, with two tabs asking at once, and that fifty of the largest windows are all pictured and leave **Help** close by.
- That a repeated recoloring is one Undo step, that hovering shows its chains, its count of changed panes, and the reason and the marks for its refusal. A slow model checks its notes too.
- That the page and **Help** fit screens from 320 to 1,920 wide, and that playing doesn't widen the page.
- Holding the beam, by the pointer or Space, and that this stays in the verse.
- Adding, moving and removing verses, which verse then shows, and which one a refusal names.
- That saves and links read back with their verses and speed, that old ones still open, and what **Save sound** records.
- The rest of saving and Undo, finding the pane under a click or a padlock, and all that the page draws and says, including a refused chain.

`stet test --scripts` runs the tests.

## What the brief left open

- A palette holds note names. A pane's octave comes from where it lies: low in the middle, and high at the rim.
- Each end of a line runs on until it meets lead, and an end that just overshoots is trimmed.
- A line that's its own mirror image, or one of its copies', cuts just as it does with **Mirror** off. So does one that's so near to its image that no glass would be seen between them.
- Glass that's too thin to see is joined to a neighbor. Lines that miss a junction by a hair leave a very short edge, which counts as an edge even if it's too short to see.
- A lock also holds through other changes. Erasing between two locked panes is refused, and so is taking a locked note out of the palette. Erasing between a locked pane and an unlocked one leaves the joined pane locked. When a locked pane is cut, the piece with the padlock keeps the lock and the note, and the cut is refused if that piece would be lost in a neighbor. A lock keeps a note's name and not its octave, so a cut or an erasure can change a locked pane's octave. Undo and **Start from** replace the whole window, locks and all.
- A window has at most 250 panes, and 5,000 straight pieces of lead. A stroke that has over 5,000 pieces with its copies is refused before it's fitted.

## Notes through a cut or an erasure

- A pane is untouched if it's neither divided nor joined to other glass. In each verse, if any coloring keeps the locks and every untouched pane's note, the page uses one. After that, divided and joined panes keep an old note where they can.
- If there's no such coloring, or the search for one gives up after 2,000 dead ends, the change goes ahead. It keeps the locks, and treats every other note as a preference.
- The page then marks the untouched panes that changed in the showing verse, says how many there are, and names any other verse where some changed.

What the ticket for this left open:

- A pane that loses a sliver to a neighbor is touched, and so is that neighbor. A pane whose outline is only bent by rounding, by under a thousandth of the window's width, isn't. Nor is one that a line crosses without dividing it, as from an island to the rim.
- A divided pane keeps its note in one piece: the one where its name was drawn, or else the largest that can have it. A joined pane takes the note of its largest part that fits. Where two can't both keep a note, a pane that only lost or gained a sliver comes first, and then the larger.
- The marks stay until the next message, another tool or Escape. When another verse is chosen or played, the message stays, and that verse's changed panes are marked.

## Recoloring with copies

- **Recolor** has its own **Copies** and **Mirror**, which start at 1 and off, and aren't saved. The buttons show and set them while it's in hand. Drawing and erasing share another setting, and **Lock** takes one pane.
- A click picks the pane under the pointer, and the pane under each copy of that spot. A pane that's picked twice counts once, and with one pane picked it's an ordinary recoloring.
- Each picked pane that lacks the note swaps along its chain: the clicked pane first, then its copies clockwise, then the mirror image and its copies clockwise.
- It's one change to the showing verse, with one Undo step. It leaves the note on every picked pane, or else it's refused, changes nothing, and shows why. If they all have the note already, the page says so, and there's no step.
- Hovering shows all the chains. Afterwards they're marked, and the page says how many panes changed.

What the ticket for this left open:

- Each pane has one turn, and its chain is found in the window as the earlier swaps left it. If a picked pane lacks the note after the last turn, the click is refused, and no other order is tried.
- So picked panes that share an edge, such as the rose's six inner petals with 6 copies, are always refused.
- A refusal gives the first of these that applies. If a swap would alter a locked pane, it shows just the chains that would, with their padlocks. If picked panes share an edge, it puts a cross on each. Otherwise it puts one on each picked pane that would lose the note, and shows the chains through them.
- A pane that one chain swaps and another swaps back is marked, but isn't counted as changed.
- A spot that's exactly on lead picks the pane to its right or below it, and so does each copy. A click on the stone picks nothing.
- While **Lock** is in hand, the buttons are dimmed, and show and set the setting for drawing.

## Verses

- A window has one to eight verses. Each has its own notes and palette, and they share the lead and the padlocks. A locked pane keeps, in each verse, the note that it has there.
- **Add verse** puts a copy after the showing verse, and shows it. **Earlier** and **Later** move the showing verse. **Remove** takes it out if there's another, and then the next shows, or else the one before.
- **Recolor**, **Shuffle** and **Palette** change only the showing verse. A cut or an erasure changes every verse. If one refuses it, none changes, and the page names that verse.
- Each change is one Undo step. Undo and Redo show the verse where it was made, and don't move the beam.
- Each verse lasts one turn, and the first follows the last. The sound changes verse at twelve o'clock, even if the page is busy or hidden, and a pane that lies across twelve o'clock changes note without chiming. A chain's marks go when the verse changes.
- Choosing a verse shows and plays it at once, without moving the beam. Neither that nor playing into one is a change, so it makes no Undo step, and doesn't make a pattern's or a link's window yours.
- **Repeat this verse** stays on the showing verse, and isn't saved. Holding, dragging or nudging the beam never changes the verse.
- **Save sound** records every verse once, from the first, with one echo at the end.
- The verses and the speed belong to the window: in the save, links, other tabs and earlier windows. Setting the speed is a change, with one Undo step for a drag.
- A window opens at its first verse. Old saves, links and earlier windows open as one verse, at 3 turns a minute. A link with any bad verse is damaged.
- **Start from** makes one verse, with the showing palette and speed.

What the ticket for verses left open:

- If several verses refuse a cut or an erasure, the first is named. Lead that's too intricate, or that cuts a locked pane too thin, is no one verse's fault, so none is named. Verses that were alike are still alike after a cut.
- Moving a verse past one just like it is an Undo step. A drag of the speed that ends where it began isn't, and each press of an arrow on that slider is.
- A tab that follows another's change stays at its own verse number, or else goes to the last. Undo there shows the first verse that the change altered.
- The chain under a resting pointer is what a click would swap, so it's drawn afresh for each verse.

## Your earlier windows

- **Start from** keeps the window that it replaces under **Your earlier windows**, where each opens as a link does, and the page says that it's yours. No window is listed twice, and Undo takes none off.
- Each is a small picture of its first verse, with the number of verses if it has several. The newest is first. One that's kept a second time stays in its place. A long list scrolls, and nothing drops off it.
- The cross beside one removes it, after asking. That leaves the window that's showing, the saved one and the rest of the list as they were.
- A pattern that you haven't changed isn't kept. After a reload, or in another tab, the page can't tell, and keeps it.
- Looking at a link never replaces your saved window, and the link's window isn't kept. Changing it, or starting from a pattern, saves the new window and keeps yours.
- The browser's Back to the address with no link shows your own window again, and Forward shows the link's. Neither saves a window or loses one, even one that there was no room to save. Your own is the one that showed last without a link, and Back returns to it as Undo or Redo would.
- If the saved window can't be read, the page opens on the rose and says so. Before anything replaces that text, it goes on the list as it is, marked **Damaged**, and can be removed as usual. The warning lasts until a reload or the second change. Text that goes bad while the page is open is announced and kept in the same way.
- If the browser has no room to keep your window, readable or not, it stays the saved one, and the page says that it couldn't save the new one. It tries again at each change, so removing an earlier window can make room. Until then, the new one lasts only as long as the page is open.

## The code

| In site/src | What it has |
|-|-|
| geometry/ | Strokes, lead on an exact grid, the panes that it encloses, what becomes of them in a cut, and the beam's sweep |
| rules/ | Notes, chains, the colored window and its claims, recoloring several panes, the two searches for notes, the piece and its verses, the score, and the saved form |
| audio/ | The synthesizer, as plain functions |
| studio, hand, player, speaker, keeping, earlier, commands | The page's state |
| views/ | What it draws |

It uses Stet's look, icons, dialog, tabs, tooltips, shortcuts and extra/undo. It leaves out toasts, because a message here explains marks on the window, and has to stay beside them for as long as they do. It leaves out list_keys, because the earlier windows are ordinary links and buttons, which Tab reaches. It leaves out extra/sortable, because the verses' pictures are tabs, where a tap or an arrow chooses one, and only the showing verse is moved.
