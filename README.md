# Stained Glass Without Unisons

A round window whose colors are notes. You draw the lead, the page colors the panes so that neighbors differ, and a sunbeam sweeps them into chords. The lead is the rhythm, and the colors are the tune.

    stet run --watch    # serves it at http://127.0.0.1:8080
    stet release        # writes the site to site/dist

It's written in Stet, whose pages are experimental, and it has been tried only in Chromium. The sound needs https or localhost.

## Using it

- **Let the sun in** starts the beam. It sustains each pane that it touches, louder where more of it lies on the pane. The strip below the window is one turn unrolled, and dragging along that holds the beam.
- **Recolor** gives a pane the chosen note, and swaps the two notes along its chain. Hover to see the chain first. **Lock** keeps a pane's note.
- **Freehand**, **Straight** and **Ring** draw lead, and **Erase** takes it out. **Copies** and **Mirror** repeat either round the center.
- **Palette** picks five or six of the twelve notes, from a keyboard or a ready-made scale.
- The window is saved in the browser. **Copy link** shares it, and **Save sound** records one turn as a WAV file. **Help** lists the keys, including those for drawing without a mouse.

## The rules that it keeps

**Proved,** by `stet prove`, of the code in site/src/rules and site/src/geometry/layout.stet:

- Panes whose outlines share an edge never have the same note, and every note is in a palette of five or six. That holds for any window, however it was made or loaded.
- Panes that meet only at a point aren't neighbors, so they may have the same note.
- Recoloring swaps two notes on all the panes that are connected to the chosen one through those notes, and on no others.
- A swap is refused exactly when it would alter a locked pane. The window is then unchanged, and the refusal names the chain and its locked panes.
- Recoloring never changes when a pane sounds, or how wide it is then. Nor does a shuffle or a new palette. This is proved of the score that the synthesizer is given, in which each pane sounds its own note.

**Checked on every call.** After a cut, an erasure, a shuffle or a new palette, an unproved search chooses the notes. It's proved that its answer is used only if neighbors differ and every locked pane has kept its note.

**Only tested:**

- Turning strokes into outlines, and measuring the beam on them. Generated scribbles check that the panes fill the window, that each is heard, and that panes which look as if they share an edge are neighbors.
- That the search finds a coloring whenever nothing is locked. With locks it can miss one that exists, and then refuses the change.
- The synthesizer's pitches and loudness, by measuring its samples. test/listen.mjs listens to the built page in Chromium. Nobody has yet judged the sound by ear.
- Saving and links, and all that the page draws and does, including showing a refused chain.

`stet test --scripts` runs the tests.

## What the brief left open

- A palette holds note names. A pane's octave comes from where it lies: low in the middle, and high at the rim.
- Each end of a line runs on until it meets lead, and an end that just overshoots is trimmed.
- Glass that's too thin to see is joined to a neighbor. Lines that miss a junction by a hair leave a very short edge, which counts as an edge.
- A lock also holds through other changes. Erasing between two locked panes is refused, and so is taking a locked note out of the palette. When a locked pane is cut, the piece with the padlock keeps the lock and the note. Undo and **Start from** replace the whole window, locks and all.
- A window has at most 250 panes, and 5,000 straight pieces of lead.
- Opening a link doesn't replace your saved window until you change something. Undo brings yours back until you leave the page.

## The code

| In site/src | What it has |
|-|-|
| geometry/ | Strokes, lead on an exact grid, the panes that it encloses, and the beam's sweep |
| rules/ | Notes, chains, the colored window and its claims, the score, and the saved form |
| audio/ | The synthesizer, as plain functions |
| studio, hand, player, speaker, keeping, commands | The page's state |
| views/ | What it draws |

It uses Stet's look, icons, dialog, tooltips, shortcuts and extra/undo. It leaves out toasts, because a message here explains marks on the window, and has to stay beside them for as long as they do.
