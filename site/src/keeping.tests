import random
import test_tabs { BrowserTab, becomes_true, css, open_blank_tab, open_tab, role, wait }
import ./audio/listening { strength }
import ./geometry/patterns { Pattern }
import ./rules/windows { left_to_right, piece_of, striped_code }
import ./testing/gestures { click_at, drag, lock_middle, set_speed }
import ./testing/openings {
  open_bare, open_five_stripes, open_saved, open_two_verses, open_with_earlier,
}
import ./testing/questions {
  caption, drawn_notes, five_notes, listed, listed_codes, marked_verse, note_at, pane_count,
  quarter_tunes, shown_code, shown_speed, verse_count,
}
import ./testing/saves { saved_code, store_window }

with test_tabs

test "a change to a linked window is there after a reload, and so is an Undo" {
  tab = open_five_stripes()
  expect five_notes(tab) == "C G D E A"
  click_at(tab, 800, 0)
  tab.reload()
  expect five_notes(tab) == "C G D E C" and tab.count(css(".padlock")) == 1
  tab.click("Bare")
  tab.click("Undo")
  tab.reload()
  expect five_notes(tab) == "C G D E C"
}

test "a Redo is there after a reload too" {
  tab = open_five_stripes()
  for button in ["Bare", "Undo", "Redo"] { tab.click(button) }
  tab.reload()
  expect pane_count(tab) == 1
}

test "a copied link shows a friend the same window" {
  tab = open_five_stripes()
  click_at(tab, 400, 0)
  tab.click("Copy link")
  expect caption(tab) == "Copied a link to this window."
  link = tab.copied() else ""
  friend = open_tab("/#{link.cut('#').1 else ""}", browser: "friend")
  expect five_notes(friend) == "C G D C A" and friend.count(css(".padlock")) == 1
}

test "only looking at a link leaves one's own window saved, and Undo goes back to it" {
  tab = open_tab("/")
  tab.click("Bare")
  tab.visit("/#{striped_code}")
  expect pane_count(tab) == 5
  expect pane_count(open_tab("/")) == 1
  tab.click("Undo")
  expect pane_count(tab) == 1 and tab.address() == "/"
}

const other_code = code.encode(piece_of([[:a, :e, :a, :e, :a], [:g, :e, :g, :e, :g]]))

test "looking at a link again, by Undo and Redo, leaves one's own window saved" {
  tab = open_tab("/")
  tab.click("Bare")
  tab.visit("/#{striped_code}")
  for button in ["Undo", "Redo"] { tab.click(button) }
  expect pane_count(tab) == 5 and pane_count(open_tab("/")) == 1
}

test "Undo goes back to one's own window after a second link, as the page says" {
  tab = open_tab("/")
  tab.click("Bare")
  tab.visit("/#{striped_code}")
  tab.visit("/#{other_code}")
  expect caption(tab).ends_with("Undo goes back to your own.")
  tab.click("Undo")
  expect pane_count(tab) == 1 and pane_count(open_tab("/")) == 1
}

test "a change to a linked window that's been undone stays undone after a reload" {
  tab = open_five_stripes()
  click_at(tab, 800, 0)
  tab.click("Undo")
  tab.reload()
  expect five_notes(tab) == "C G D E A"
}

test "a damaged link doesn't pass off a friend's window as one's own" {
  tab = open_five_stripes()
  tab.visit("/#{other_code.first_bytes(200)}")
  expect caption(tab).starts_with("That link is damaged") and not caption(tab).contains("your own")
}

type Look = first_link | second_link | damaged_link | undo | redo | reload

fn take_a_look(tab: BrowserTab, look: Look) {
  match look {
    :first_link => tab.visit("/#{striped_code}")
    :second_link => tab.visit("/#{other_code}")
    :damaged_link => tab.visit("/#{other_code.first_bytes(200)}")
    :undo => tab.press("ctrl+z")
    :redo => tab.press("ctrl+shift+z")
    :reload => tab.reload()
  }
}

const own_code = code.encode(piece_of([[:d, :c, :d, :c, :d]]))

fn open_own_window() -> BrowserTab { open_saved(own_code) }

test "however one looks at links, one's own window stays saved, and is where the page says" {
  set_time_limit(120s)
  var rng = random.new(each(0..8))
  tab = open_own_window()
  for _ in 0..20 {
    look = Look.all[rng.below(Look.all.size)]
    is_promised = look == :undo and caption(tab).ends_with("Undo goes back to your own.")
    take_a_look(tab, look)
    expect saved_code(tab) == own_code
    if is_promised or caption(tab).contains("is your own") { expect five_notes(tab) == "D C D C D" }
  }
}

// The saved window and any that the page has links to, as someone who came back later would find.
fn codes_on_offer() -> List<Text> {
  tab = open_tab("/")
  codes = listed_codes(tab) + [saved_code(tab)]
  tab.close()
  codes
}

test "one's own window can be had back after a click on a friend's, and a reload" {
  tab = open_own_window()
  tab.visit("/#{striped_code}")
  click_at(tab, 800, 0)
  tab.reload()
  expect five_notes(tab) == "C G D E C" and codes_on_offer().has(own_code)
}

test "going back to an earlier window and changing it keeps the later one too" {
  tab = open_own_window()
  tab.visit("/#{striped_code}")
  click_at(tab, 800, 0)
  tab.click("Window 1, 5 panes")
  expect five_notes(tab) == "D C D C D"
  tab.click("Bare")
  tab.reload()
  expect pane_count(tab) == 1 and listed_codes(tab).size == 2 and listed_codes(tab)[1] == own_code
  tab.click("Window 1, 5 panes")
  expect five_notes(tab) == "C G D E C"
}

test "nothing is set aside by looking at a link, or by changing one's own window" {
  tab = open_own_window()
  tab.visit("/#{striped_code}")
  for button in ["Undo", "Redo", "Undo", "Shuffle", "Shuffle"] { tab.click(button) }
  expect tab.count(css("a")) == 0
}

test "a window that there's no room to set aside stays saved" {
  tab = open_own_window()
  tab.visit("/#{striped_code}")
  tab.set_storage_full(true)
  tab.click("Bare")
  expect saved_code(tab) == own_code
  tab.set_storage_full(false)
  tab.click("Rose")
  expect saved_code(tab) != own_code and codes_on_offer().has(own_code)
}

fn notes_in(text: Str) -> Text {
  piece = code.decode(text) else panic("the saved window can't be read")
  left_to_right(piece.verses[0]).map(note => note.label).join(" ")
}

test "in any run of links and changes in two tabs, no saved window is lost unseen" {
  set_time_limit(120s)
  var rng = random.new(each(0..6)), replaced_unseen = List<Text>()
  tabs = [open_own_window(), open_tab("/")]
  for _ in 0..24 {
    tab = tabs[rng.below(2)]
    (was, shown) = (saved_code(tab), five_notes(tab))
    if rng.below(4) == 0 {
      tab.click("Shuffle")
    } else {
      take_a_look(tab, Look.all[rng.below(Look.all.size)])
    }

    wait(100ms)
    if saved_code(tab) != was and shown != notes_in(was) { replaced_unseen.push(was) }
  }

  offered = codes_on_offer()
  expect replaced_unseen.filter(text => not offered.has(text)).map(text => notes_in(text)) == []
}

test "a window that Start from replaces can be had back after a reload" {
  tab = open_bare()
  drag(tab, [(-500, 0), (500, 0)])
  drag(tab, [(0, -500), (0, 500)])
  tab.click("Lock")
  click_at(tab, 400, 400)
  (notes, mine) = (drawn_notes(tab), saved_code(tab))
  tab.click("Rose")
  tab.reload()
  expect pane_count(tab) == 79 and listed_codes(tab) == [mine]
  tab.click(listed(0))
  expect notes.size == 4 and drawn_notes(tab) == notes and tab.count(css(".padlock")) == 1
  expect shown_code(tab) == mine
}

test "an earlier window opens as a link does, but the page says whose it is" {
  tab = open_with_earlier([own_code])
  tab.click("Bare")
  bare = saved_code(tab)
  tab.click(listed(0))
  said = "This is one of your earlier windows. Undo goes back to your latest."
  expect five_notes(tab) == "D C D C D" and caption(tab) == said and saved_code(tab) == bare
  tab.reload()
  expect five_notes(tab) == "D C D C D" and caption(tab) == said
  tab.click("Undo")
  expect pane_count(tab) == 1
  tab.visit("/#{striped_code}")
  expect caption(tab).starts_with("This window came from a link.")
}

test "Back leaves an earlier window for one's own, and Forward returns to it" {
  set_time_limit(120s)
  tab = open_tab("/")
  tab.click("Shuffle")
  rose = saved_code(tab)
  for button in ["Nautilus", "Shuffle"] { tab.click(button) }
  nautilus = saved_code(tab)
  tab.click(listed(0))
  for step, due in [nautilus, rose, nautilus, nautilus] {
    match step {
      0 | 2 => tab.back()
      1 => tab.forward()
      else => tab.reload()
    }

    expect shown_code(tab) == due and listed_codes(tab) == [rose] and saved_code(tab) == nautilus
  }
}

test "Back from an earlier window that Undo came to shows the change that was undone" {
  set_time_limit(120s)
  tab = open_tab("/")
  tab.click("Shuffle")
  rose = saved_code(tab)
  for button in ["Nautilus", "Shuffle"] { tab.click(button) }
  nautilus = saved_code(tab)
  for target in [listed(0), "Shuffle"] { tab.click(target) }
  later_rose = saved_code(tab)
  tab.click("Undo")
  expect shown_code(tab) == rose and later_rose != rose
  tab.back()
  expect caption(tab) == "This is your own window again."
  expect shown_code(tab) == later_rose and saved_code(tab) == later_rose
  expect listed_codes(tab) == [nautilus, rose]
}

test "Back from a friend's link shows one's own window, even if there was no room to save it" {
  tab = open_own_window()
  tab.set_storage_full(true)
  tab.click("Bare")
  lock_middle(tab)
  unsaved = shown_code(tab)
  tab.visit("/#{striped_code}")
  tab.set_storage_full(false)
  for due in [unsaved, striped_code, unsaved] {
    if due == unsaved { tab.back() } else { tab.forward() }
    expect (caption(tab) == "This is your own window again.") == (due == unsaved)
    expect shown_code(tab) == due and saved_code(tab) == own_code and listed_codes(tab) == []
  }

  tab.click("Add verse")
  expect saved_code(tab) == shown_code(tab) and listed_codes(tab) == [own_code]
}

test "the page doesn't speak of a link for an earlier window that's showing already, or damaged" {
  tab = open_with_earlier(["AQHo"])
  lock_middle(tab)
  for target in ["Bare", "Undo", listed(0)] { tab.click(target) }
  expect caption(tab) == "This is one of your earlier windows, and it was showing already."
  tab.click(listed(1))
  expect caption(tab) == "That earlier window is damaged, and can't be opened."
}

// The middle pane is recolored to whichever of C and D it isn't.
fn recolor_middle(tab: BrowserTab) {
  tab.click(if note_at(tab, 0, 0) == "C" { "Recolor with D" } else { "Recolor with C" })
  click_at(tab, 0, 0)
}

test "browsing the patterns keeps none, and one that's been changed is kept once" {
  set_time_limit(120s)
  tab = open_tab("/")
  for pattern in ["Sunflower", "Nautilus", "Bare", "Rose"] { tab.click(pattern) }
  expect not tab.is_visible("Your earlier windows")
  expect caption(tab) == "This is a new window. Undo brings back the last one."
  untouched = saved_code(tab)
  recolor_middle(tab)
  rose = saved_code(tab)
  tab.click("Bare")
  expect tab.is_visible("Your earlier windows")
    and listed_codes(tab) == [rose]
    and rose != untouched
  expect caption(tab) == "This is a new window. Your last one is under Your earlier windows."
  tab.click("Undo")
  expect pane_count(tab) == 79 and saved_code(tab) == rose and listed_codes(tab) == [rose]
  tab.click("Bare")
  expect listed_codes(tab) == [rose] and caption(tab).ends_with("under Your earlier windows.")
}

test "a pattern isn't kept after Undo or a link either, but is after a reload or in another tab" {
  (tab, other) = (open_tab("/"), open_tab("/"))
  tab.click("Bare")
  lock_middle(tab)
  tab.click("Undo")
  tab.visit("/#{striped_code}")
  for button in ["Nautilus", "Undo", "Undo", "Redo", "Redo", "Bare"] { tab.click(button) }
  expect listed_codes(tab) == []
  bare = saved_code(tab)
  tab.reload()
  tab.click("Nautilus")
  wait(100ms)
  expect listed_codes(tab) == [bare]
  nautilus = saved_code(tab)
  other.click("Bare")
  expect listed_codes(other) == [nautilus, bare]
}

test "Start from keeps one's own window behind a link, and not the link's" {
  tab = open_tab("/")
  lock_middle(tab)
  mine = saved_code(tab)
  tab.visit("/#{other_code}")
  tab.click("Nautilus")
  expect caption(tab).ends_with("under Your earlier windows.")
  tab.reload()
  expect code.decode(saved_code(tab))?.verses[0].layout.leadwork == Pattern.nautilus.leadwork()
  expect shown_code(tab) == saved_code(tab) and listed_codes(tab) == [mine]
  tab.click(listed(0))
  expect pane_count(tab) == 79 and tab.count(css(".padlock")) == 1
}

test "when Start from can't keep a window, that stays saved and the page says so" {
  tab = open_own_window()
  if each(false, true) { tab.visit("/#{striped_code}") }
  tab.set_storage_full(true)
  tab.click("Bare")
  expect caption(tab).contains("couldn't save") and tab.has_text(role(:alert), "couldn't save")
  expect listed_codes(tab) == []
  lock_middle(tab)
  expect saved_code(tab) == own_code and tab.has_text(role(:alert), "couldn't save")
  tab.reload()
  expect five_notes(tab) == "D C D C D" and tab.count(role(:alert)) == 0
}

// set_storage_full refuses every write, so only a real quota can refuse the list and allow a save.
test "a pattern that's small enough to save doesn't replace a window that the list has no room for" {
  tab = open_tab("/")
  recolor_middle(tab)
  mine = saved_code(tab)
  chromium_quota = 5 * 1024 * 1024
  tab.store(:local, "filler", "x".repeat(chromium_quota - mine.size - mine.size / 2))
  tab.click("Bare")
  expect caption(tab).contains("couldn't save") and pane_count(tab) == 1
  tab.reload()
  expect shown_code(tab) == mine and listed_codes(tab) == []
}

test "windows that there was no room for are kept once there is, even if they were never saved" {
  tab = open_own_window()
  tab.set_storage_full(true)
  tab.click("Bare")
  lock_middle(tab)
  unsaved = shown_code(tab)
  tab.click("Nautilus")
  tab.set_storage_full(false)
  tab.click("Shuffle")
  expect listed_codes(tab) == [unsaved, own_code] and saved_code(tab) == shown_code(tab)
  expect tab.count(role(:alert)) == 0
}

test "a window that's waiting for room isn't lost to another tab's Start from" {
  (tab, other) = (open_own_window(), open_tab("/"))
  tab.set_storage_full(true)
  tab.click("Bare")
  lock_middle(tab)
  unsaved = shown_code(tab)
  tab.set_storage_full(false)
  other.click("Nautilus")
  wait(100ms)
  expect shown_code(tab) == shown_code(other) and listed_codes(tab) == [unsaved, own_code]
}

// A slot that has failed to save holds on to its own value, and stops following other tabs.
test "after a failed save, Start from keeps both that window and what another tab has made since" {
  (tab, other) = (open_own_window(), open_tab("/"))
  tab.set_storage_full(true)
  lock_middle(tab)
  tab.set_storage_full(false)
  other.click("Bare")
  lock_middle(other)
  (unsaved, others) = (shown_code(tab), shown_code(other))
  tab.click("Nautilus")
  expect listed_codes(tab) == [others, unsaved, own_code]
}

test "Start from keeps a window that another tab saved while this one wasn't listening" {
  tab = open_tab("/")
  store_window(tab, own_code, is_heard: false)
  tab.click("Bare")
  expect pane_count(tab) == 1 and listed_codes(tab) == [own_code]
}

test "a link's window that another tab has saved is one's own, and is kept" {
  tab = open_five_stripes()
  store_window(tab, striped_code)
  wait(100ms)
  tab.click("Bare")
  expect listed_codes(tab) == [striped_code]
}

// The only pattern in these runs is Bare, so a saved window with a lead, a lock or a second verse
// has had work.
fn is_worked_on(text: Str) -> Bool {
  piece = code.decode(text) else panic("the saved window can't be read")
  piece.verses[0].size() > 1 or piece.verses[0].locks[0] or piece.verses.size > 1
}

type Move = look(Look) | start | open_earlier | remove_earlier | lock | shuffle | add_verse

fn make_move(tab: BrowserTab, move: Move) {
  match move {
    :look(look) => take_a_look(tab, look)
    :start => tab.click("Bare")
    :open_earlier => if not listed_codes(tab).is_empty() { tab.click(listed(0)) }
    :remove_earlier => if not listed_codes(tab).is_empty() {
      for target in [css(".gallery li:first-child button"), "Remove"] { tab.click(target) }
    }
    :lock => lock_middle(tab)
    :shuffle => tab.click("Shuffle")
    :add_verse => tab.press_in("Add verse", "enter")
  }
}

test "whatever is done in two tabs, a window that's had work stays saved or on the list" {
  set_time_limit(120s)
  moves: List<Move> = Look.all.map(it => Move.look(it))
    + [:start, :start, :open_earlier, :remove_earlier, :lock, :lock, :shuffle, :add_verse]
  var rng = random.new(each(0..6)), ever_saved = Set.of([own_code])
  tabs = [open_own_window(), open_tab("/")]
  for _ in 0..24 {
    (tab, move) = (tabs[rng.below(2)], moves[rng.below(moves.size)])
    (was_saved, was_listed) = (saved_code(tab), listed_codes(tab))

    // A change to the saved window itself, or an Undo or a Redo of one, is meant to take its place.
    is_revised =
      move is :lock | :shuffle | :add_verse | :look(:undo | :redo) and shown_code(tab) == was_saved
    make_move(tab, move)
    wait(100ms)
    (now_saved, now_listed) = (saved_code(tab), listed_codes(tab))
    ever_saved.add(now_saved)
    if is_worked_on(was_saved) and not is_revised {
      expect now_saved == was_saved or now_listed.has(was_saved)
    }

    if move == :remove_earlier and not was_listed.is_empty() {
      expect now_listed == was_listed[1..] and now_saved == was_saved
    } else {
      expect was_listed.all(text => now_listed.has(text))
    }

    // The list has nothing twice, and no window that was only looked at.
    expect Set.of(now_listed).size == now_listed.size
    expect now_listed.all(text => ever_saved.has(text))
    expect listed_codes(tabs[0]) == listed_codes(tabs[1])
  }
}

type Trip = move(Move) | back | forward | fill_storage(Bool)

fn all_stored(tab: BrowserTab) -> List<Text?> {
  tab.stored_keys(:local).map(key => tab.stored(:local, key))
}

test "the window that shows is the address's or one's own, and Back and Forward store nothing" {
  set_time_limit(120s)
  looks: List<Look> = [:first_link, :second_link, :undo, :undo, :redo, :reload]
  trips: List<Trip> = looks.map(it => Trip.move(:look(it)))
    + [Move.start, :open_earlier, :lock].map(it => Trip.move(it))
    + [:back, :back, :back, :forward, :forward, :fill_storage(true), :fill_storage(false)]

  // `own` is the last window that showed without a link, and `place` is in the browser's history.
  var rng = random.new(each(0..8)), own: Text = own_code, place = 0, last_place = 0
  tab = open_own_window()
  for _ in 0..40 {
    (trip, address, stored) = (trips[rng.below(trips.size)], tab.address(), all_stored(tab))
    match trip {
      :move(move) => make_move(tab, move)
      :back if place > 0 => tab.back()
      :forward if place < last_place => tab.forward()
      :fill_storage(is_full) => tab.set_storage_full(is_full)
      else => continue
    }

    (shown, link) = (shown_code(tab), tab.address().cut('#').1?.text())
    match trip {
      :back | :forward => {
        place += if trip == :back { -1 } else { 1 }
        expect shown == (link else own) and all_stored(tab) == stored
      }
      :move(:open_earlier | :look(:first_link | :second_link)) if tab.address() != address => {
        (place, last_place) = (place + 1, place + 1)
      }
      :move(:look(:reload)) => own = saved_code(tab)
      else => {}
    }

    if link is none { own = shown } else { expect link == shown }
  }
}

test "a damaged link or save gives a window all the same" {
  tab = open_blank_tab()
  store_window(tab, "AQHo")
  tab.visit("/#{striped_code.first_bytes(200)}")
  expect pane_count(tab) == 79 and caption(tab).starts_with("That link is damaged")
}

test "two tabs follow each other's changes, and either can undo them" {
  (first, second) = (open_five_stripes(), open_tab("/"))
  click_at(first, 800, 0)
  wait(100ms)
  expect five_notes(second) == "C G D E C"
  second.click("Bare")
  wait(100ms)
  expect pane_count(first) == 1 and caption(first) == "This window was changed in another tab."
  first.click("Undo")
  wait(100ms)
  expect five_notes(first) == "C G D E C" and five_notes(second) == "C G D E C"
}

test "a link has the verses and the speed, and playing or choosing them isn't a change" {
  set_time_limit(120s)
  tab = open_two_verses()
  set_speed(tab, 6)
  friend = open_tab("/", browser: "friend")
  lock_middle(friend)
  theirs = saved_code(friend)
  friend.visit("/#{shown_code(tab)}")
  friend.set_frame_rate(4)
  expect marked_verse(friend) == 1 and shown_speed(friend) == 6
  expect quarter_tunes(friend) == ["C D E G", "D C E G"]
  friend.click("Let the sun in")
  wait(11s)
  expect marked_verse(friend) == 2
  friend.click("Verse 1")
  expect saved_code(friend) == theirs and listed_codes(friend) == []

  friend.click("Verse 2")
  friend.visit("/#{striped_code}")
  expect five_notes(friend) == "C G D E A" and friend.count(css(".padlock")) == 1
  expect verse_count(friend) == 1 and shown_speed(friend) == 3
}

test "Undo can go back to a link that has fewer verses than the one that it replaced" {
  tab = open_tab("/#{other_code}")
  for button in ["Verse 2", "Vespers", "Undo"] { tab.click(button) }
  expect marked_verse(tab) == 2
  tab.visit("/#{striped_code}")
  for button in ["Redo", "Undo"] { tab.click(button) }
  expect verse_count(tab) == 1 and five_notes(tab) == "C G D E A"
}

test "Start from makes one verse in the showing palette, and the window that it keeps has all" {
  tab = open_two_verses()
  for button in ["Vespers", "Bare"] { tab.click(button) }
  expect verse_count(tab) == 1 and tab.texts(css(".scale[aria-pressed=true]")) == ["Vespers"]
  for target in ["Add verse", listed(0)] { tab.click(target) }
  expect marked_verse(tab) == 1 and quarter_tunes(tab) == ["C D E G", "E♭ C F G"]
}

test "Repeat this verse isn't a change, and isn't saved" {
  tab = open_own_window()
  tab.click("Repeat this verse")
  expect tab.attribute("Repeat this verse", "aria-pressed") == "true" and tab.is_disabled("Undo")
  tab.click("Add verse")
  tab.reload()
  expect tab.attribute("Repeat this verse", "aria-pressed") == "false"
}

test "two tabs share the verses, and each stays in its own while there is one" {
  (tab, other) = (open_own_window(), open_tab("/"))
  for button in ["Add verse", "Add verse", "Verse 2", "Vespers"] { tab.click(button) }
  wait(100ms)
  expect verse_count(other) == 3 and marked_verse(other) == 1 and five_notes(other) == "D C D C D"
  other.click("Undo")
  wait(100ms)
  expect marked_verse(other) == 2 and five_notes(tab) == "D C D C D"
  for button in ["Redo", "Verse 3"] { other.click(button) }
  wait(100ms)
  for button in ["Verse 3", "Remove verse"] { tab.click(button) }
  wait(100ms)
  expect marked_verse(other) == 2 and five_notes(other) == "E♭ C E♭ C E♭"
}

// How strong a frequency is in the left channel, for a quarter of a second from this time.
fn heard(file: [u8], seconds: F64, frequency: F64) -> F64 {
  first = (seconds * 44100.0).to_int_clamped()
  samples = List.filled_by(11_025, i => {
    F64(i16.wrap(file.le16(44 + 4 * (first + i)) else panic("the file is short"))) / 32767.0
  })

  strength(samples, 44100.0, frequency)
}

test "the saved sound is one turn of the window that's on the page" {
  tab = open_five_stripes()
  tab.type("Turns a minute", "12")
  tab.click("Save sound")
  expect becomes_true(10s, () => tab.downloads().size == 1)
  file = tab.downloads()[0].body
  expect file.starts_with("RIFF") and file.size == 44 + (5 + 2) * 44_100 * 4
  expect file.le32(4) == u32(file.size - 8) and file.le32(40) == u32(file.size - 44)

  // E is at three o'clock, G is at nine, and D is always there.
  (d, e, g) = (293.66, 329.63, 392.0)
  expect heard(file, 1.2, e) > 0.05 and heard(file, 1.2, g) < 0.005
  expect heard(file, 3.7, g) > 0.05 and heard(file, 3.7, e) < 0.005
  expect heard(file, 1.2, d) > 0.05 and heard(file, 3.7, d) > 0.05
}

test "the saved sound is every verse once, from the first, and then one echo" {
  set_time_limit(120s)
  tab = open_two_verses()
  set_speed(tab, 6)
  tab.click(each("Verse 1", "Repeat this verse"))
  tab.click("Save sound")
  expect becomes_true(10s, () => tab.downloads().size == 1) and caption(tab) == "Recorded 2 verses."
  file = tab.downloads()[0].body
  expect file.size == 44 + 22 * 44_100 * 4 and file.le32(40) == u32(file.size - 44)
  (c, d, e, g) = (261.63, 293.66, 329.63, 392.0)
  for i, due in [c, d, e, g, d, c, e, g] {
    expect heard(file, 2.5 * F64(i), due) > 0.05
    expect [c, d, e, g].filter(note => heard(file, 2.5 * F64(i) + 2.25, note) > 0.005) == [due]
  }

  expect heard(file, 20.0, g) > 0.005 and heard(file, 20.0, c) < 0.001
}
