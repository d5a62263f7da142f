// A whole piece: several colorings of one window, which are played in order. Only this file can
// make or change one, so its claims hold for every piece that the page shows, plays or saves.
import ./glass { Glass }

pub const most_verses = 8

// In turns a minute.
pub type Speed = Int where 1 <= it <= 12

pub const usual_speed = 3

pub type Piece { pub readonly verses: List<Glass>, pub readonly speed: Speed }
  claim 1 <= @verses.size <= 8
  claim every verse in @verses { shares_lead_and_locks(@verses[0], verse) }

pub spec fn shares_lead_and_locks(a: Glass, b: Glass) -> Bool {
  identical(b.layout, a.layout) and b.locks == a.locks
}

pub fn Piece.new(verse: Glass, speed: Speed = usual_speed) -> Piece {
  claim result.verses.size == 1 and identical(result.verses[0], verse) and result.speed == speed

  Piece { verses: [verse], speed }
}

pub fn Piece.set_speed(edit self, speed: Speed) {
  claim identical(self, Piece { ..old self, speed })

  @speed = speed
}

// All else is as it was, including the speed.
pub spec fn differs_only_in(before: Piece, after: Piece, verse: Int) -> Bool {
  after.speed == before.speed
    and after.verses.size == before.verses.size
    and every other, was in before.verses {
      if other != verse { identical(after.verses[other], was) }
    }
}

pub fn Piece.set_verse(edit self, at: Int, verse: Glass) {
  require 0 <= at < @verses.size
  proved require shares_lead_and_locks(@verses[0], verse)
  claim identical(@verses[at], verse) and differs_only_in(old self, self, at)

  @verses[at] = verse
}

// Each verse keeps the note that it has there.
pub fn Piece.set_lock(edit self, pane: Int, is_locked: Bool) {
  require 0 <= pane < @verses[0].size()
  claim @speed == old @speed and @verses.size == old @verses.size
  claim every at, was in old @verses { has_lock_set(was, @verses[at], pane, is_locked) }

  for edit verse in @verses { verse.set_lock(pane, is_locked) }
}

pub spec fn has_lock_set(before: Glass, after: Glass, pane: Int, is_locked: Bool) -> Bool {
  identical(after.layout, before.layout)
    and after.notes == before.notes
    and after.palette == before.palette
    and every other, was in before.locks {
      after.locks[other] == if other == pane { is_locked } else { was }
    }
}

// Puts a copy after the verse.
pub fn Piece.copy_verse(edit self, at: Int) {
  require 0 <= at < @verses.size < most_verses
  claim @speed == old @speed and @verses.size == old @verses.size + 1
  claim every place, verse in @verses {
    identical(verse, (old @verses)[if place <= at { place } else { place - 1 }])
  }

  @verses.insert(at + 1, copy @verses[at])
}

pub fn Piece.remove_verse(edit self, at: Int) {
  require 0 <= at < @verses.size and @verses.size > 1
  claim @speed == old @speed and @verses.size == old @verses.size - 1
  claim every place, verse in @verses {
    identical(verse, (old @verses)[if place < at { place } else { place + 1 }])
  }

  _ = @verses.remove(at)
}

pub fn Piece.swap_verses(edit self, a: Int, b: Int) {
  require 0 <= a < @verses.size and 0 <= b < @verses.size
  claim @speed == old @speed and @verses.size == old @verses.size
  claim every place, verse in @verses {
    identical(verse, (old @verses)[if place == a { b } else if place == b { a } else { place }])
  }

  @verses.swap(a, b)
}
