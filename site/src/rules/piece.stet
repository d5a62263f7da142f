// A whole piece: several colorings of one window, which are played in order. Only this file can
// make or change one, so its claims hold for every piece that the page shows, plays or saves.
import ../geometry/layout { Layout }
import ../geometry/leadwork { Leadwork }
import ../geometry/lineage { Lineage, is_lineage }
import ./backtrack { search }
import ./glass { Glass }
import ./refit { LeadChange, fit_verse, trace_lead }
import ./refit_spec {
  adds_no_locks, cannot_refit, changes_none_needlessly, inherits_locks, locks_only_locked_glass,
}
import ./refusal { Refusal }

pub const most_verses = 8

// In turns a minute.
pub type Speed = Int where 1 <= it <= 12

pub const usual_speed = 3

pub type Piece { pub readonly verses: List<Glass>, pub readonly speed: Speed }
  claim 1 <= @verses.size <= 8
  claim every verse in @verses { shares_lead_and_locks(@verses[0], verse) }

pub spec fn shares_lead_and_locks(a: Glass, b: Glass) -> Bool {
  identical(b.layout, a.layout) and b.locks == a.locks
}

pub fn Piece.new(verse: Glass, speed: Speed = usual_speed) -> Piece {
  claim result.verses.size == 1 and identical(result.verses[0], verse) and result.speed == speed

  Piece { verses: [verse], speed }
}

// The first verse that differs, or that only one of the pieces has.
pub fn Piece.first_difference(self, other: Piece) -> Int? {
  for at in 0..most_verses {
    if @verses.get(at) != other.verses.get(at) { return at }
  }

  none
}

pub fn Piece.set_speed(edit self, speed: Speed) {
  claim identical(self, Piece { ..old self, speed })

  @speed = speed
}

// All else is as it was, including the speed.
pub spec fn differs_only_in(before: Piece, after: Piece, verse: Int) -> Bool {
  after.speed == before.speed
    and after.verses.size == before.verses.size
    and every other, was in before.verses {
      if other != verse { identical(after.verses[other], was) }
    }
}

pub fn Piece.set_verse(edit self, at: Int, verse: Glass) {
  require 0 <= at < @verses.size
  proved require shares_lead_and_locks(@verses[0], verse)
  claim identical(@verses[at], verse) and differs_only_in(old self, self, at)

  @verses[at] = verse
}

// Each verse keeps the note that it has there.
pub fn Piece.set_lock(edit self, pane: Int, is_locked: Bool) {
  require 0 <= pane < @verses[0].size()
  claim @speed == old @speed and @verses.size == old @verses.size
  claim every at, was in old @verses { has_lock_set(was, @verses[at], pane, is_locked) }

  for edit verse in @verses { verse.set_lock(pane, is_locked) }
}

pub spec fn has_lock_set(before: Glass, after: Glass, pane: Int, is_locked: Bool) -> Bool {
  identical(after.layout, before.layout)
    and after.notes == before.notes
    and after.palette == before.palette
    and every other, was in before.locks {
      after.locks[other] == if other == pane { is_locked } else { was }
    }
}

// Puts a copy after the verse.
pub fn Piece.copy_verse(edit self, at: Int) {
  require 0 <= at < @verses.size < most_verses
  claim @speed == old @speed and @verses.size == old @verses.size + 1
  claim every place, verse in @verses {
    identical(verse, (old @verses)[if place <= at { place } else { place - 1 }])
  }

  @verses.insert(at + 1, copy @verses[at])
}

pub fn Piece.remove_verse(edit self, at: Int) {
  require 0 <= at < @verses.size and @verses.size > 1
  claim @speed == old @speed and @verses.size == old @verses.size - 1
  claim every place, verse in @verses {
    identical(verse, (old @verses)[if place < at { place } else { place + 1 }])
  }

  _ = @verses.remove(at)
}

pub fn Piece.swap_verses(edit self, a: Int, b: Int) {
  require 0 <= a < @verses.size and 0 <= b < @verses.size
  claim @speed == old @speed and @verses.size == old @verses.size
  claim every place, verse in @verses {
    identical(verse, (old @verses)[if place == a { b } else if place == b { a } else { place }])
  }

  @verses.swap(a, b)
}

// The first verse that refuses new lead, and why.
pub data Veto { verse: Int, refusal: Refusal }

// Every verse keeps its palette, and its own note under each padlock.
pub spec fn keeps_locks_through_cut(before: Piece, after: Piece) -> Bool {
  after.speed == before.speed
    and after.verses.size == before.verses.size
    and every at, was in before.verses { keeps_locks(was, after.verses[at]) }
}

spec fn keeps_locks(before: Glass, after: Glass) -> Bool {
  after.palette == before.palette and inherits_locks(before, after) and adds_no_locks(before, after)
}

pub spec fn locks_no_new_glass(before: Piece, after: Piece) -> Bool {
  after.verses.size == before.verses.size
    and every at, was in before.verses { locks_only_locked_glass(was, after.verses[at]) }
}

pub spec fn spares_every_verse(before: Piece, after: Piece) -> Bool {
  after.verses.size == before.verses.size
    and every at, was in before.verses { changes_none_needlessly(was, after.verses[at]) }
}

// The verse that's named is one that can't keep its locked notes.
spec fn is_just(veto: Veto, piece: Piece, layout: Layout) -> Bool {
  0 <= veto.verse < piece.verses.size
    and (if veto.refusal is :locked(_) { cannot_refit(piece.verses[veto.verse], layout) })
}

spec fn is_over_limits(lead: Leadwork) -> Bool {
  lead.rim.size + lead.leads.size > 5000 or Layout(lead).size() > 250
}

// A piece with new lead, and what has become of its old panes.
pub data Refitted { piece: Piece, lineage: Lineage }

// Fits every verse to new lead. They share the seed, so that verses which were alike stay alike.
pub fn Piece.refit(self, take leadwork: Leadwork, change: LeadChange, seed: Int) -> Refitted {
  spec lead = old leadwork
  claim if succeeds {
    result.piece.verses[0].layout.leadwork == lead
      and keeps_locks_through_cut(self, result.piece)
      and is_lineage(result.lineage, @verses[0].layout.value, result.piece.verses[0].layout.value)
  }

  claim if succeeds and change == :cut { locks_no_new_glass(self, result.piece) }
  claim if succeeds and search never failed { spares_every_verse(self, result.piece) }
  claim if fails Veto(veto) { is_just(veto, self, Layout(lead)) }
  claim (fails Veto { refusal: :too_intricate, .. }) == is_over_limits(lead)

  tracing = trace_lead(@verses[0], leadwork, change) catch refusal {
    fail Veto { verse: 0, refusal }
  }

  var verses = List<Glass>()
  for verse, glass in @verses {
    invariant verses.size == verse and every at, fitted in verses {
      identical(fitted.layout, tracing.layout) and keeps_locks(@verses[at], fitted)
    }

    invariant if search never failed {
      every at in 0..verse { changes_none_needlessly(@verses[at], verses[at]) }
    }

    fitted = fit_verse(glass, tracing, seed) catch refusal { fail Veto { verse, refusal } }
    verses.push(fitted)
  }

  Refitted { piece: Piece { verses, speed: @speed }, lineage: tracing.lineage }
}
