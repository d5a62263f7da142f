// The forms that a saved window takes. The browser holds its code in JSON, the page works with the
// code itself, and the list of earlier windows has an entry for it.
import json
import ./rules/code
import ./rules/piece { Piece }

pub const key = "stained-glass-window"

// The text under the key, which may be anything.
pub data Stored { json: Text }

// Something that is saved, or was, and mustn't be lost.
pub type Save = window(code: Text) | unreadable(entry: Text)

pub data Readable { save: Save, piece: Piece }

pub var at_opening: Readable? = stored_now()?.read()

pub fn stored_now() -> Stored? { Stored { json: try Storage.get(:local, key) } }

pub fn Stored.of_code(text: Text) -> Stored { Stored { json: json.encode(text) } }

fn Stored.code(self) -> Text? { json.try_decode<Text>(@json) }

pub fn Stored.read(self) -> Readable? {
  text = try @code()
  Readable { save: :window(text), piece: try code.decode(text) }
}

// Reading a window is slow, so one that's `known` isn't read again.
pub fn Stored.to_save(self, known: Save?) -> Save {
  if @code() is some(text) and (known == :window(text) or code.decode(text) is not none) {
    return :window(text)
  }

  // It goes on the list whole. No code has a quotation mark, so with one it can't pass for a
  // window.
  :unreadable(if @json.has('"') { @json } else { json.encode(@json) })
}

pub fn Save.of(piece: Piece) -> Save { :window(code.encode(piece)) }

// What stands for it under Your earlier windows, and in the link that opens it from there.
pub fn Save.entry(self) -> Text {
  match self {
    :window(text) | :unreadable(text) => text
  }
}
