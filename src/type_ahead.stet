// Esc and some characters look like the start of a terminal's reply or of an unknown key, and the
// widget library drops those whole, Esc and all. The reaper asks for no replies, so it cuts such a
// sequence short as it's read. Its first character then arrives with Alt, like any other after Esc.
import screen_io { ScreenIo }

// No sequence or character has this byte, so it ends one, and is itself ignored.
const separator: u8 = 0xff

table hides_escape(first: u8, second: u8, third: u8) -> Bool {
  '\x1b' | ']' or 'P' or '_' | _         => true
  '\x1b' | '[' or 'O'        | 'e'..='z' => true
  _      | _                 | _         => false
}

pub port TypeAhead {
  separate(bytes: [u8]) -> List<u8>
}

// Each key may come in a read of its own.
pub shared data LastBytes { pair: (u8, u8) = (0, 0) }

pub LastBytes is TypeAhead {
  fn separate(edit self, bytes: [u8]) -> List<u8> {
    var separated = List<u8>()
    for byte in bytes {
      if hides_escape(@pair.0, @pair.1, byte) { separated.push(separator) }
      separated.push(byte)
      @pair = (@pair.1, byte)
    }

    separated
  }
}

pub data Separating {}

pub Separating is ScreenIo {
  forward size, palette, is_full_screen, hold, release, draw, write, wait_for_resize, suspend

  // Half is left for the separators.
  fn read(self, max_bytes: Size) -> ScreenIo.read {
    outcome = ScreenIo.read(max_bytes.ceil_div(2))
    if outcome is :bytes(bytes) { :bytes(TypeAhead.separate(bytes)) } else { outcome }
  }
}
