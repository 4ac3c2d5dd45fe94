// The widget library clears and resets the terminal by writes that block the whole program. If the
// terminal has stopped taking output, a quit would hang or be killed there, before the job was
// woken. So each is put off until the next drawing, which doesn't block, or a `flush`.
import screen_io { ScreenIo }

pub port Deferred {
  add(text: Str)
  drain() -> Text
}

pub shared data Unwritten { text: Text = "" }

pub Unwritten is Deferred {
  fn add(edit self, text: Str) { @text += text }
  fn drain(edit self) -> Text { replace(edit @text, "") }
}

pub fn flush() {
  text = Deferred.drain()
  if not text.is_empty() { ScreenIo.write(text) }
}

pub data Deferring {}

pub Deferring is ScreenIo {
  forward size, palette, is_full_screen, hold, release, read, wait_for_resize

  fn write(self, text: Str) { Deferred.add(text) }

  fn draw(self, text: Str) -> ScreenIo.draw {
    earlier = Deferred.drain()
    outcome = ScreenIo.draw(earlier + text)
    if outcome is not :done { Deferred.add(earlier) }
    outcome
  }

  fn suspend(self) -> ScreenIo.suspend {
    flush()
    ScreenIo.suspend()
  }
}
