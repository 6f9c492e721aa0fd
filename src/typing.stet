// Keeps keys that are typed quickly from being read as a terminal's reply.
import screen_io { ScreenIo }

// After Esc, each of these begins a reply, which takes in all the keys that follow it. This program
// asks the terminal nothing, so Esc, ] and 1 can only be three keys.
const reply_starts = ascii_set("]PX^_")

// No reply begins with this, and it isn't a key, so the view ignores it.
const focus_report = "\x1b[I"

// The enclosing ScreenIo, with input that never spells a reply.
pub data WithoutReplies {}

pub WithoutReplies is ScreenIo {
  forward size, palette, is_full_screen, hold, release, draw, write, wait_for_resize, suspend

  fn read(self, max_bytes: Size) -> ScreenIo.read {
    // This leaves room for a report after every byte.
    answer = ScreenIo.read(max_bytes.ceil_div(1 + focus_report.size))
    if answer is :bytes(typed) { :bytes(break_replies(typed)) } else { answer }
  }
}

// This doesn't look for the Esc, since that may have come in an earlier read.
fn break_replies(typed: [u8]) -> List<u8> {
  var broken = List<u8>()
  for byte in typed {
    broken.push(byte)
    if reply_starts.has(byte) { broken.extend(focus_report) }
  }

  broken
}
