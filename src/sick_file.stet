// Saves machines' names in a new file, for the tools that drain and repair them.
import io
import system { FsError }

pub data Unwritten { file: Text, reason: FsError }

// Writes the first of sick-1.txt, sick-2.txt and so on that doesn't exist, and returns its name.
pub fn save(names: [Text]) -> Text fails Unwritten {
  claim before io.save_new(_, bytes, _) { bytes == lines_of(names).bytes }
  claim before io.save_new(_, _, _) { not io.save_new returned _ }
  claim succeeds == io.save_new returned _

  contents = lines_of(names)
  var number = 1
  loop {
    file = "sick-{number}.txt"
    is_saved = save_if_free("./{file}", contents) catch e {
      fail Unwritten { file, reason: e.reason }
    }

    if is_saved { return file }
    number += 1
  }
}

fn lines_of(names: [Text]) -> Text {
  // No name can add a line, which a tool would take for another machine.
  claim result.bytes.count(byte => byte == '\n') == names.size and not result.bytes.has('\r')

  var lines = ""
  for name in names {
    lines.add(name.replace("\n", "?").replace("\r", "?"))
    lines.push('\n')
  }

  lines
}

// The file appears whole or not at all, since part of a name could be another machine's.
fn save_if_free(path: Path, contents: Str) -> Bool {
  // Looking first keeps a full or read-only disk from being blamed on a file that's already there.
  if io.exists(path) { return false }

  // Another program may have taken the name since then.
  io.save_new(path, contents) catch io.Error { reason: :exists, .. } { return false }
  true
}
