import file_details
import system { FakeDisk }

with Fs, Disk, FileInfo, FileControl = FakeDisk.new()

test "each name is whole on a line of its own, and only its line breaks are changed" {
  long = "a".repeat(300)
  expect save([long, "b\nc", "d\r\ne\rf", "南 \"g\",\t\u{2028}h"]) == "sick-1.txt"
  expect io.read_text("sick-1.txt") == "{long}\nb?c\nd??e?f\n南 \"g\",\t\u{2028}h\n"
  expect io.list_names(".") == ["sick-1.txt"]
}

test "the file is the first that doesn't exist at that moment" {
  expect save(["a"]) == "sick-1.txt" and save(["b"]) == "sick-2.txt"
  io.remove("sick-1.txt")
  expect save(["c"]) == "sick-1.txt" and save(["d"]) == "sick-3.txt"
  expect io.read_text("sick-2.txt") == "b\n"
}

test "an empty file, a folder and a link to nothing each take up a name" {
  io.save("sick-1.txt", "")
  io.make_folders("sick-2.txt")
  file_details.make_symlink("elsewhere", "sick-3.txt")
  expect save(["a"]) == "sick-4.txt"
  expect io.read_text("sick-1.txt") == "" and not io.exists("elsewhere")
}

test "a full disk leaves no part of a file, and the failure names the first free one" {
  io.save("sick-1.txt", "old\n")
  Fs.free_bytes = each(0, 4)
  expect save(["web10"]) fails Unwritten { file: "sick-2.txt", reason: :full }
  expect io.list_names(".") == ["sick-1.txt"] and io.read_text("sick-1.txt") == "old\n"
}

const most_calls = 40

test "whichever call to the disk fails, the old file stays and a new one is whole or absent" {
  var strays = 0
  for failing in 0..=most_calls {
    io.save("sick-1.txt", "old\n")
    Fs.failing_calls = [failing]
    saved: Text? = save(["web9", "web10"]) catch _ { none }
    if failing == most_calls { expect not Fs.failing_calls.is_empty() }  // So each call was tried.
    Fs.failing_calls = []

    expect io.read_text("sick-1.txt") == "old\n"
    strays += io.list_names(".").count(name => name != "sick-1.txt" and name != "sick-2.txt")
    if saved is none and not io.exists("sick-2.txt") { _ = save(["web9", "web10"]) }
    expect io.list_names(".") == ["sick-1.txt", "sick-2.txt"]
    expect io.read_text("sick-2.txt") == "web9\nweb10\n"
    io.remove("sick-2.txt")
  }

  // If the disk fails just after io.save_new has made its hidden file, that stays until the next
  // try.
  expect strays <= 1
}
