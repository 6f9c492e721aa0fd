// The example in README.md, from the snapshot to the saved list. Keep the two in step.
import io
import system { FakeDisk }
import ./samples { parsed }
import ./viewer { Viewer }

with Fs, Disk, FileInfo, FileControl = FakeDisk.new()

const nine_machines = """
  machine,health,building,row,rack,feed,version
  web1,sick,north,r1,k1,A,2.0
  web2,healthy,north,r1,k1,B,1.9
  web3,sick,north,r1,k2,B,2.0
  web4,healthy,north,r1,k2,A,1.9
  web5,sick,south,r1,k1,A,2.0
  web6,healthy,south,r1,k1,B,1.9
  web7,sick,south,r1,k2,B,2.0
  web8,healthy,south,r1,k2,A,1.9
  web9,,south,r1,k2,A,2.0
  """

test "the example finds the bad version, and saves its sick machines" {
  var viewer = Viewer(parsed(nine_machines))
  opened = viewer.press("")
  expect opened.title().starts_with("9 machines  4 sick  4 healthy  1 silent")
  expect opened.entries() == ["Suspects", "1 version=2.0 4/0/1"]

  expect viewer.press("1").path_line() == "#1 version=2.0  4 sick  0 healthy  1 silent"
  expect viewer.press("w").bottom_line() == "Wrote 4 sick machines to sick-1.txt"
  expect io.read_text("sick-1.txt") == "web1\nweb3\nweb5\nweb7\n"
}
