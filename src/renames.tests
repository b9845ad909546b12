import ./disk { PlainDisk }
import ./evidence { Evidence }
import ./helpers { entries_of }

// Names that are likely to clash with each other, and with the new ones.
const folders = ["", "x/"]
const stems = ["a", "A", "b", "w-01-0002"]
const suffixes = [".CR2", ".jpg", ".xmp", ".CR2.xmp"]

type Two = Int where 0 <= it <= 1
type Four = Int where 0 <= it <= 3
data Line { camera: Two, minute: Two, folder: Two, stem: Four, suffix: Four }

fn Line.path(self) -> Text { "{folders[@folder]}{stems[@stem]}{suffixes[@suffix]}" }

test "renaming loses no file, and the reverse list restores every name" (lines: [Line; 4]) {
  texts = lines.map(line => "c{line.camera} 10:0{line.minute}:00 {line.path()}")
  listed = Listing(entries_of(texts), []) catch _ { return }
  plan = Plan(Evidence(listed), "w", 3600_000_000) catch _ { return }
  original = PlainDisk(lines.map(line => line.path()))

  var disk = copy original
  renames = forward(listed, plan)
  for each in renames { disk.move(each.from.path(), each.to.path()) }
  expect renames.size + listed.strays.size == lines.size

  for slot in plan.slots {
    bearers = disk.files.values().filter(file => file.path.lower_ascii().contains(slot.base))
    expect bearers.map(file => file.first_path).sorted()
      == listed.pictures[slot.picture].files.map(file => file.path()).sorted()
  }

  for each in backward(renames) { disk.move(each.from.path(), each.to.path()) }
  expect disk == original
}
