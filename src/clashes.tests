import ./evidence { Evidence }
import ./helpers { listing_of }
import ./naming { names }
import ./stamps { second }

test "a prefix whose names are in use is refused" {
  other = each("a 10:00:01 W-01-0001.JPG", "a 10:00:01 x/w-01-0002.CR2", "- - w-01-0001.xmp")
  known = Evidence(listing_of(["a 10:00:00 a1.JPG", other]))
  expect Plan(known, "w", 60 * second) fails Refusal { code: :taken, .. }
  expect Plan(known, "v", 60 * second).slots[0].base == "v-01-0001"
}

test "a prefix is refused if a listed file's folder has one of its names" {
  (other, folder) = each(
    ("a 10:00:01 w-01-0001/b.JPG", "w-01-0001/"),
    ("- - /x/W-01-0001.JPG/y/b.txt", "/x/W-01-0001.JPG/"),
  )
  known = Evidence(listing_of(["a 10:00:00 a", "a 10:00:00 a.JPG", other]))
  reply = names(known, 60 * second).join(" ") catch refusal { refusal.reply() }
  expect reply.starts_with("ERR taken {folder} already")
}

test "a folder may have the prefix as its name" {
  known = Evidence(listing_of(["a 10:00:00 w/w-01/a.JPG"]))
  expect names(known, 60 * second) == ["w-01-0001 w/w-01/a.JPG"]
}

fn rename(from: Str, to: Str) -> Rename { Rename { from: files.parse(from), to: files.parse(to) } }

test "the check rejects a rename onto any other file" {
  listed = listing_of(["a 10:00:00 a.JPG", "a 10:00:01 b.JPG", "- - stray.txt"])
  expect find_overwrite(listed, [rename("a.JPG", "1.JPG"), rename("b.JPG", "2.JPG")]) is none
  expect find_overwrite(listed, [
    rename("a.JPG", each("2.jpg", "B.JPG", "stray.txt")),
    rename("b.JPG", "2.JPG"),
  ]) is not none
}
