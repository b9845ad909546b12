import ./helpers { entries_of }

fn in_order(lines: [Str]) -> List<Group> { sorted(companions.group(entries_of(lines)).groups) }

fn stems(lines: [Str]) -> Text {
  in_order(lines).map(group => group.entries[0].file.stem).join(" ")
}

test "the clock outranks the frame number" {
  expect stems(["r5 10:00:01 I_0001.CR2", "r5 10:00:00 I_9999.CR2"]) == "I_9999 I_0001"
  expect stems(["r5 10:00:00.5 a.CR2", "r5 10:00:00.25 b.CR2"]) == "b a"
}

test "a burst follows its frame numbers, even across a rollover" {
  expect stems(["r5 10:00:00 a/é10.CR2", "r5 10:00:00 b/é9.CR2"]) == "é9 é10"
  expect stems(["r5 10:00:00 I_0001.CR2", "r5 10:00:00 I_9999.CR2", "r5 10:00:00 I_9998.CR2"])
    == "I_9998 I_9999 I_0001"
}

test "without frame numbers, a burst follows the listing" {
  expect stems(["r5 10:00:00 rings.CR2", "r5 10:00:00 kiss.CR2"]) == "rings kiss"
}

test "a clock that was set back is noticed, and a rollover isn't" {
  set_back = in_order(["r5 10:00:00 I_1.CR2", "r5 10:30:00 I_2.CR2", "r5 10:10:00 I_3.CR2"])
  expect find_step_back(set_back)?.line == 2

  usual = in_order(["r5 10:00:00 I_9999.CR2", "r5 10:01:00 I_0002.CR2", "r5 10:02:00 C0001.MP4"])
  expect find_step_back(usual) is none
}
