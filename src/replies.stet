// The wording of replies. Each line begins with a keyword, so that a program can pick lines out.
import shlex
import ./clues { Clue, Conflict, usual_tolerance }
import ./evidence { Evidence }
import ./files { File }
import ./listing { Listing }
import ./matches
import ./naming { Plan, Slot }
import ./questions { Survey }
import ./refusal { Refusal }
import ./renames { Rename }
import ./stamps { format_length, millisecond, second }

pub fn ok(lines: [Text], summary: Str) -> Text {
  claim has_lines(result, lines)

  var reply = ""
  for line in lines { reply.add("{line}\n") }
  reply.add("OK {summary}\n")
  reply
}

// The reply has just these lines before its OK.
pub spec fn has_lines(reply: Text, lines: [Text]) -> Bool {
  reply.bytes.starts_with(lines.flat_map(line => "{line}\n".bytes) + "OK ")
}

fn pictures(count: Int) -> Text { count.with_noun("picture", "pictures") }

pub fn cameras(listed: Listing) -> List<Text> {
  List.filled_by(listed.cameras.size, camera => {
    count = listed.pictures.count(picture => picture.camera == camera)
    "camera {listed.camera_label(camera)} has {pictures(count)}"
  })
}

pub fn totals(listed: Listing) -> Text {
  "{pictures(listed.pictures.size)} in {listed.file_count().with_noun("file", "files")}"
}

// After its number, the line is the command that would give the clue again.
pub fn clue(listed: Listing, given: Clue) -> Text {
  pair = "{listed.label(given.first)} {listed.label(given.other)}"
  command = match given.relation {
    :before => "BEFORE {pair}"
    :same(tolerance) if tolerance == usual_tolerance => "SAME {pair}"
    :same(tolerance) => "SAME {pair} {format_length(tolerance)}"
    :near(tolerance) => "NEAR {pair} {format_length(tolerance)}"
  }

  "clue {given.number} {command}"
}

pub fn conflict(listed: Listing, found: Conflict) -> Refusal {
  gap = found.gap / millisecond * millisecond
  how_late = if gap == 0 { "no earlier than" } else { "at least {format_length(gap)} after" }
  reason = "because {listed.label(found.later)} was taken {how_late} {listed.label(found.earlier)}"

  numbers = found.clues.map(each => "{each.number}").join(", ")
  rivals = match found.clues.size {
    0 => "the camera's own record"
    1 => "clue {numbers}"
    else => "clues {numbers}"
  }

  Refusal {
    code: :conflict,
    message: "that contradicts {rivals}",
    details: found.clues.map(each => clue(listed, each)) + [reason],
  }
}

pub fn doubt(found: Survey) -> Text {
  if found.open_pairs == 0 {
    return "doubt none, except between pictures a few seconds apart"
  }

  "doubt {found.open_pairs.with_noun("pair", "pairs")} of pictures could be in either order"
}

pub fn survey(known: Evidence, found: Survey, max_questions: Size) -> List<Text> {
  listed = known.listing.value
  asks = found.questions.first_items(max_questions).map(asked => {
    pair = "{listed.label(asked.first)} {listed.label(asked.other)}"
    "ask {pair} BEFORE, AFTER, SAME or SKIP? (settles at least {asked.settles.with_commas()})"
  })

  // There may be hundreds of searches, so matches are only found for those that are shown.
  searches = found.searches.first_items(max_questions - asks.size).map(asked => {
    among = matches.find(known, asked.picture)[asked.camera]
    "{search(listed, asked.picture, asked.camera, among)} SAME PICTURE or SKIP?"
  })

  [doubt(found)] + asks + searches
}

// A line for each camera but the picture's own.
pub fn where_to_look(known: Evidence, picture: Size) -> List<Text> {
  listed = known.listing.value
  found = matches.find(known, picture)
  var lines = List.filled_by(found.size, camera => search(listed, picture, camera, found[camera]))
  _ = lines.remove(listed.pictures[picture].camera)
  lines
}

fn search(listed: Listing, picture: Size, camera: Size, found: [Size]) -> Text {
  start =
    "search {listed.label(picture)} in {listed.camera_label(camera)} among {pictures(found.size)}"
  if found.is_empty() { return start }
  "{start} from {listed.label(found[0])} to {listed.label(found[found.size - 1])}"
}

pub fn plan_totals(plan: Plan) -> Text {
  "{pictures(plan.slots.size)} in {plan.part_count().with_noun("part", "parts")}"
}

// The line that comes before a plan's names, if it gathers the files in one folder.
pub fn destination(plan: Plan) -> List<Text> {
  if plan.folder is some(folder) { ["folder {shlex.quote(folder)}"] } else { [] }
}

// Each part, with the pictures on either side of its pauses.
pub fn outline(listed: Listing, plan: Plan) -> List<Text> {
  claim every line in result {
    line.starts_with("part ")
      or line.starts_with("more ")
      or any slot in plan.slots { line == name(listed, slot) }
  }

  var lines = List<Text>()
  for part in plan.slots.chunks_by(slot => slot.part) {
    lines.push(part_heading(part))
    lines.push(name(listed, part[0]))
    if part.size > 2 { lines.push("more {pictures(part.size - 2)}") }
    if part.size > 1 { lines.push(name(listed, part[part.size - 1])) }
  }

  lines
}

// Every picture, or those of one part.
pub fn preview(listed: Listing, plan: Plan, only: Int?) -> List<Text> {
  claim every slot in plan.slots {
    if only is none or only == slot.part { result.has(name(listed, slot)) }
  }

  claim every line in result {
    line.starts_with("part ") or any slot in plan.slots { line == name(listed, slot) }
  }

  var lines = List<Text>()
  parts = plan.slots.chunks_by(slot => slot.part)
  prove parts.flat_map(part => part) == plan.slots
  prove every slot in plan.slots {
    any part in parts { part.has(slot) }
  }

  for at, part in parts {
    invariant every done in parts[..at] {
      every slot in done {
        if only is none or only == slot.part { lines.has(name(listed, slot)) }
      }
    }

    if only is some(number) and number != part[0].part { continue }
    lines.push(part_heading(part))
    lines.append(part.map(slot => name(listed, slot)))
  }

  lines
}

fn part_heading(part: [Slot]) -> Text {
  length = (part[part.size - 1].time - part[0].time).ceil_div(second) * second
  "part {part[0].part} has {pictures(part.size)} over {format_length(length)}"
}

fn name(listed: Listing, slot: Slot) -> Text {
  paths = listed.pictures[slot.picture].files.map(file => quoted(file)).join(" ")
  "name {shlex.quote(slot.base)} {stamps.format(slot.time)} {paths}"
}

// The rename list, and then its reverse.
pub fn rename_lists(forward: [Rename]) -> List<Text> {
  claim result.size == 2 * forward.size
  claim every i, each in forward {
    result[i] == "rename {quoted(each.from)} {quoted(each.to)}"
      and result[result.size - 1 - i] == "reverse {quoted(each.to)} {quoted(each.from)}"
  }

  rename_list("rename", forward) + rename_list("reverse", renames.backward(forward))
}

fn rename_list(keyword: Str, list: [Rename]) -> List<Text> {
  list.map(each => "{keyword} {quoted(each.from)} {quoted(each.to)}")
}

fn quoted(file: File) -> Text { shlex.quote(file.path()) }
