import random
import shlex
import ./crowded
import ./disk { PlainDisk }
import ./helpers { frames, listing_of }

// A session that's given requests as a client would write them.
pub type Dialogue { session: Session }

pub fn Dialogue.new(take listed: Listing) -> Dialogue { Dialogue { session: Session(listed) } }

pub fn Dialogue.introduce(self) -> Text { @session.introduce() }

pub fn Dialogue.say(edit self, line: Str) -> Text {
  command = commands.parse(line) catch refusal { return refusal.reply() }
  :on_listing(request) = command else panic("it isn't a request")
  @session.run(request) catch refusal { refusal.reply() }
}

// Returns the lines of the reply that begin with a keyword.
pub fn Dialogue.lines(edit self, line: Str, keyword: Str) -> List<Text> {
  @say(line).lines().filter(each => each.starts_with("{keyword} ")).map(each => "{each}")
}

// Returns the reply's questions, without the answers that they offer.
pub fn Dialogue.questions(edit self, line: Str) -> List<Text> {
  @say(line)
    .lines()
    .filter(each => each.contains(" or SKIP?"))
    .map(each => "{each.cut_text(" BEFORE,").0.trim_suffix(" SAME PICTURE or SKIP?")}")
}

pub fn Dialogue.skipped(self) -> Set<Size> { @session.skipped }

pub fn Dialogue.folder_size(self) -> Int { @session.folder_size() }

// Returns the words after the keyword, as a shell would read them, of each line that has it.
pub fn fields(reply: Str, keyword: Str) -> List<List<Text>> {
  reply.lines().filter(line => line.starts_with("{keyword} ")).map(line => {
    words = shlex.split(line) else panic("a quote is left open")
    copy words[1..]
  })
}

// The z6 is an hour ahead, and the phone is ten minutes behind.
pub fn wedding() -> Dialogue {
  Dialogue(listing_of([
    "r5 14:00:00 r1.CR3",
    "r5 14:00:00 r1.JPG",
    "r5 14:05:00 r2.CR3",
    "r5 17:00:00 r3.CR3",
    "z6 15:02:00 z1.NEF",
    "z6 15:05:00 z2.NEF",
    "phone 13:52:00 p1.HEIC",
  ]))
}

fn solved() -> Dialogue {
  var session = wedding()
  for line in ["SAME r2 z2", "SAME z1 p1"] { _ = session.say(line) }
  session
}

test "naming mode outlines the parts, and shows any of them in full" {
  var session = solved()
  expect session.say("NAME w") == """
    part 1 has 5 pictures over 5m0s
    name w-01-0001 2026-06-13T14:00:00 r1.CR3 r1.JPG
    more 3 pictures
    name w-01-0005 2026-06-13T14:05:00 z2.NEF
    part 2 has 1 picture over 0s
    name w-02-0006 2026-06-13T17:00:00 r3.CR3
    doubt none, except between pictures a few seconds apart
    OK 6 pictures in 2 parts; PREVIEW shows them all, CONFIRM accepts

    """
  expect session.lines("PREVIEW", "name").size == 6
  expect session.lines("PREVIEW 1", "name")[2] == "name w-01-0003 2026-06-13T14:02:00 p1.HEIC"
  expect session.lines("PREVIEW 2", "name").size == 1
  expect session.say("PREVIEW 3") == "ERR usage there's no part 3\n"
  expect session.lines("NAME w 2m", "part").size == 4
}

test "a change to the clues ends naming mode, and a refused one doesn't" {
  var session = solved()
  expect session.say("PREVIEW").starts_with("ERR state")
  _ = session.say("NAME w")
  expect session.say("BEFORE r3 z1").contains("ERR conflict")
  expect session.say("PREVIEW").starts_with("part 1")
  _ = session.say(each("BEFORE p1 z1", "FORGET 1"))
  expect session.say("PREVIEW").starts_with("ERR state")
}

test "only names that were previewed can be confirmed" {
  var session = solved()
  expect session.say("CONFIRM").starts_with("ERR state")
  for line in ["NAME v", "NAME w 1m"] { _ = session.say(line) }
  expect session.lines("CONFIRM", "rename").last() == "rename r3.CR3 w-04-0006.CR3"
  expect session.say("CONFIRM") == session.say("CONFIRM")
  _ = session.say(each("BEFORE p1 z1", "FORGET 1"))
  expect session.say("CONFIRM").starts_with("ERR state")
}

// To a disk that ignores case, the ligature is "ff". To the server it isn't an extension, so the
// stems differ although the paths clash.
test "names that would overwrite a file are refused, and the session keeps its clues" {
  var session = Dialogue(listing_of([
    "r5 10:00:00 a.tiff.jpg",
    "z6 10:00:00 b.NEF",
    "- - w-01-0001.ti\u{fb00}.jpg",
  ]))
  _ = session.say("BEFORE a b")
  expect session.say("NAME w")
    == "ERR taken w-01-0001.tiff.jpg already has one of these names; choose another prefix\n"
  expect session.say("CONFIRM").starts_with("ERR state")
  expect session.say("CLUES").ends_with("OK 1 clue\n")
  _ = session.say("NAME v")
  expect session.say("CONFIRM").ends_with("OK 2 files to rename\n")
}

test "a stuck clock gets a note on the picture that's named first, and its order is left alone" {
  var session = Dialogue(listing_of(frames("a 14:00:00 ", 9500)))
  expect session.introduce().lines().filter(line => line.starts_with("note ")) == [
    "note line 1000: IMG_1000.JPG is the first of 9,500 pictures with the same time;"
      + " the clock may be stuck, so their order is a guess",
  ]

  _ = session.say("NAME w")
  named = session.lines("PREVIEW", "name")
  expect named[0] == "name w-01-0001 2026-06-13T14:00:00 IMG_1000.JPG"
  expect named[8501] == "name w-01-8502 2026-06-13T14:00:00 IMG_0001.JPG"
}

test "a crowded listing that's accepted can be renamed as previewed, and restored" (seed: u64) {
  var rng = random.new(seed)
  for _ in 0..20 {
    lines = crowded.draw(edit rng)
    expected = crowded.pictures(lines) else continue
    if expected.is_empty() { continue }

    var session = Dialogue(Listing(crowded.entries_from(lines), []))
    expect session.say("NAME 'A & B'").ends_with("CONFIRM accepts\n")
    previewed = fields(session.say("PREVIEW"), "name")
    expect previewed.map(words => words[2..].sorted()).sorted() == expected
    expect Set.of(previewed.map(words => words[0])).size == expected.size

    original = PlainDisk(lines.map(line => line.path()))
    var disk = copy original
    confirmed = session.say("CONFIRM")
    for pair in fields(confirmed, "rename") { disk.move(pair[0], pair[1]) }
    for line in lines {
      base = previewed.first_where(words => words[2..].has(line.path()))?.first() else line.stem
      expect disk.origin_of("{line.folder}{base}{line.suffix}") == line.path()
    }

    for pair in fields(confirmed, "reverse") { disk.move(pair[0], pair[1]) }
    expect disk == original
  }
}

const labels = ["r1.CR3", "r2.CR3", "r3.CR3", "z1.NEF", "z2.NEF", "p1.HEIC"]

fn draw_request(edit rng: random.Rng) -> Text {
  pair = "{labels[rng.below(6)]} {labels[rng.below(6)]}"
  match rng.below(10) {
    0 | 1 => "BEFORE {pair}"
    2 => ["SAME {pair}", "NEAR {pair} 3m0s"][rng.below(2)]
    3 => "FORGET {rng.below(6)}"
    4 | 5 => "NAME {["v", "w"][rng.below(2)]} {["1m", "1h"][rng.below(2)]}"
    6 => ["SKIP", "ASK", "CLOCKS", "PREVIEW 1", "PREVIEW 9", "FIND z1"][rng.below(6)]
    else => "CONFIRM"
  }
}

test "a whole dialogue agrees with a plain record of its clues and its last preview" (seed: u64) {
  var rng = random.new(seed), session = wedding(), next_number = 1
  var given = List<Text>(), previewed: List<List<Text>>? = none
  for _ in 0..30 {
    request = draw_request(edit rng)
    reply = session.say(request)
    (verb, rest) = request.cut(' ')
    if verb is "BEFORE" | "SAME" | "NEAR" and reply.ends_with("OK clue {next_number} accepted\n") {
      given.push("clue {next_number} {request}")
      next_number += 1
      previewed = none
    } else if reply.contains("ERR conflict") {
      expect_real_conflict(reply, request, given)
    } else if verb == "FORGET" {
      position = given.find_where(line => line.words().get(1) == rest)
      expect reply.starts_with("ERR clue") == (position is none)
      if position is some(at) {
        _ = given.remove(at)
        previewed = none
      }
    } else if verb == "NAME" {
      shown = fields(session.say("PREVIEW"), "name")
      expect fields(reply, "name").all(words => shown.has(words))
      expect shown.all(words => rest?.starts_with(words[0][..1]) == true)
      expect_names_follow(shown, given)
      previewed = shown
    } else if verb == "CONFIRM" {
      expect reply.starts_with("ERR state") == (previewed is none)
      wanted = (previewed else []).flat_map(
        words => words[2..].map(path => "{path} {words[0]}{path[2..]}")
      )
      expect fields(reply, "rename").map(pair => pair.join(" ")) == wanted
    }

    expect session.lines("CLUES", "clue") == given
  }
}

// The clues that are shown are hers, and are enough to have the request refused again.
fn expect_real_conflict(reply: Str, request: Str, given: [Text]) {
  var fresh = wedding()
  for words in fields(reply, "clue") {
    expect given.has("clue {words.join(" ")}")
    expect fresh.say(words[1..].join(" ")).ends_with("accepted\n")
  }

  expect fresh.say(request).contains("ERR conflict")
}

fn expect_names_follow(previewed: [List<Text>], given: [Text]) {
  bases = Map.of(previewed, words => (words[2], words[0]))
  for clue in fields(given.join("\n"), "clue") {
    if clue[1] == "BEFORE" { expect bases[clue[2]] < bases[clue[3]] }
  }
}

test "a refused NAME leaves the names that were last previewed" {
  var session = Dialogue(listing_of(["r5 10:00:00 w-01-0001.JPG"]))
  _ = session.say("NAME v")
  expect session.say("NAME w").starts_with("ERR taken")
  expect session.lines("CONFIRM", "rename") == ["rename w-01-0001.JPG v-01-0001.JPG"]
}

test "NEAR does to clocks, doubt, contradictions and names what SAME does" (seed: u64) {
  var rng = random.new(seed), with_near = wedding(), with_same = wedding()
  for _ in 0..30 {
    request = draw_request(edit rng)
    reply = with_near.say(request).replace("NEAR", "SAME")
    expected = with_same.say(request.replace("NEAR", "SAME"))
    if request is not "SKIP" {
      expect without_questions(reply) == without_questions(expected)
    }
  }
}

fn without_questions(reply: Str) -> Text {
  reply.lines().filter(line => not line.contains(" or SKIP?")).join("\n")
}
