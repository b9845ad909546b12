// Whole dialogues whose requests are drawn at random.
import random
import ../session { fields, wedding }

const labels = ["r1.CR3", "r2.CR3", "r3.CR3", "z1.NEF", "z2.NEF", "p1.HEIC"]

fn draw_request(edit rng: random.Rng) -> Text {
  pair = "{labels[rng.below(6)]} {labels[rng.below(6)]}"
  match rng.below(10) {
    0 | 1 => "BEFORE {pair}"
    2 => ["SAME {pair}", "NEAR {pair} 3m0s"][rng.below(2)]
    3 => "FORGET {rng.below(6)}"
    4 | 5 => "NAME {["v", "w"][rng.below(2)]} {["1m", "1h"][rng.below(2)]}"
    6 => ["SKIP", "ASK", "CLOCKS", "PREVIEW 1", "PREVIEW 9", "FIND z1"][rng.below(6)]
    else => "CONFIRM"
  }
}

// The clues that are shown are hers, and are enough to have the request refused again.
fn expect_real_conflict(reply: Str, request: Str, given: [Text]) {
  var fresh = wedding()
  for words in fields(reply, "clue") {
    expect given.has("clue {words.join(" ")}")
    expect fresh.say(words[1..].join(" ")).ends_with("accepted\n")
  }

  expect fresh.say(request).contains("ERR conflict")
}

fn expect_names_follow(previewed: [List<Text>], given: [Text]) {
  bases = Map.of(previewed, words => (words[2], words[0]))
  for clue in fields(given.join("\n"), "clue") {
    if clue[1] == "BEFORE" { expect bases[clue[2]] < bases[clue[3]] }
  }
}

fn without_questions(reply: Str) -> Text {
  reply.lines().filter(line => not line.contains(" or SKIP?")).join("\n")
}

test "a whole dialogue agrees with a plain record of its clues and its last preview" (seed: u64) {
  var rng = random.new(seed), session = wedding(), next_number = 1
  var given = List<Text>(), previewed: List<List<Text>>? = none
  for _ in 0..30 {
    request = draw_request(edit rng)
    reply = session.say(request)
    (verb, rest) = request.cut(' ')
    if verb is "BEFORE" | "SAME" | "NEAR" and reply.ends_with("OK clue {next_number} accepted\n") {
      given.push("clue {next_number} {request}")
      next_number += 1
      previewed = none
    } else if reply.contains("ERR conflict") {
      expect_real_conflict(reply, request, given)
    } else if verb == "FORGET" {
      position = given.find_where(line => line.words().get(1) == rest)
      expect reply.starts_with("ERR clue") == (position is none)
      if position is some(at) {
        _ = given.remove(at)
        previewed = none
      }
    } else if verb == "NAME" {
      shown = fields(session.say("PREVIEW"), "name")
      expect fields(reply, "name").all(words => shown.has(words))
      expect shown.all(words => rest?.starts_with(words[0][..1]) == true)
      expect_names_follow(shown, given)
      previewed = shown
    } else if verb == "CONFIRM" {
      expect reply.starts_with("ERR state") == (previewed is none)
      wanted = (previewed else []).flat_map(
        words => words[2..].map(path => "{path} {words[0]}{path[2..]}")
      )
      expect fields(reply, "rename").map(pair => pair.join(" ")) == wanted
    }

    expect session.lines("CLUES", "clue") == given
  }
}

test "NEAR does to clocks, doubt, contradictions and names what SAME does" (seed: u64) {
  var rng = random.new(seed), with_near = wedding(), with_same = wedding()
  for _ in 0..30 {
    request = draw_request(edit rng)
    reply = with_near.say(request).replace("NEAR", "SAME")
    expected = with_same.say(request.replace("NEAR", "SAME"))
    if request is not "SKIP" {
      expect without_questions(reply) == without_questions(expected)
    }
  }
}
