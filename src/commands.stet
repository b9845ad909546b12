// Parses a line into a command. Its words are split and quoted as in a shell.
import shlex
import time
import ./clues { Relation, Tolerance, usual_nearness, usual_tolerance }
import ./files { Folder }
import ./naming { Pause, Prefix }
import ./refusal { Refusal }
import ./stamps { second }

const usual_pause = 20 * 60 * second

pub type Command = help | quit | listing | on_listing(Request)

// A command that needs a listing.
pub type Request =
  | clue(first: Text, relation: Relation, other: Text)
  | answer(Answer)
  | ask
  | find(picture: Text)
  | forget(Int)
  | clues
  | clocks
  | name(Prefix, Pause, Folder?)
  | preview(part: Int?)
  | confirm

// A reply to the first question that the server asked.
pub type Answer = same | same_as(picture: Text) | near(Tolerance) | before | after | skip

// Each row is a line of HELP. A command is read as the first row that begins with its word, so
// `same` takes all of SAME's forms, and `same_as` is only there to explain one of them.
table Verb | usage: Str                          | purpose: Str {
  listing  | "LISTING"                           | "then a line of CAMERA TIME PATH for each file, and END"
  same     | "SAME [A B [WITHIN]]"               | "A and B show the same moment, within 1s or as given"
  same_as  | "SAME B"                            | "B shows the moment that's searched for"
  near     | "NEAR [A B] [WITHIN]"               | "A and B are too close to call, within 2m or as given"
  before   | "BEFORE [A B]"                      | "A was taken before B"
  after    | "AFTER [A B]"                       | "A was taken after B"
  ask      | "ASK"                               | "show the best questions"
  skip     | "SKIP"                              | "never ask about the first question's pictures, or a search's scene"
  find     | "FIND A"                            | "show where each other camera could have A's moment"
  forget   | "FORGET NUMBER"                     | "take a clue back"
  clues    | "CLUES"                             | "show the clues so far"
  clocks   | "CLOCKS"                            | "show how wrong each clock may be"
  name     | "NAME PREFIX [PAUSE] [INTO FOLDER]" | "preview names, with a new part after 20m or as given; INTO gathers the files"
  preview  | "PREVIEW [PART]"                    | "show every picture's new name"
  confirm  | "CONFIRM"                           | "get the rename list and its reverse"
  help     | "HELP"                              | "show this"
  quit     | "QUIT"                              | "end the session"
}

fn Verb.word(self) -> Str { @usage.cut(' ').0 }

fn find_verb(word: Str) -> Verb? {
  Verb.all.first_where(verb => verb.word().equals_no_case_ascii(word))
}

pub const help_summary = "A and B are paths or names; leave them out to answer the first question"

pub fn help() -> List<Text> {
  Verb.all.map(verb => "help {verb.usage.pad_end(20)}  {verb.purpose}")
}

pub fn parse(line: [u8]) -> Command fails Refusal {
  unknown = Refusal { code: :unknown, message: "that isn't a command; try HELP" }
  text = line.utf8() else fail unknown
  verb = find_verb(text.words().first() else fail unknown) else fail unknown
  words = shlex.split(text) else fail Refusal { code: :usage, message: "a quote is left open" }
  parse_arguments(verb, words[1..])
    else fail Refusal { code: :usage, message: "expected {verb.usage}" }
}

fn parse_arguments(verb: Verb, arguments: [Text]) -> Command? {
  match (verb, arguments) {
    (:help, _) => :help
    (:quit, []) => :quit
    (:listing, []) => :listing
    else => :on_listing(try parse_request(verb, arguments))
  }
}

fn parse_request(verb: Verb, arguments: [Text]) -> Request? {
  match (verb, arguments) {
    (:same, [a, b]) => :clue(a, :same(usual_tolerance), b)
    (:same, [a, b, within]) => :clue(a, :same(try parse_tolerance(within)), b)
    (:near, [a, b]) => :clue(a, :near(usual_nearness), b)
    (:near, [a, b, within]) => :clue(a, :near(try parse_tolerance(within)), b)
    (:before, [a, b]) => :clue(a, :before, b)
    (:after, [a, b]) => :clue(b, :before, a)
    (:same, []) => :answer(:same)
    (:same, [b]) => :answer(:same_as(b))
    (:near, []) => :answer(:near(usual_nearness))
    (:near, [within]) => :answer(:near(try parse_tolerance(within)))
    (:before, []) => :answer(:before)
    (:after, []) => :answer(:after)
    (:skip, []) => :answer(:skip)
    (:ask, []) => :ask
    (:find, [a]) => :find(a)
    (:forget, [number]) => :forget(try number.to_int())
    (:clues, []) => :clues
    (:clocks, []) => :clocks
    (:name, [prefix]) => :name(parse_prefix(prefix), usual_pause, none)
    (:name, [prefix, pause]) => :name(parse_prefix(prefix), try parse_pause(pause), none)
    (:name, [prefix, into, folder]) if is_into(into) =>
      :name(parse_prefix(prefix), usual_pause, parse_folder(folder))
    (:name, [prefix, pause, into, folder]) if is_into(into) =>
      :name(parse_prefix(prefix), try parse_pause(pause), parse_folder(folder))
    (:confirm, []) => :confirm
    (:preview, []) => :preview(none)
    (:preview, [part]) => :preview(try part.to_int())
    else => none
  }
}

fn parse_prefix(text: Str) -> Prefix {
  Prefix.of(text) else fail Refusal { code: :usage, message: naming.prefix_rule }
}

fn is_into(word: Str) -> Bool { word.equals_no_case_ascii("INTO") }

fn parse_folder(text: Str) -> Folder {
  files.parse_folder(text) catch e {
    fail Refusal { code: :usage, message: "the folder {e.reason}" }
  }
}

fn parse_pause(text: Str) -> Pause? { Pause.of(try parse_length(text)) }

fn parse_tolerance(text: Str) -> Tolerance? { Tolerance.of(try parse_length(text)) }

// Reads a length of time such as 5s or 1h30m.
fn parse_length(text: Str) -> Int? { (try time.parse_duration(text)).micros() }
