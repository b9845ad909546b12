// Parses a line into a command. Its words are split and quoted as in a shell.
import shlex
import ./refusal { Refusal }

pub type Command = help | quit | listing

pub const help = """
  help LISTING               start the listing: a line of CAMERA TIME PATH for each file, then END
  help HELP                  show this
  help QUIT                  end the session
  OK

  """

pub fn parse(line: [u8]) -> Command fails Refusal {
  text = line.utf8() else fail unknown()
  words = shlex.split(text) else fail Refusal { code: :usage, message: "a quote is left open" }
  verb = (words.first() else fail unknown()).upper_ascii()
  match (verb[..], words[1..]) {
    ("HELP", _) => :help
    ("QUIT", []) => :quit
    ("LISTING", []) => :listing
    else => fail unknown()
  }
}

fn unknown() -> Refusal {
  Refusal { code: :unknown, message: "that isn't a command; try HELP" }
}
