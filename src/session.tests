// What the tests in dialogues/ share. That folder has a file for each part of a session.
import shlex
import ./helpers { listing_of }

// A session that's given requests as a client would write them.
pub type Dialogue { session: Session }

pub fn Dialogue.new(take listed: Listing) -> Dialogue { Dialogue { session: Session(listed) } }

pub fn Dialogue.introduce(self) -> Text { @session.introduce() }

pub fn Dialogue.say(edit self, line: Str) -> Text {
  command = commands.parse(line) catch refusal { return refusal.reply() }
  :on_listing(request) = command else panic("it isn't a request")
  @session.run(request) catch refusal { refusal.reply() }
}

// Returns the lines of the reply that begin with a keyword.
pub fn Dialogue.lines(edit self, line: Str, keyword: Str) -> List<Text> {
  @say(line).lines().filter(each => each.starts_with("{keyword} ")).map(each => "{each}")
}

// Returns the reply's questions, without the answers that they offer.
pub fn Dialogue.questions(edit self, line: Str) -> List<Text> {
  @say(line)
    .lines()
    .filter(each => each.contains(" or SKIP?"))
    .map(each => "{each.cut_text(" BEFORE,").0.trim_suffix(" SAME PICTURE or SKIP?")}")
}

pub fn Dialogue.skipped(self) -> Set<Size> { @session.skipped }

pub fn Dialogue.folder_size(self) -> Int { @session.folder_size() }

// Returns the words after the keyword, as a shell would read them, of each line that has it.
pub fn fields(reply: Str, keyword: Str) -> List<List<Text>> {
  reply.lines().filter(line => line.starts_with("{keyword} ")).map(line => {
    words = shlex.split(line) else panic("a quote is left open")
    copy words[1..]
  })
}

// The z6 is an hour ahead, and the phone is ten minutes behind.
pub fn wedding() -> Dialogue {
  Dialogue(listing_of([
    "r5 14:00:00 r1.CR3",
    "r5 14:00:00 r1.JPG",
    "r5 14:05:00 r2.CR3",
    "r5 17:00:00 r3.CR3",
    "z6 15:02:00 z1.NEF",
    "z6 15:05:00 z2.NEF",
    "phone 13:52:00 p1.HEIC",
  ]))
}
