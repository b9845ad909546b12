// Why a request was refused. A refused request changes nothing.

// The word after ERR, for programs to test.
pub type Code = unknown | usage | state | limit | listing | picture | clue | conflict | taken

pub data Refusal { code: Code, message: Text, details: List<Text> = [] }

// Every reply ends with its OK or ERR line, so the details come first.
pub fn Refusal.reply(self) -> Text {
  @details.map(line => "{line}\n").join("") + "ERR {@code.name} {@message}\n"
}
