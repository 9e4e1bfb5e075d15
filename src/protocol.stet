// Parses a line from a client into a command.
import ./players { Name }
import ./refusal { Refusal }

pub type Command = help | join(Name) | resume(key: Text) | quit

const verbs: List<Text> = ["help", "join", "resume", "quit"]

pub const help = """
  join NAME     take a free spring, and get its key
  resume KEY    come back to your spring
  quit          leave; your spring keeps flowing
  """

// Returns none for a blank line.
pub fn parse(line: [u8]) -> Command? fails Refusal {
  text = line.utf8_lossy()
  words = text.words().list()
  verb = (try words.first()).lower_ascii()
  match (verb[..], words[1..]) {
    ("help", []) => :help
    ("join", [name]) => :join(Name.of(name) else fail Refusal.bad_name)
    ("resume", [key]) => :resume(key)
    ("quit", []) => :quit
    else => fail if verbs.has(verb) { Refusal.wrong_arguments } else { Refusal.unknown_command }
  }
}
