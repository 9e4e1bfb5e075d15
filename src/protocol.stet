// Parses a line from a client into a command.
import ./players { Name }
import ./refusal { Refusal }

// What anyone may look at, with or without a spring.
pub type Query = map | score | water

pub type Command = help | join(Name) | resume(key: Text) | query(Query) | quit

const verbs: List<Text> = ["help", "join", "resume", "map", "score", "water", "quit"]

pub const help = """
  join NAME     take a free spring, and get its key
  resume KEY    come back to your spring
  map           show surface colors, pool depths and spillways
  score         show everyone's territory
  water         account for all the water
  quit          leave; your spring keeps flowing
  """

// Returns none for a blank line.
pub fn parse(line: [u8]) -> Command? fails Refusal {
  text = line.utf8_lossy()
  words = text.words().list()
  verb = (try words.first()).lower_ascii()
  match (verb[..], words[1..]) {
    ("help", []) => :help
    ("join", [name]) => :join(Name.of(name) else fail Refusal.bad_name)
    ("resume", [key]) => :resume(key)
    ("map", []) => :query(:map)
    ("score", []) => :query(:score)
    ("water", []) => :query(:water)
    ("quit", []) => :quit
    else => fail if verbs.has(verb) { Refusal.wrong_arguments } else { Refusal.unknown_command }
  }
}
