// Parses a line from a client into a command.
import ./grid { Spot }
import ./hillside { Move, Tool }
import ./players { Name }
import ./refusal { Refusal }
import ./season
import ./stone

const max_moves = 10
const max_days = 60

// What anyone may look at, with or without a spring.
pub type Query = map | look(Spot) | core(Spot) | score | water

pub type Command =
  | help
  | join(Name)
  | resume(key: Text)
  | move(Move)
  | do(List<Move>)
  | undo(Spot)
  | forecast(days: Size, moves: List<Move>)
  | query(Query)
  | watch(Bool)
  | color(Bool)
  | quit

pub const help = """
  Your spring's water stains stone your color, and whoever has the most spots
  after {season.last_day} days wins. Water fills hollows and spills at the lowest rim. It leaves
  the most stone where it runs thin, so it slowly dams its own route. Steer it
  with twigs and notches, which cost one effort each and are made at dawn.
    join NAME     take a free spring, and get its key
    resume KEY    come back to your spring
    twig SPOT     lay a twig, which raises a spot such as K7 by {stone.twig_height} mm
    chip SPOT     chip a notch {stone.notch_depth} mm deep, which may uncover older stone
    do MOVES      make all of 1 to {max_moves} moves or none, as in: do twig K4 chip M5
    undo SPOT     take back your move there before dawn, and get its effort back
    try DAYS      forecast the map and everyone's spots, 1 to {max_days} days from now
    try DAYS MOVES
                  forecast what those moves would gain and lose you, for free
    map           show surface colors, pool depths and spillways
    look SPOT     describe a spot's water, and the heights around it
    core SPOT     take a core sample, which shows a spot's past owners
    score         show everyone's territory and effort
    water         account for all the water
    watch on|off  send the map at each dawn
    color on|off  paint the map, for a terminal with 256 colors
    quit          leave; your spring keeps flowing
  """

// Returns none for a blank line.
pub fn parse(line: [u8]) -> Command? fails Refusal {
  text = line.utf8_lossy()
  words = text.words().list()
  verb = (try words.first()).lower_ascii()
  rest = words[1..]
  match verb[..] {
    "help" => by_itself(:help, rest)
    "join" => :join(Name.of(only_word(rest)) else fail Refusal.bad_name)
    "resume" => :resume(only_word(rest))
    "twig" => :move(Move { tool: :twig, spot: parse_spot(only_word(rest)) })
    "chip" => :move(Move { tool: :chip, spot: parse_spot(only_word(rest)) })
    "do" => {
      if rest.is_empty() { fail Refusal.wrong_arguments }
      :do(parse_moves(split_moves(rest)))
    }
    "undo" => :undo(parse_spot(only_word(rest)))
    "try" => {
      days = rest.first() else fail Refusal.wrong_arguments
      pairs = split_moves(rest[1..])
      :forecast(parse_days(days), parse_moves(pairs))
    }
    "map" => by_itself(:query(:map), rest)
    "look" => :query(:look(parse_spot(only_word(rest))))
    "core" => :query(:core(parse_spot(only_word(rest))))
    "score" => by_itself(:query(:score), rest)
    "water" => by_itself(:query(:water), rest)
    "watch" => :watch(parse_switch(only_word(rest)))
    "color" => :color(parse_switch(only_word(rest)))
    "quit" => by_itself(:quit, rest)
    else => fail Refusal.unknown_command
  }
}

fn by_itself(take command: Command, rest: [Str]) -> Command {
  if rest.is_empty() { command } else { fail Refusal.wrong_arguments }
}

fn only_word(words: [Str]) -> Str {
  [word] = words else fail Refusal.wrong_arguments
  word
}

fn parse_spot(word: Str) -> Spot { grid.parse_spot(word) else fail Refusal.bad_spot }

fn parse_days(word: Str) -> Size {
  if word.parse_digits(10) is some(days) and 1 <= days <= max_days { return Int(days) }
  fail Refusal.bad_days(max_days)
}

// Returns each move's tool, and the word for its spot. The spots are read afterward, since wrong
// words anywhere on the line are refused first.
fn split_moves(words: [Str]) -> List<(Tool, Text)> {
  if words.size > 2 * max_moves { fail Refusal.wrong_arguments }
  words.chunks(2).map(pair => {
    [tool, spot] = pair else fail Refusal.wrong_arguments
    (Tool.from_name(tool.lower_ascii()) else fail Refusal.wrong_arguments, copy spot)
  })
}

fn parse_moves(pairs: [(Tool, Text)]) -> List<Move> {
  pairs.map(((tool, spot)) => Move { tool, spot: parse_spot(spot) })
}

fn parse_switch(word: Str) -> Bool {
  if word.equals_no_case_ascii("on") { return true }
  if word.equals_no_case_ascii("off") { return false }
  fail Refusal.wrong_arguments
}
