// Parses a line from a client into a command.
import ./grid { Spot }
import ./hillside { Move, Tool }
import ./players { Name }
import ./refusal { Refusal }
import ./season
import ./stone

const max_moves = 10
const max_days = 60

// What anyone may look at, with or without a spring.
pub type Query = map | look(Spot) | core(Spot) | score | water

pub type Command =
  | help
  | join(Name)
  | resume(key: Text)
  | move(Move)
  | do(List<Move>)
  | undo(Spot)
  | forecast(days: Size, moves: List<Move>)
  | query(Query)
  | watch(Bool)
  | color(Bool)
  | quit

const verbs: List<Text> = [
  "help", "join", "resume", "twig", "chip", "do", "undo", "try", "map", "look", "core", "score",
  "water", "watch", "color", "quit",
]

pub const help = """
  Your spring's water stains stone your color, and whoever has the most spots
  after {season.last_day} days wins. Water fills hollows and spills at the lowest rim. It leaves
  the most stone where it runs thin, so it slowly dams its own route. Steer it
  with twigs and notches, which cost one effort each and are made at dawn.
    join NAME     take a free spring, and get its key
    resume KEY    come back to your spring
    twig SPOT     lay a twig, which raises a spot such as K7 by {stone.twig_height} mm
    chip SPOT     chip a notch {stone.notch_depth} mm deep, which may uncover older stone
    do MOVES      make all of 1 to {max_moves} moves or none, as in: do twig K4 chip M5
    undo SPOT     take back your move there before dawn, and get its effort back
    try DAYS      forecast the map and everyone's spots, 1 to {max_days} days from now
    try DAYS MOVES
                  forecast what those moves would gain and lose you, for free
    map           show surface colors, pool depths and spillways
    look SPOT     describe a spot's water, and the heights around it
    core SPOT     take a core sample, which shows a spot's past owners
    score         show everyone's territory and effort
    water         account for all the water
    watch on|off  send the map at each dawn
    color on|off  paint the map, for a terminal with 256 colors
    quit          leave; your spring keeps flowing
  """

// Returns none for a blank line.
pub fn parse(line: [u8]) -> Command? fails Refusal {
  text = line.utf8_lossy()
  words = text.words().list()
  verb = (try words.first()).lower_ascii()
  match (verb[..], words[1..]) {
    ("help", []) => :help
    ("join", [name]) => :join(Name.of(name) else fail Refusal.bad_name)
    ("resume", [key]) => :resume(key)
    ("twig", [spot]) => :move(Move { tool: :twig, spot: parse_spot(spot) })
    ("chip", [spot]) => :move(Move { tool: :chip, spot: parse_spot(spot) })
    ("do", [_, ..]) => :do(parse_moves(split_moves(words[1..])))
    ("undo", [spot]) => :undo(parse_spot(spot))
    ("try", [days, ..]) => {
      pairs = split_moves(words[2..])
      :forecast(parse_days(days), parse_moves(pairs))
    }
    ("map", []) => :query(:map)
    ("look", [spot]) => :query(:look(parse_spot(spot)))
    ("core", [spot]) => :query(:core(parse_spot(spot)))
    ("score", []) => :query(:score)
    ("water", []) => :query(:water)
    ("watch", [setting]) => :watch(parse_switch(setting))
    ("color", [setting]) => :color(parse_switch(setting))
    ("quit", []) => :quit
    else => fail if verbs.has(verb) { Refusal.wrong_arguments } else { Refusal.unknown_command }
  }
}

fn parse_spot(word: Str) -> Spot { grid.parse_spot(word) else fail Refusal.bad_spot }

fn parse_days(word: Str) -> Size {
  if word.parse_digits(10) is some(days) and 1 <= days <= max_days { return Int(days) }
  fail Refusal.bad_days
}

// Returns each move's tool, and the word for its spot. The spots are read afterward, since wrong
// words anywhere on the line are refused first.
fn split_moves(words: [Str]) -> List<(Tool, Text)> {
  if words.size > 2 * max_moves { fail Refusal.wrong_arguments }
  words.chunks(2).map(pair => {
    [tool, spot] = pair else fail Refusal.wrong_arguments
    (Tool.from_name(tool.lower_ascii()) else fail Refusal.wrong_arguments, copy spot)
  })
}

fn parse_moves(pairs: [(Tool, Text)]) -> List<Move> {
  pairs.map(((tool, spot)) => Move { tool, spot: parse_spot(spot) })
}

fn parse_switch(word: Str) -> Bool {
  if word.equals_no_case_ascii("on") { return true }
  if word.equals_no_case_ascii("off") { return false }
  fail Refusal.wrong_arguments
}
