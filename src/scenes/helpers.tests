// What the scenes of several subjects do and expect. A client is known by its connection's name.
import tasks
import server/scenarios { wait, write_bytes }
import ../grid
import ../main { with_server }
import ../maps

// ## Sending and receiving

// Sends a line on the named connection, which stays open. Returns what arrives, apart from the
// greeting and the final empty line.
pub fn send(connection: Str, line: Str) -> Text {
  received = write_bytes(connection, "{line}\n", 5s).bytes().utf8_lossy()
  if received.starts_with("The Overflowing Terraces.") {
    reply = received.cut_text("\n\n").1 else ""
    return if reply == "" { send(connection, "") } else { reply.trim_end() }
  }

  received.trim_end()
}

// Returns what has arrived on a connection, without sending anything.
pub fn listen(connection: Str) -> Text {
  write_bytes(connection, "", 1ms).bytes().utf8_lossy().trim_end()
}

// Sends a line on a connection that's been greeted. Returns the reply, if the server then closes
// it.
pub fn last_reply(connection: Str, line: Str) -> Text? {
  reply = write_bytes(connection, "{line}\n", 5s)
  if reply.is_closed() { reply.bytes().utf8_lossy().trim_end() } else { none }
}

// Sends bytes, and doesn't wait for any reply. Returns what has arrived already.
pub fn send_unread(client: Str, bytes: Str) -> Text {
  scenarios.write_bytes_until(client, bytes, 0s, _ => true).bytes().utf8_lossy()
}

// A guest sends a backlog in one write. Then they read this much every tenth of a second, for 20
// seconds, and send `later` after 8. Returns what they read.
pub fn send_and_read_slowly(backlog: Str, pace: Size, later: Str = "") -> Text {
  :ok(guest) = Net.connect("127.0.0.1", scenarios.port) else panic("the server isn't listening")
  _ = Net.write(guest, backlog)
  var heard = List<u8>()
  for tenth in 0..200 {
    if tenth == 80 { _ = Net.write(guest, later) }
    _ = Net.read_some(guest, edit heard, pace)
    _ = tasks.sleep(100ms)
  }

  heard.utf8_lossy()
}

// ## Playing

pub fn with_ann_and_bo(day: Duration = 1m, scenario: fn()) {
  with_server(day, () => {
    for name in ["Ann", "Bo"] { _ = join(name) }
    scenario()
  })
}

// Joins on a connection that's named after the player, and returns the key.
pub fn join(name: Str) -> Text { key_in(send(name, "join {name}")) }

pub fn key_in(welcome: Str) -> Text {
  welcome.cut_text("resume ").1 else panic("no key in {welcome}")
}

pub fn can_resume(client: Str, key: Str) -> Bool {
  send(client, "resume {key}").starts_with("Welcome")
}

// Sends `watch on`, and returns whether that got the map. The only other answer is the refusal.
pub fn can_watch(client: Str) -> Bool {
  reply = send(client, "watch on")
  expect reply == no_place or is_map(reply)
  reply != no_place
}

pub fn is_answered(client: Str) -> Bool { send(client, "water").starts_with("The springs") }

// Returns twigs from A1 down.
pub fn twigs(count: Size) -> Text { List.filled_by(count, i => "twig A{i + 1}").join(" ") }

// `poll` has to be shorter than a day.
pub fn wait_for_day(day: Size, poll: Duration = 30s) {
  while not send("guest", "score").starts_with("Season 1, day {day} of") { wait(poll) }
}

// ## Reading the game

pub fn is_map(message: Str) -> Bool {
  message.starts_with("Season ") and message.ends_with(maps.legend)
}

// Returns the drawing and its legend, from a map or a forecast.
pub fn drawing_in(message: Str) -> Text { message.lines()[1..25].join("\n") }

// Returns what follows the legend.
pub fn ending_of(forecast: Str) -> Text { forecast.lines()[25..].join("\n") }

// Returns the moves that the map shows as due, by row and then column, like "t K4, c M5".
pub fn moves_due() -> Text {
  rows = send("guest", "map").lines()[2..].map(row => row.pad_end(78))
  var due = List<Text>()
  for spot in 0..500 {
    mark = Char(rows[spot / 25][5 + 3 * (spot % 25)])
    if mark is 't' | 'c' { due.push("{mark} {grid.name(spot)}") }
  }

  due.join(", ")
}

// Returns a player's spots and effort.
pub fn score_of(name: Str) -> (Int, Int) {
  score = send("guest", "score")
  line = score.lines().first_where(each => each.contains(" {name} ")) else panic("no {name}")
  numbers = line.words().filter_map(word => word.to_int())
  (numbers[0], numbers[1])
}

pub fn effort_of(name: Str) -> Int { score_of(name).1 }

// ## Refusals

pub const no_spring = "Sorry, you have no spring. Use `join NAME` or `resume KEY`."
pub const other_words = "Sorry, that command takes other words. Try `help`."
pub const bad_spot = "Sorry, a spot is a column and a row, from A1 to Y20."
pub const season_over = "Sorry, this season is over. `score` says when the next one opens."
pub const no_place = "Sorry, too many people are watching. You can still use `map`."

pub fn nothing_due(spot: Str) -> Text { "Sorry, you have no move due at {spot}." }
