import random
import ./hillside { Move }
import ./reports
import ./season { PlayerCount, key_of }

// The moves are near the springs, where they matter and often clash.
fn draw_moves(edit rng: random.Rng, count: Size) -> List<Move> {
  List.filled_by(count, _ => Move {
    tool: if rng.chance(0.5) { :twig } else { :chip },
    spot: rng.below(100),
  })
}

// Returns the names of the spots that a plain map shows with this letter.
fn spots_on(map: Str, letter: Str) -> List<Text> {
  var names = List<Text>()
  for row, line in map.lines()[2..22] {
    for column, name in "ABCDEFGHIJKLMNOPQRSTUVWXY".char_list() {
      if line[3 + 3 * column] == letter[0] { names.push("{name}{row + 1}") }
    }
  }

  names
}

fn listed(names: [Text]) -> Text {
  if names.size == 0 { "nothing" } else { names.join(" ") }
}

// Words a forecast with hindsight: it really makes the moves, waits, and reads `map` and `score`.
fn hindsight(game: Season, days: Size, seat: Size, moves: [Move]) -> Text fails Refusal {
  var moved = copy game, unmoved = copy game
  _ = moved.make_plan(key_of(seat), moves)
  for _ in 0..days {
    if moved.day == 360 { break }
    moved.pass_day()
    unmoved.pass_day()
  }

  now = reports.answer(game, :map, :plain)
  then = reports.answer(moved, :map, :plain)
  without = reports.answer(unmoved, :map, :plain)
  var text = "Forecast for day {moved.day} of 360, if nothing else is done.\n"
  text += then.lines()[1..].join("\n")
  for line in reports.answer(moved, :score, :plain).lines()[1..=game.players.size] {
    [letter, color, name, spots, ..] = line.words().list() else panic("not a score: {line}")
    text += "\n  {letter} {color} {name}: {spots_on(now, letter).size} now, {spots} then"
    if moves.size > 0 {
      text += ", {spots_on(without, letter).size} without these moves"
    }
  }

  if moves.size > 0 {
    mine = spots_on(then, Color.all[seat].letter)
    mine_anyway = spots_on(without, Color.all[seat].letter)
    text += "\nYou gain: {listed(mine.filter(spot => not mine_anyway.has(spot)))}"
    text += "\nYou lose: {listed(mine_anyway.filter(spot => not mine.has(spot)))}"
  }

  text
}

type Today = Int where 0 <= it < 360
type Days = Int where 1 <= it <= 60

test "on any day of any game, a forecast says what then happens, or is refused as the moves are" (
  number: u32,
  count: PlayerCount,
  today: Today,
  days: Days,
) {
  set_time_limit(120s)

  // A player joins each day, and rivals may have moves due when the forecast is made.
  var game = Season(number), rng = random.new(number)
  for day in 0..=today {
    if day < count { _ = game.join("player{day}", key_of(day)) }
    if day == today or rng.chance(0.1) {
      _ = game.make_plan(key_of(rng.below(count)), draw_moves(edit rng, 2)) catch _ {}
    }

    if day < today { game.pass_day() }
  }

  seat = rng.below(game.players.size)
  player = game.players[seat]
  moves = draw_moves(edit rng, rng.below(player.effort + 1))
  trial = if moves.is_empty() { none } else { Trial { player, moves } }
  expect (report(game, days, trial, :plain) catch reason { reason.message() })
    == (hindsight(game, days, seat, moves) catch reason { reason.message() })
}
