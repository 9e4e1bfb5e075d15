import random
import ./grid { spot_count }
import ./hillside { Tool }

pub fn key_of(seat: Int) -> KeyHash { players.hash_key("key {seat}") }

pub type PlayerCount = Int where 1 <= it <= 6

fn with_players(number: Int, count: Int) -> Season {
  var game = Season(number)
  for seat in 0..count { _ = game.join("player{seat}", key_of(seat)) }
  game
}

fn Season.make_move(edit self, key: KeyHash, tool: Tool, spot: Spot) -> Effort fails Refusal {
  @make_plan(key, [Move { tool, spot }])
}

test "effort builds up every six days, to ten" {
  var game = with_players(1, 1)
  for day in 1..=50 {
    game.pass_day()
    expect game.players[0].effort == min(4 + day / 6, 10)
  }
}

test "a move on the eve of the last day counts, and then the hillside stays as it is" {
  var game = with_players(1, 2)
  for _ in 0..359 { game.pass_day() }
  _ = game.make_move(key_of(0), :twig, 0)
  game.pass_day()
  expect game.hillside.cores[0].has_bare_twig()
  expect game.make_move(key_of(0), :twig, 1) fails :season_over

  finished = copy game
  for _ in 0..14 { game.pass_day() }
  expect game.number == 1 and game.hillside == finished.hillside

  game.pass_day()
  expect game.number == 2 and game.day == 0 and game.players.is_empty()
  expect game.previous_result == finished.standings()
  expect game.hillside.water.ground != Season(1).hillside.water.ground
}

// Six players make every move that they can afford, either anywhere or crowded around one spring.
test "through a whole season, the water suits the ground and is all counted" {
  number = each(1..4)
  is_crowded = each(false, true)
  var game = with_players(number, 6), rng = random.new(number)
  while not game.is_over() {
    for seat in 0..6 {
      spot = if is_crowded { 9 + rng.below(3) + 25 * rng.below(2) } else { rng.below(spot_count) }
      _ = game.make_move(key_of(seat), if rng.chance(0.5) { :twig } else { :chip }, spot) catch _ {}
    }

    game.pass_day()
    water = game.hillside.water
    expect water.stored() + water.evaporated + water.drained == 600 * game.day
    for spot, core in game.hillside.cores {
      expect water.ground[spot] == core.height() > 0
      expect water.is_wet[spot] or water.held_at(spot) == 0
      expect game.hillside.tints[spot].sum() <= 10_000
      expect core.crust.sum() < 4000
    }
  }

  expect game.standings().sum(standing => standing.territory) > 400
}

type Tactic = tower | shaft | dam | moat | scatter

// A day that panicked would do so at every dawn. These moves make the highest, deepest and widest
// things that players can afford.
test "no day panics, on any hillside and with the most extreme play" (
  number: u32,
  count: PlayerCount,
  tactic: Tactic,
) {
  set_time_limit(120s)
  var game = with_players(number, count), rng = random.new(number), moves = 0
  for _ in 0..last_day + rest_days {
    for seat in 0..count {
      (tool, spot) = match tactic {
        :tower => (Tool.twig, Int(Color.rust.spring))
        :shaft => (Tool.chip, Color.rust.spring + 25 * rng.below(2))
        :dam => (Tool.twig, spot_count - 1 - moves % 25)
        :moat => (Tool.chip, 25 + rng.below(25))
        :scatter =>
          (if rng.chance(0.5) { Tool.twig } else { Tool.chip }, Int(rng.below(spot_count)))
      }

      _ = game.make_move(key_of(seat), tool, spot) catch _ { continue }
      moves += 1
    }

    game.pass_day()
  }

  expect moves >= 20 and game.date() == (Int(number) + 1, 0)
}

type Seat = Int where 0 <= it < 3
type NearSpot = Int where 9 <= it < 13
type Plan = List<(Tool, NearSpot)> where 1 <= it.size <= 3
type Step = move(Seat, Tool, NearSpot) | do(Seat, Plan) | undo(Seat, NearSpot) | dawn
type QuietDays = Int where 0 <= it <= 42  // By the last of these, everyone's effort is full.

// `plain` never sees an undo. Just before each dawn, it gets the moves and plans of which nothing
// was taken back.
test "a game goes on as if the moves and plans that were taken back had never been asked for" (
  quiet_days: QuietDays,
  steps: List<Step>,
) {
  set_time_limit(120s)
  var game = with_players(1, 3)
  for _ in 0..quiet_days { game.pass_day() }

  var plain = copy game, due = List<(Seat, List<Move>)>()
  for step in steps + [:dawn] {
    match step {
      :move(seat, tool, spot) => {
        _ = game.make_move(key_of(seat), tool, spot) catch _ { continue }
        due.push((seat, [Move { tool, spot }]))
      }
      :do(seat, plan) => {
        moves = plan.map(((tool, spot)) => Move { tool, spot })
        _ = game.make_plan(key_of(seat), moves) catch _ { continue }
        due.push((seat, moves))
      }
      :undo(seat, spot) => {
        at = due.find_where(
          ((by, moves)) => by == seat and moves.any(move => move.spot == spot)
        ) else {
          expect game.undo_plan(key_of(seat), spot) fails :nothing_due(_)
          continue
        }

        (undone, effort) = game.undo_plan(key_of(seat), spot)
        asked = due.remove(at).1
        expect undone.map(work => Move { tool: work.tool, spot: work.spot }) == asked
        paid = due.sum(((by, moves)) => if by == seat { moves.size } else { 0 })
        expect effort == plain.players[seat].effort - paid
      }
      :dawn => {
        for (seat, moves) in due {
          for move in moves { _ = plain.make_move(key_of(seat), move.tool, move.spot) }
        }

        due.clear()
        game.pass_day()
        plain.pass_day()
        expect game == plain
      }
    }
  }
}
