import ./grid { cell_count, spot_count, width }
import ./hillside { Move }
import ./water { Source }

test "a tie is a shared win" {
  ann = Standing { name: "ann", color: :rust, territory: 7, effort: 0 }
  bo = Standing { ..ann, name: "bo" }
  cy = Standing { ..ann, name: "cy", territory: 6 }
  expect verdict([ann, cy]) == "The winner is ann, with 7 spots."
  expect verdict([ann, bo, cy]) == "The winners are ann and bo, with 7 spots."
}

test "the water's account puts each figure beside its own name" {
  // A19 is a hollow that holds 30 litres, and spills over A20 into the river.
  hollow = spot_count - 2 * width
  var ground = [0; cell_count]
  for spot in 0..spot_count { ground[spot] = 9999 }
  (ground[hollow], ground[hollow + width]) = (10, 40)

  var water = Water(ground)
  for _ in 0..3 {
    water = water.next_day(ground, [Source { spot: hollow, litres: 500 }])
  }

  expect water_account(water) == """
    The springs have given 1,500 litres.
      stored             30
      evaporated          2
      drained away    1,468
    """
}

test "the score puts the leader first, and each player beside their own spots and effort" {
  var game = Season(1)
  for name in ["ann", "bo"] { _ = game.join(name, players.hash_key(name)) }
  _ = game.make_plan(players.hash_key("bo"), [Move { tool: :twig, spot: 0 }])
  for _ in 0..12 { game.pass_day() }

  rows = maps.draw(game.hillside, :plain).cut('\n').1 else ""
  expect (rows.count("J"), rows.count("R")) == (12, 10)
  expect answer(game, :score, :plain) == """
    Season 1, day 12 of 360.
      J jade bo               12 spots   5 effort
      R rust ann              10 spots   6 effort
    More effort comes on day 18.
    """
}

test "a finished season counts down to the next" {
  var game = Season(1)
  _ = game.join("ann", players.hash_key("ann"))
  for _ in 0..360 { game.pass_day() }
  expect heading(game).ends_with("The next opens in 15 days.")
  for _ in 0..14 { game.pass_day() }
  expect heading(game).ends_with("The next opens in 1 day.")
}
