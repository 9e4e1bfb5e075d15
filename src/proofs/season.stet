// Why a forecast comes true, and an undo leaves no trace. The server calls nothing here.
part of season

// **If just a trial's moves are made, and nobody joins or moves again, the hillside on the
// forecast's day is exactly as it showed.** Moves that can be made can also be tried.
pub fn trial_comes_true(game: Season, days: Size, key: KeyHash, moves: [Move]) -> Bool {
  claim result

  var real = copy game
  _ = real.make_plan(key, moves) catch _ { return true }
  player = game.player_with(key) else return false
  outlook = game.outlook(days, Trial { player, moves }) catch _ { return false }
  hillside_on(outlook.day, real) == outlook.hillside
}

// **So is that of a forecast without moves,** which can be had on any day of play.
pub fn outlook_comes_true(game: Season, days: Size) -> Bool {
  claim result

  outlook = game.outlook(days, none) catch _ { return game.players.is_empty() or game.day >= 360 }
  hillside_on(outlook.day, game) == outlook.hillside
}

// **A plan that's taken back leaves the game exactly as it was before,** whichever of its moves is
// named, and the undo lists them all in their order.
pub fn undo_leaves_no_trace(game: Season, key: KeyHash, moves: [Move], named: Size) -> Bool {
  require named < moves.size
  claim result

  var real = copy game
  _ = real.make_plan(key, moves) catch _ { return true }
  spec plan = real.hillside.planned[game.hillside.planned.size..]
  spot = moves[named].spot
  (undone, _) = real.undo_plan(key, spot) catch _ { return false }
  proof takes_back_latest(spot, game.hillside.planned, plan, undone, real.hillside.planned)
  real == game and undone.map(work => Move { tool: work.tool, spot: work.spot }) == moves
}

// A new plan has an id of its own, so taking it back leaves just what was due before it.
proof fn takes_back_latest(spot: Int, earlier: [Work], plan: [Work], undone: [Work], now: [Work]) {
  require hillside.is_taken_back(spot, undone, earlier + plan, now)
  require plan.size > 0 and plan.all(work => work.plan_id() == plan[0].plan_id())
  require earlier.all(work => work.spot != spot and work.plan_id() != plan[0].plan_id())
  claim undone == plan and now == earlier
}

// **Nobody is refunded twice for a move, or for one that a dawn has made.**
pub fn is_refunded_once(take game: Season, key: KeyHash, spot: Spot, is_made: Bool) -> Bool {
  claim result

  if is_made {
    game.pass_day()
  } else {
    _ = game.undo_plan(key, spot) catch _ {}
  }

  _ = game.undo_plan(key, spot) catch _ { return true }
  false
}

// **A refund always fits,** in any game that began with Season.new.
pub fn refund_fits(edit game: Season, key: KeyHash, spot: Spot) {
  proved require game.can_refund_all()
  claim never panics

  _ = game.undo_plan(key, spot) catch _ {}
}

// Lets the days pass, as the server's clock does.
fn hillside_on(day: Size, take game: Season) -> Hillside {
  proved require game.players.size > 0 and game.day <= day <= last_day
  claim result == left_alone(old game.hillside, old game.day, day, old game.flowing())

  while game.day < day {
    invariant old game.day <= game.day <= day and game.flowing() == old game.flowing()

    // The real game keeps to the same course as the forecast's copy of it.
    invariant game.hillside == left_alone(old game.hillside, old game.day, game.day, game.flowing())

    game.pass_day()
  }

  game.hillside
}

// What a hillside becomes between two days, if nobody touches it.
spec fn left_alone(hill: Hillside, today: Size, until: Size, flowing: [Color]) -> Hillside {
  if until <= today { return hill }
  after_dawn(left_alone(hill, today, until - 1, flowing), until, flowing)
}

// A claim can't call a method that edits, so these two return what it leaves.
fn after_dawn(take hill: Hillside, day: Size, flowing: [Color]) -> Hillside {
  hill.pass_day(day, flowing)
  hill
}

fn with_trial(take hill: Hillside, trial: Trial?) -> Hillside fails Refusal {
  if trial is some(tried) { hill.add_plan(tried.player.color, tried.moves) }
  hill
}
