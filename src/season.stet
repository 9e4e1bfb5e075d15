// One game, from the first spring to the last day. Nothing here waits or uses a port.
part proofs/season

import server/store
import ./colors { Color }
import ./grid { Spot }
import ./hillside { Hillside, Move, Work }
import ./players { Effort, KeyHash, Name, Player, days_per_effort }
import ./refusal { Refusal }

pub const last_day = 360

// The finished hillside is on show for this many days, and then the next season opens.
pub const rest_days = 15

pub type Season {
  pub readonly number: Int,
  pub readonly day: Size = 0,
  pub readonly hillside: Hillside,
  pub readonly players: List<Player> = [],
  pub readonly previous_result: List<Standing> = [],
}
  // No two players share a spring.
  claim every seat, player in @players { Int(player.color) == seat }
  // **Between dawns, whatever is done, a player's effort and their moves due add up the same.**
  claim every pub method except [pass_day] {
    @hillside.cores == old @hillside.cores
      and @players.size >= (old @players).size
      and every seat, player in old @players {
        @players[seat].effort + moves_by(player.color, @hillside.planned)
          == player.effort + moves_by(player.color, old @hillside.planned)
      }
  }
  // **No refund can take a player past the most effort that they may save.**
  claim every pub method {
    if (old self).can_refund_all() { @can_refund_all() }
  }

// Whether each move that's due is a player's, who has room for all of theirs to be refunded.
spec fn Season.can_refund_all(self) -> Bool {
  @hillside.planned.all(work => Int(work.by) < @players.size) and every player in @players {
    player.effort + moves_by(player.color, @hillside.planned) <= 10
  }
}

spec fn moves_by(color: Color, planned: [Work]) -> Int { planned.count(work => work.by == color) }

pub Season is store.Row

// A season's number is also the seed of its hillside.
pub fn Season.new(number: Int) -> Season {
  claim result.can_refund_all()

  Season { number, hillside: Hillside(number) }
}

pub fn Season.player_with(self, key: KeyHash) -> Player? {
  @players.first_where(player => player.has_key(key))
}

pub fn Season.name_of(self, color: Color) -> Name {
  player = @players.first_where(each => each.color == color) else panic("that color has no player")
  player.name
}

// Gives a new player the next free spring.
pub fn Season.join(edit self, name: Name, key: KeyHash) -> Player fails Refusal {
  // **Until the season ends, anyone with a new name gets a free spring, which their key opens.**
  claim succeeds
    == (old @day < last_day
      and (old @players).size < colors.color_count
      and not (old @players).any(player => player.name.equals_no_case_ascii(name)))
  claim if succeeds {
    @players == old @players + [result] and result.name == name and result.has_key(key)
  } else {
    @players == old @players
  }

  if @is_over() { fail Refusal.season_over }
  if @players.any(player => player.name.equals_no_case_ascii(name)) { fail Refusal.name_taken }
  color = Color.all.get(@players.size) else fail Refusal.no_free_spring
  player = Player(name, color, key)
  @players.push(player)
  player
}

// Plans all of the moves or none, for the player with this key. Returns the effort that's left.
pub fn Season.make_plan(edit self, key: KeyHash, moves: [Move]) -> Effort fails Refusal {
  // **A plan is made whole, and costs its maker one effort a move, and nobody else anything.**
  claim if succeeds {
    @players.size == (old @players).size and any mover, payer in old @players {
      payer.has_key(key)
        and @hillside.planned == old @hillside.planned + hillside.work_of(payer.color, moves)
        and result == payer.effort - moves.size
        and every seat, player in old @players {
          @players[seat].effort == player.effort - if seat == mover { moves.size } else { 0 }
        }
    }
  }

  // **A plan that's refused changes nothing.**
  claim if fails { identical(self, old self) }

  claim succeeds
    == (old @day < last_day
      and (old self).player_with(key) is some(player)
      and player.effort >= moves.size
      and (old @hillside).has_room_for(moves))

  seat = @players.find_where(player => player.has_key(key)) else fail Refusal.not_playing
  if @is_over() { fail Refusal.season_over }
  effort = @players[seat].effort
  if effort < moves.size { fail Refusal.too_little_effort(moves.size, effort) }
  @hillside.add_plan(@players[seat].color, moves)
  @players[seat].spend_effort(moves.size)
  @players[seat].effort
}

// Takes back the move that the player with this key has due at a spot, with the rest of its plan.
// Returns those moves, and the effort that the player then has.
pub fn Season.undo_plan(edit self, key: KeyHash, spot: Spot) -> (List<Work>, Effort) fails Refusal {
  // **An undo takes back just its sender's plan at that spot, and gives its cost to them alone.**
  claim if succeeds {
    hillside.is_taken_back(spot, result.0, old @hillside.planned, @hillside.planned)
  }

  claim if succeeds {
    @players.size == (old @players).size and any mover, payer in old @players {
      payer.has_key(key)
        and result.0.all(work => work.by == payer.color)
        and result.1 == payer.effort + result.0.size
        and every seat, player in old @players {
          @players[seat].effort == player.effort + if seat == mover { result.0.size } else { 0 }
        }
    }
  }

  // **An undo that's refused changes nothing.**
  claim if fails { identical(self, old self) }

  claim succeeds
    == (old @day < last_day
      and (old self).player_with(key) is some(player)
      and (old @hillside.planned).any(work => work.spot == spot and work.by == player.color))

  seat = @players.find_where(player => player.has_key(key)) else fail Refusal.not_playing
  if @is_over() { fail Refusal.season_over }
  undone = @hillside.remove_plan(@players[seat].color, spot)
  @players[seat].refund_effort(undone.size)
  (undone, @players[seat].effort)
}

// Time stands still until somebody joins.
pub fn Season.has_begun(self) -> Bool { not @players.is_empty() }

// The season's number and its day.
pub type Date = (Int, Size)

pub fn Season.date(self) -> Date { (@number, @day) }

pub fn Season.is_over(self) -> Bool { @day >= last_day }

pub fn Season.days_until_next(self) -> Int { last_day + rest_days - @day }

pub fn Season.pass_day(edit self) {
  // Within a season, time takes no player's spring or effort, and gives at most one effort a day.
  claim if @number == old @number {
    @players.size == (old @players).size and every seat, player in old @players {
      @players[seat].has_key_of(player)
        and player.effort <= @players[seat].effort <= player.effort + 1
    }
  }

  claim if old @day < last_day { @number == old @number }

  claim if (old @players).size > 0 and old @day < last_day {
    @day == old @day + 1
      and @hillside.planned.is_empty()
      and hillside.is_carried_out(old @hillside.planned, old @hillside.cores, @hillside.cores)
  }

  // A day depends on nothing but the hillside, the date and the springs, so it can be forecast.
  claim if (old @players).size > 0 and old @day < last_day {
    @flowing() == old @flowing() and @hillside == after_dawn(old @hillside, @day, old @flowing())
  }

  // **Working out a day comes to an end.**
  claim terminates

  if not @has_begun() { return }
  @day += 1
  if @day <= last_day {
    @play_day()
  } else if @days_until_next() <= 0 {
    self = Season { ..Season(@number + 1), previous_result: @standings() }
  }
}

fn Season.flowing(self) -> List<Color> { @players.map(player => player.color) }

fn Season.play_day(edit self) {
  @hillside.pass_day(@day, @flowing())
  if @day % days_per_effort == 0 {
    for edit player in @players { player.regain_effort() }
  }
}

pub fn Season.next_effort_day(self) -> Size { (@day + 1).round_up(days_per_effort) }

pub data Standing { name: Name, color: Color, territory: Size, effort: Effort }

// Returns the players, from the one with the most territory.
pub fn Season.standings(self) -> List<Standing> {
  @players
    .map(player => Standing {
      name: player.name,
      color: player.color,
      territory: @hillside.territory(player.color),
      effort: player.effort,
    })
    .sorted_by(standing => -standing.territory)
}

// How the game will stand on a later day. Nobody's effort here has paid for a trial's moves.
pub data Outlook { day: Size, hillside: Hillside, standings: List<Standing> }

// Moves that a player is only trying, and so needn't be able to afford.
pub data Trial { player: Player, moves: List<Move> }

// Looks ahead by this many dawns, or to the last day, supposing that the trial's moves are made
// today and that nobody joins or moves again.
pub fn Season.outlook(self, days: Size, trial: Trial?) -> Outlook fails Refusal {
  claim if succeeds {
    result.day == min(@day + days, 360)
      and result.hillside == left_alone(with_trial(@hillside, trial), @day, result.day, @flowing())
  }

  claim if succeeds {
    result.standings.size == @players.size and every standing in result.standings {
      standing.territory == result.hillside.territory(standing.color)
    }
  }

  if not @has_begun() { fail Refusal.not_begun }
  if @is_over() { fail Refusal.season_over }

  var future = copy self
  if trial is some(tried) { future.hillside.add_plan(tried.player.color, tried.moves) }
  spec start = future.hillside
  for passed in 0..min(days, last_day - @day) {
    invariant future.day == @day + passed and future.flowing() == @flowing()
    invariant future.hillside == left_alone(start, @day, future.day, @flowing())

    future.pass_day()
  }

  Outlook { day: future.day, standings: future.standings(), hillside: future.hillside }
}
