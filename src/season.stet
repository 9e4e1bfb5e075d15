// One game, from the first spring to the last day. Nothing here waits or uses a port.
import server/store
import ./colors { Color }
import ./hillside { Hillside }
import ./players { KeyHash, Name, Player }
import ./refusal { Refusal }

pub type Season {
  pub readonly number: Int,
  pub readonly day: Size = 0,
  pub readonly hillside: Hillside,
  pub readonly players: List<Player> = [],
}

pub Season is store.Row

// A season's number is also the seed of its hillside.
pub fn Season.new(number: Int) -> Season { Season { number, hillside: Hillside(number) } }

pub fn Season.player_with(self, key: KeyHash) -> Player? {
  @players.first_where(player => player.key == key)
}

// Gives a new player the next free spring.
pub fn Season.join(edit self, name: Name, key: KeyHash) -> Player fails Refusal {
  if @players.any(player => player.name.equals_no_case_ascii(name)) { fail Refusal.name_taken }
  color = Color.all.get(@players.size) else fail Refusal.no_free_spring
  player = Player(name, color, key)
  @players.push(player)
  player
}

// Time stands still until somebody joins.
pub fn Season.has_begun(self) -> Bool { not @players.is_empty() }

pub fn Season.pass_day(edit self) {
  if not @has_begun() { return }
  @day += 1
  @hillside.pass_day(@day, @players.map(player => player.color))
}

pub data Standing { name: Name, color: Color, territory: Size }

// Returns the players, from the one with the most territory.
pub fn Season.standings(self) -> List<Standing> {
  @players
    .map(player => Standing {
      name: player.name,
      color: player.color,
      territory: @hillside.territory(player.color),
    })
    .sorted_by(standing => -standing.territory)
}
