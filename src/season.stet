// One game, from the first spring to the last day. Nothing here waits or uses a port.
import server/store
import ./colors { Color }
import ./players { KeyHash, Name, Player }
import ./refusal { Refusal }

pub type Season { pub readonly players: List<Player> = [] }

pub Season is store.Row

pub fn Season.new() -> Season { Season {} }

pub fn Season.player_with(self, key: KeyHash) -> Player? {
  @players.first_where(player => player.key == key)
}

// Gives a new player the next free spring.
pub fn Season.join(edit self, name: Name, key: KeyHash) -> Player fails Refusal {
  if @players.any(player => player.name.equals_no_case_ascii(name)) { fail Refusal.name_taken }
  color = Color.all.get(@players.size) else fail Refusal.no_free_spring
  player = Player(name, color, key)
  @players.push(player)
  player
}
