// The people who tend the springs.
import sha256
import server/store
import ./colors { Color }

pub const max_name_size = 16

// Names are shown to other players, so they hold nothing that a terminal could act on.
pub type Name = Text
  where 1 <= it.size <= max_name_size and it.bytes.all(byte => byte.is_letter() or byte.is_digit())

// A player proves who they are with a random key. Only its hash is saved.
pub type KeyHash = [u8; 32]

pub fn hash_key(key: Str) -> KeyHash { sha256.sha256(key) }

// A move costs one effort. It builds up, so that a player who looks in seldom loses little.
pub const first_effort = 4
pub const max_effort = 10
pub const days_per_effort = 6

pub type Effort = Int where 0 <= it <= max_effort

pub type Player {
  pub readonly name: Name,
  pub readonly color: Color,
  key: KeyHash,  // It's private, so that no report can show it.
  pub readonly effort: Effort = first_effort,
}

pub Player is store.Row

pub fn Player.new(name: Name, color: Color, key: KeyHash) -> Player { Player { name, color, key } }

pub fn Player.has_key(self, key: KeyHash) -> Bool {
  claim result == (@key == key)

  @key == key
}

pub spec fn Player.has_key_of(self, other: Player) -> Bool { @key == other.key }

pub fn Player.spend_effort(edit self, cost: Size) {
  require @effort >= cost

  @effort -= cost
}

// There's always room for it, since effort only builds up at dawn, which leaves no move due.
pub fn Player.refund_effort(edit self, cost: Size) {
  require @effort + cost <= max_effort

  @effort += cost
}

pub fn Player.regain_effort(edit self) {
  if @effort < max_effort { @effort += 1 }
}
