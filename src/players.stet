// The people who tend the springs.
import sha256
import server/store
import ./colors { Color }

// Names are shown to other players, so they hold nothing that a terminal could act on.
pub type Name = Text
  where 1 <= it.size <= 16 and it.bytes.all(byte => byte.is_letter() or byte.is_digit())

// A player proves who they are with a random key. Only its hash is saved.
pub type KeyHash = [u8; 32]

pub fn hash_key(key: Str) -> KeyHash { sha256.sha256(key) }

pub type Player { pub readonly name: Name, pub readonly color: Color, pub readonly key: KeyHash }

pub Player is store.Row

pub fn Player.new(name: Name, color: Color, key: KeyHash) -> Player { Player { name, color, key } }
