// Which connections have each key. A player never gives way to a newcomer, so a key works on only a
// few, and the rest of the server's room is left for rivals.
import ./crowd { Ticket }
import ./players { KeyHash }

const max_holders = 4

data Hold { ticket: Ticket, key: KeyHash }

pub type Keyring { holds: List<Hold> = [] }  // From the oldest.
  // **No key is on more than four connections.**
  claim every key: KeyHash { @holds.count(hold => hold.key == key) <= 4 }

pub fn Keyring.new() -> Keyring { Keyring {} }

// Gives a connection this key in place of any other. Returns the connection that loses it.
pub fn Keyring.give(edit self, ticket: Ticket, key: KeyHash) -> Ticket? {
  claim @holds.has(Hold { ticket, key })
  claim if (old @holds).has(Hold { ticket, key }) {
    result is none and @holds == old @holds
  } else {
    // Only a fifth connection takes the key from another, which is the one that has had it longest.
    holders = (old @holds).filter(hold => hold.key == key)
    result == if holders.size == 4 { holders[0].ticket } else { none }
  }

  claim every hold in old @holds {
    hold.ticket == ticket or hold.ticket == result or @holds.has(hold)
  }

  if @holds.has(Hold { ticket, key }) { return none }
  @release(ticket)
  @holds.push(Hold { ticket, key })
  if @holds.count(hold => hold.key == key) <= max_holders { return none }
  oldest = @holds.find_where(hold => hold.key == key) else panic("five connections have the key")
  @holds.remove(oldest).ticket
}

pub fn Keyring.release(edit self, ticket: Ticket) {
  claim every hold: Hold {
    @holds.has(hold) == ((old @holds).has(hold) and hold.ticket != ticket)
  }

  @holds.retain(hold => hold.ticket != ticket)
}

pub fn Keyring.key_of(self, ticket: Ticket) -> KeyHash? {
  @holds.first_where(hold => hold.ticket == ticket)?.key
}
