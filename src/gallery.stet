// Which connections are watching, and which of those hold the places that guests watch from. A
// watcher never gives way, so there are only a few, and the rest of the room is left for players.
import ./crowd { Ticket }
import ./season { Date }

const place_count = 32

pub type Gallery {
  watchers: Map<Ticket, Date> = Map(),  // Each has the date of the latest map that it was sent.
  places: Set<Ticket> = Set(),
}
  // **No more than 32 places are ever taken.**
  claim @places.size <= 32
  // Nobody keeps a place who isn't watching.
  claim every ticket in @places { @watchers.has(ticket) }

pub fn Gallery.new() -> Gallery {
  claim result.places.is_empty()

  Gallery {}
}

// Returns none unless the connection is watching.
pub fn Gallery.watched_date(self, ticket: Ticket) -> Date? { @watchers.get(ticket) }

// Has a connection watch from this date. If it needs a place and can't have one, it stops watching,
// and this returns false.
pub fn Gallery.watch(edit self, ticket: Ticket, date: Date, needs_place: Bool) -> Bool {
  // A free place can always be had, and nobody else gains or loses one.
  claim result == (not needs_place or (old @places).has(ticket) or (old @places).size < 32)
  claim @watchers.has(ticket) == result
  claim every other: Ticket {
    @places.has(other) == ((old @places).has(other) or (other == ticket and needs_place and result))
  }

  if needs_place and not @places.has(ticket) {
    if @places.size >= place_count {
      @stop_watching(ticket)
      return false
    }

    @places.add(ticket)
  }

  @watchers[ticket] = date
  true
}

pub fn Gallery.stop_watching(edit self, ticket: Ticket) {
  claim not @watchers.has(ticket)
  claim every other: Ticket {
    @places.has(other) == ((old @places).has(other) and other != ticket)
  }

  @places.swap_remove(ticket)
  _ = @watchers.swap_remove(ticket)
}

// Frees a connection's place, and lets it go on watching without one.
pub fn Gallery.vacate(edit self, ticket: Ticket) {
  claim every other: Ticket {
    @places.has(other) == ((old @places).has(other) and other != ticket)
  }

  @places.swap_remove(ticket)
}
