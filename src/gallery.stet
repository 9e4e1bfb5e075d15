// The places from which guests watch. A watcher never gives way, so there are only a few, and the
// rest of the server's room is left for players.
const place_count = 32

pub shared port Gallery = Places { occupy, vacate }

// A place is freed when this is dropped, however its connection ends. No ticket is issued twice,
// so a cleanup that's repeated can't free someone else's.
pub unique type Place { ticket: Int } cleanup Gallery.vacate(ticket)

pub type Places { tickets: Set<Int> = Set(), last_ticket: Int = 0 }
  // **No more than 32 places are ever taken.**
  claim @tickets.size <= 32
  claim every ticket in @tickets { ticket <= @last_ticket }

pub fn Places.new() -> Places {
  claim result.tickets.is_empty()

  Places {}
}

fn Places.occupy(edit self) -> Place? {
  // A free place can always be had, and is nobody else's.
  claim (result is none) == ((old @tickets).size == 32)
  claim if result is some(place) { not (old @tickets).has(place.ticket) }
  claim every ticket: Int {
    @tickets.has(ticket) == ((old @tickets).has(ticket) or result?.ticket == ticket)
  }

  if @tickets.size >= place_count { return none }
  @last_ticket += 1
  @tickets.add(@last_ticket)
  Place { ticket: @last_ticket }
}

fn Places.vacate(edit self, ticket: Int) {
  claim every other: Int {
    @tickets.has(other) == ((old @tickets).has(other) and other != ticket)
  }

  @tickets.swap_remove(ticket)
}
