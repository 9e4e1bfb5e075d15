// Counts the open connections, since the listener doesn't tell them when it's full.
pub shared port Crowd = Headcount { enter, leave, is_full }

// No ticket is issued twice, so a cleanup that's repeated can't count anyone out twice.
pub unique type Presence { ticket: Int } cleanup Crowd.leave(ticket)

pub type Headcount { capacity: Int, tickets: Set<Int> = Set(), last_ticket: Int = 0 }

pub fn Headcount.new(capacity: Int) -> Headcount { Headcount { capacity } }

fn Headcount.enter(edit self) -> Presence {
  @last_ticket += 1
  @tickets.add(@last_ticket)
  Presence { ticket: @last_ticket }
}

fn Headcount.leave(edit self, ticket: Int) { @tickets.swap_remove(ticket) }

fn Headcount.is_full(self) -> Bool { @tickets.size >= @capacity }
