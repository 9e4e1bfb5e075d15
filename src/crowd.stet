// The open connections, and which of them have to leave.
import tasks { Notify }
import ./keyring { Keyring }
import ./players { KeyHash }

// How long a connection that's dismissed has to read its last replies and its goodbye.
const parting_time = 1500ms

const patrol_interval = 250ms
const patrol_needed = Notify.new()

pub shared port Crowd = Headcount {
  enter,
  leave,
  is_full,
  give_key,
  dismissal,
  needs_patrol,
  patrol,
}

pub type Dismissal = key_overused

// These end a connection's waits for its client: the first when it's dismissed, and the second once
// its parting time is up.
pub data Alarms { stop_reading: Notify, stop_writing: Notify }

// No ticket is issued twice, so a cleanup that's repeated can't count anyone out twice.
pub unique type Presence { pub readonly ticket: Int, pub readonly alarms: Alarms }
  cleanup Crowd.leave(ticket)

data Parting { reason: Dismissal, deadline: MonotonicTime }
data Visit { alarms: Alarms, parting: Parting? = none }

pub type Headcount {
  capacity: Int,
  visits: Map<Int, Visit> = Map(),  // By ticket.
  keys: Keyring = Keyring(),
  last_ticket: Int = 0,
}

pub fn Headcount.new(capacity: Int) -> Headcount { Headcount { capacity } }

fn Headcount.enter(edit self) -> Presence {
  @last_ticket += 1
  alarms = Alarms { stop_reading: Notify.new(), stop_writing: Notify.new() }
  @visits[@last_ticket] = Visit { alarms }
  Presence { ticket: @last_ticket, alarms }
}

fn Headcount.leave(edit self, ticket: Int) {
  _ = @visits.swap_remove(ticket)
  @keys.release(ticket)
}

// The listener doesn't tell its connections this.
fn Headcount.is_full(self) -> Bool { @visits.size >= @capacity }

fn Headcount.give_key(edit self, ticket: Int, key: KeyHash, now: MonotonicTime) {
  oldest = @keys.give(ticket, key) else return
  if edit @visits.get(oldest) is some(visit) { visit.dismiss(:key_overused, now) }
}

fn Visit.dismiss(edit self, reason: Dismissal, now: MonotonicTime) {
  @parting = Parting { reason, deadline: now + parting_time }
  @alarms.stop_reading.wake_all()
  patrol_needed.wake_all()
}

fn Headcount.dismissal(self, ticket: Int) -> Dismissal? { @visits.get(ticket)?.parting?.reason }

fn Headcount.needs_patrol(self) -> Bool { @visits.any((_, visit) => visit.parting is not none) }

fn Headcount.patrol(self, now: MonotonicTime) {
  for _, visit in @visits {
    if visit.parting is some(parting) and now >= parting.deadline {
      visit.alarms.stop_writing.wake_all()
    }
  }
}

// Returns when it's canceled.
pub fn keep_patrolling() {
  while patrol_needed.wait_until(() => Crowd.needs_patrol()) {
    Crowd.patrol(Clock.monotonic())
    if tasks.sleep(patrol_interval) is not :woke { return }
  }
}
