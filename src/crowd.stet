// The open connections: who each one is, and which have to leave.
//
// Players and watchers keep their room, so keyring.stet and gallery.stet limit how many there are.
// Other guests give way to them. The listener sends away those who are idle, as `Role` tells it to,
// and the patrol here sends away those whose backlog hides their silence from the listener.
import net
import tasks { Notify }
import server/listener
import ./gallery { Gallery }
import ./keyring { Keyring }
import ./players { KeyHash }
import ./season { Date }
import ./state { database }

// A player tends a spring this season, whether or not they watch. Everyone else is a guest. It's a
// slow game, so only a guest who isn't watching is ever sent away for being silent. On a full
// server that takes 5 to 10 seconds.
pub table Role   | idle_timeout: Duration | evict_when_full: listener.EvictionPolicy {
  player         | forever                | :never
  watching_guest | forever                | :never
  plain_guest    | 30m                    | :any_idle
}

pub fn Role.gives_way(self) -> Bool { @evict_when_full is not :never }

// Why a connection is sent away. Only the first two are ever decided here, and not by the listener.
pub type Dismissal = key_overused | silent | server_full | server_stopping | line_too_long

pub shared port Crowd = Headcount {
  enter,
  leave,
  role,
  give_key,
  key_of,
  watch,
  stop_watching,
  watched_date,
  dismissal,
  hear,
  set_activity,
  needs_patrol,
  patrol,
}

// ## Coming and going

// A connection is known by its ticket. None is issued twice, so a cleanup that's repeated can't
// take away someone else's key or place.
pub type Ticket = Int

// These end a connection's waits for its client: the first when it's dismissed, and the second once
// its parting time is up.
pub data Alarms { stop_reading: Notify, stop_writing: Notify }

// However a connection ends, dropping this frees all that it held.
pub unique type Presence { pub readonly ticket: Ticket, pub readonly alarms: Alarms }
  cleanup Crowd.leave(ticket)

// What the server is doing for a connection.
pub type Activity = answering | waiting

data Parting { reason: Dismissal, deadline: MonotonicTime }

data Visit {
  socket: net.ConnId,
  alarms: Alarms,
  heard_at: MonotonicTime,           // When the latest line came that wasn't queued behind another.
  behind_at: MonotonicTime? = none,  // When a patrol last found lines or replies outstanding.
  activity: Activity = :waiting,
  parting: Parting? = none,
}

pub type Headcount {
  capacity: Int,
  visits: Map<Ticket, Visit> = Map(),
  keys: Keyring = Keyring(),
  gallery: Gallery = Gallery(),
  last_ticket: Ticket = 0,
}
  claim every ticket, _ in @visits { ticket <= @last_ticket }

pub fn Headcount.new(capacity: Int) -> Headcount { Headcount { capacity } }

fn Headcount.enter(edit self, socket: net.ConnId, now: MonotonicTime) -> Presence {
  // A newcomer never shares a ticket, and so a key or a place, with an open connection.
  claim not (old @visits).has(result.ticket)

  @last_ticket += 1
  alarms = Alarms { stop_reading: Notify.new(), stop_writing: Notify.new() }
  @visits[@last_ticket] = Visit { socket, alarms, heard_at: now }
  if @is_full() { patrol_needed.wake_all() }
  Presence { ticket: @last_ticket, alarms }
}

fn Headcount.leave(edit self, ticket: Ticket) {
  // A connection that has ended isn't watching, and so holds no place.
  claim @watched_date(ticket) is none

  _ = @visits.swap_remove(ticket)
  @keys.release(ticket)
  @gallery.stop_watching(ticket)
}

fn Headcount.visit(self, ticket: Ticket) -> edit Visit {
  @visits.get(ticket) else panic("that connection has left")
}

// The listener doesn't tell its connections this.
fn Headcount.is_full(self) -> Bool { @visits.size >= @capacity }

// ## Who each connection is

// This is worked out afresh each time, since a connection can outlive its key's season.
fn Headcount.role(self, ticket: Ticket) -> Role {
  if @key_of(ticket) is some(key) and database.state().season.player_with(key) is not none {
    return :player
  }

  if @watched_date(ticket) is none { :plain_guest } else { :watching_guest }
}

fn Headcount.give_key(edit self, ticket: Ticket, key: KeyHash, now: MonotonicTime) {
  // A guest who was dismissed while their join was being saved is a player now, and stays.
  @visit(ticket).parting = none
  @gallery.vacate(ticket)
  if @keys.give(ticket, key) is some(oldest) { @visit(oldest).dismiss(:key_overused, now) }
}

fn Headcount.key_of(self, ticket: Ticket) -> KeyHash? { @keys.key_of(ticket) }

// Has a connection watch from today. Returns false for a guest who can't have a place.
fn Headcount.watch(edit self, ticket: Ticket, today: Date) -> Bool {
  @gallery.watch(ticket, today, needs_place: @role(ticket) is not :player)
}

fn Headcount.stop_watching(edit self, ticket: Ticket) { @gallery.stop_watching(ticket) }

fn Headcount.watched_date(self, ticket: Ticket) -> Date? { @gallery.watched_date(ticket) }

// ## Who has to leave

// How long a guest may be silent on a full server. It's what the listener allows.
const guest_silence = 5s

// The listener evicts an idle guest when a newcomer needs the room, but counts their silence from
// when they caught up with their replies. A guest who did so this long ago is left to it, and still
// gives way within 10 seconds of their last line.
const settling_time = 3s

// How long a connection that's dismissed has to read its last replies and its goodbye.
const parting_time = 1500ms

const patrol_interval = 250ms
const patrol_needed = Notify.new()

fn Visit.dismiss(edit self, reason: Dismissal, now: MonotonicTime) {
  @parting = Parting { reason, deadline: now + parting_time }
  @alarms.stop_reading.wake_all()
  patrol_needed.wake_all()
}

fn Headcount.dismissal(self, ticket: Ticket) -> Dismissal? { @visits.get(ticket)?.parting?.reason }

fn Headcount.hear(edit self, ticket: Ticket, now: MonotonicTime) { @visit(ticket).heard_at = now }

fn Headcount.set_activity(edit self, ticket: Ticket, activity: Activity) {
  @visit(ticket).activity = activity
}

// Whether a guest has been silent too long, and has a backlog that shields them from the listener.
fn Visit.is_overdue(self, now: MonotonicTime) -> Bool {
  now - @heard_at >= guest_silence and @behind_at is some(time) and now - time < settling_time
}

fn Headcount.needs_patrol(self) -> Bool {
  @is_full() or @visits.any((_, visit) => visit.parting is not none)
}

// All the overdue guests go together, since several players may be waiting.
fn Headcount.patrol(edit self, now: MonotonicTime) {
  is_full = @is_full()
  for ticket in @visits.keys() {
    gives_way = is_full and @role(ticket).gives_way()
    edit visit = @visit(ticket)
    if gives_way and visit.parting is none {
      if visit.activity is :answering or Net.unacked_bytes(visit.socket) > 0 {
        visit.behind_at = now
      }

      if visit.is_overdue(now) { visit.dismiss(:silent, now) }
    }

    if visit.parting is some(parting) and now >= parting.deadline {
      visit.alarms.stop_writing.wake_all()
    }
  }
}

// Returns when it's canceled.
pub fn keep_patrolling() {
  while patrol_needed.wait_until(() => Crowd.needs_patrol()) {
    Crowd.patrol(Clock.monotonic())
    if tasks.sleep(patrol_interval) is not :woke { return }
  }
}
