// Runs one connection: reads its lines, sends its replies and its maps, and ends it.
import net
import tasks
import server/listener
import ./commands { Client }
import ./crowd { Crowd, Presence, Role }
import ./replies
import ./season { Date }
import ./state { database }

const max_line_size = 256

pub const options: listener.Options = listener.Options {
  idle_timeout: Role.plain_guest.idle_timeout,
  request_read_timeout: 1m,
  shutdown_timeout: 4s,
  // A connection opens no file besides its socket. The default allows for one, which would halve
  // the room that a limit on open files leaves.
  files_per_connection: 0,
}

type Session { presence: Presence }

pub fn handle_connection(edit connection: listener.Connection) {
  session = Session { presence: Crowd.enter(connection.socket, Clock.monotonic()) }
  session.converse(edit connection) catch reason {
    session.finish(edit connection)
    fail reason
  }

  session.finish(edit connection)
}

// A connection that's dismissed finishes the command that it has begun, and begins no other.
fn Session.converse(self, edit connection: listener.Connection) {
  @send(edit connection, replies.greeting)
  var client = Client(@presence.ticket), is_queued = false
  while not client.is_leaving and @dismissal() is none {
    // A client that falls behind skips to the latest map, so it needs no outbox.
    if @watched() is some(date) and date != database.state().season.date() {
      @send(edit connection, client.news_at_dawn())
      if @dismissal() is not none { return }
    }

    @set_activity(if is_queued { :answering } else { :waiting })
    line = tasks.cancel_on_wake(@presence.alarms.stop_reading, () => @next_line(edit connection))
      else continue
    if @dismissal() is not none { return }
    if not is_queued { Crowd.hear(@presence.ticket, Clock.monotonic()) }
    if client.respond(line, () => @flush(edit connection)) is some(reply) {
      @send(edit connection, reply)
    }

    // Most of a long backlog is still with the system, and not in the connection's buffer.
    is_queued = connection.buffered().has('\n') or Net.peek(connection.socket) is :has_input
  }
}

// Returns none if a day dawns first, when a watcher is due a map and a player's key may have
// expired.
fn Session.next_line(self, edit connection: listener.Connection) -> List<u8>? {
  role = @role()
  connection.idle_timeout = role.idle_timeout
  connection.evict_when_full = role.evict_when_full
  connection.mark_idle()  // A shutdown doesn't wait for a connection that is between requests.

  if role is :plain_guest { return connection.read_line(max_line_size) }

  date = @watched() else database.state().season.date()
  dawn = database.watch(state => state.season.date() != date) catch e {
    Log.line("can't watch for the next day: {e}")
    fail listener.EndReason.aborted
  }

  connection.read_line_or(max_line_size, dawn.key, () => dawn.is_due())
}

// Sends the last replies while the connection still counts, since the listener would let a client
// that's slow to read them keep its room.
fn Session.finish(self, edit connection: listener.Connection) {
  dismissal = @dismissal() else return @flush(edit connection)
  @send(edit connection, replies.dismissed(dismissal))
  @flush(edit connection)
  connection.mark_idle()

  // After a normal end, the listener would wait longer for the client.
  fail listener.EndReason.closed
}

// The listener calls this whenever a connection ends, unless handle_connection returned normally.
pub fn send_goodbye(socket: net.Conn, reason: listener.EndReason) {
  dismissal: crowd.Dismissal = match reason {
    :full => :server_full
    :draining => :server_stopping
    :idle => :silent
    :too_long => :line_too_long
    :stopped(_) | :closed | :aborted => return
  }

  _ = Net.write(socket, framed(replies.dismissed(dismissal)))
}

// ## Sending

// Every message ends with an empty line, so that a client can tell where it stops.
fn framed(message: Str) -> Text { "{message}\n\n" }

fn Session.send(self, edit connection: listener.Connection, message: Str) {
  @set_activity(:answering)
  tasks.cancel_on_wake(@presence.alarms.stop_writing, () => connection.send(framed(message)))
}

fn Session.flush(self, edit connection: listener.Connection) {
  tasks.cancel_on_wake(@presence.alarms.stop_writing, () => connection.flush())
}

// ## What the crowd knows of this connection

fn Session.role(self) -> Role { Crowd.role(@presence.ticket) }

fn Session.watched(self) -> Date? { Crowd.watched_date(@presence.ticket) }

fn Session.dismissal(self) -> crowd.Dismissal? { Crowd.dismissal(@presence.ticket) }

fn Session.set_activity(self, activity: crowd.Activity) {
  Crowd.set_activity(@presence.ticket, activity)
}
