// Handles one connection. A change is confirmed only once it's on disk, and a client sees only
// what's on disk.
import codec
import cores
import error
import net
import tasks
import server/listener
import server/rules
import server/saved_state
import ./crowd { Crowd, Presence, Role }
import ./forecast
import ./grid { Spot }
import ./hillside { Move }
import ./maps
import ./players { Effort, KeyHash, Name }
import ./protocol { Command }
import ./refusal { Refusal }
import ./replies
import ./reports
import ./season { Date, Trial }
import ./state { database }

const max_line_size = 256

pub const options: listener.Options = listener.Options {
  idle_timeout: Role.plain_guest.idle_timeout,
  request_read_timeout: 1m,
  shutdown_timeout: 4s,
  // A connection opens no file besides its socket. The default allows for one, which would halve
  // the room that a limit on open files leaves.
  files_per_connection: 0,
}

type Session {
  presence: Presence,
  style: maps.Style = :plain,
  has_had_reply: Bool = false,
  is_over: Bool = false,
}

pub fn handle_connection(edit connection: listener.Connection) {
  var session = Session { presence: Crowd.enter(connection.socket, Clock.monotonic()) }
  session.converse(edit connection) catch reason {
    session.finish(edit connection)
    fail reason
  }

  session.finish(edit connection)
}

// A connection that's dismissed finishes the command that it has begun, and begins no other.
fn Session.converse(edit self, edit connection: listener.Connection) {
  @send(edit connection, replies.greeting)
  var is_queued = false
  while not @is_over and @dismissal() is none {
    // A client that falls behind skips to the latest map, so it needs no outbox.
    if @watched() is some(date) and date != database.state().season.date() {
      map = @watch() catch reason { @refuse(reason) }
      @send(edit connection, map)
      if @dismissal() is not none { return }
    }

    @set_activity(if is_queued { :answering } else { :waiting })
    line = tasks.cancel_on_wake(@presence.alarms.stop_reading, () => @next_line(edit connection))
      else continue
    if @dismissal() is not none { return }
    if not is_queued { Crowd.hear(@presence.ticket, Clock.monotonic()) }
    if @respond(edit connection, line) is some(reply) {
      @has_had_reply = true
      @send(edit connection, reply)
    }

    // Most of a long backlog is still with the system, and not in the connection's buffer.
    is_queued = connection.buffered().has('\n') or Net.peek(connection.socket) is :has_input
  }
}

fn Session.set_activity(self, activity: crowd.Activity) {
  Crowd.set_activity(@presence.ticket, activity)
}

// Sends the last replies while the connection still counts, since the listener would let a client
// that's slow to read them keep its room.
fn Session.finish(self, edit connection: listener.Connection) {
  dismissal = @dismissal() else return @flush(edit connection)
  @send(edit connection, replies.dismissed(dismissal))
  @flush(edit connection)
  connection.mark_idle()

  // After a normal end, the listener would wait longer for the client.
  fail listener.EndReason.closed
}

fn Session.watched(self) -> Date? { Crowd.watched_date(@presence.ticket) }

fn Session.dismissal(self) -> crowd.Dismissal? { Crowd.dismissal(@presence.ticket) }

// Returns none if a day dawns first, when a watcher is due a map and a player's key may have
// expired.
fn Session.next_line(self, edit connection: listener.Connection) -> List<u8>? {
  role = @role()
  connection.idle_timeout = role.idle_timeout
  connection.evict_when_full = role.evict_when_full
  connection.mark_idle()  // A shutdown doesn't wait for a connection that is between requests.

  if role is :plain_guest { return connection.read_line(max_line_size) }

  date = @watched() else database.state().season.date()
  dawn = database.watch(state => state.season.date() != date) catch e {
    Log.line("can't watch for the next day: {e}")
    fail listener.EndReason.aborted
  }

  connection.read_line_or(max_line_size, dawn.key, () => dawn.is_due())
}

fn Session.role(self) -> Role { Crowd.role(@presence.ticket, database.state().season) }

// Every message ends with an empty line, so that a client can tell where it stops.
fn framed(message: Str) -> Text { "{message}\n\n" }

fn Session.send(self, edit connection: listener.Connection, message: Str) {
  @set_activity(:answering)
  tasks.cancel_on_wake(@presence.alarms.stop_writing, () => connection.send(framed(message)))
}

fn Session.flush(self, edit connection: listener.Connection) {
  tasks.cancel_on_wake(@presence.alarms.stop_writing, () => connection.flush())
}

// Returns none for a blank line, which gets no reply.
fn Session.respond(edit self, edit connection: listener.Connection, line: [u8]) -> Text? {
  @run(edit connection, try protocol.parse(line)) catch e {
    match e {
      Refusal(reason) => @refuse(reason)
      listener.EndReason(reason) => fail reason
      error.Error(failure) => {
        Log.line("can't save a change: {failure}")
        if failure.had_no_effect() { replies.not_saved } else { replies.perhaps_saved }
      }
    }
  }
}

fn Session.refuse(edit self, reason: Refusal) -> Text {
  // People mistype, but a client that doesn't even begin with a command may be speaking some other
  // protocol, and its later lines mustn't run.
  is_stranger = reason is :unknown_command and not @has_had_reply
  @is_over = is_stranger or reason is :wrong_key
  message = reason.message()
  if @is_over { replies.sorry_and_goodbye(message) } else { replies.sorry(message) }
}

fn Session.run(edit self, edit connection: listener.Connection, command: Command) -> Text {
  // This is read before any wait, so a connection that loses its key still finishes the command.
  key = Crowd.key_of(@presence.ticket)
  match command {
    :help => protocol.help
    :join(name) => @join(name)
    :resume(given) => @resume(players.hash_key(given))
    // A single move is a plan of one, and differs from a `do` only in its wording.
    :move(move) => {
      effort = make_plan(key else fail Refusal.not_playing, [move]) catch Refusal(reason) {
        return replies.sorry(reason.message_for_single_move())
      }

      replies.single_move_made(move, effort)
    }
    :do(moves) => replies.plan_made(moves, make_plan(key else fail Refusal.not_playing, moves))
    :undo(spot) => undo_plan(key else fail Refusal.not_playing, spot)
    :forecast(days, moves) => {
      @flush(edit connection)  // so that the replies to earlier lines don't wait for this one
      @look_ahead(key, days, moves)
    }
    :query(query) => reports.answer(database.state().season, query, @style)
    :watch(true) => @watch()
    :watch(false) => {
      Crowd.stop_watching(@presence.ticket)
      replies.not_watching
    }
    :color(is_on) => {
      @style = if is_on { :ansi } else { :plain }
      replies.style_chosen(@style)
    }
    :quit => {
      @is_over = true
      replies.goodbye
    }
  }
}

// Returns today's map, and waits for the next. This runs at each dawn too, since a player who's
// watching becomes a guest when the next season opens.
fn Session.watch(self) -> Text fails Refusal {
  state = database.state()
  if not Crowd.watch(@presence.ticket, state.season) { fail Refusal.no_free_place }
  reports.answer(state.season, :map, @style)
}

// A forecast is long work, so it's done where dawns and other clients needn't wait for it.
fn Session.look_ahead(self, key: KeyHash?, days: Size, moves: [Move]) -> Text {
  // **Trying never changes the game.**
  claim never uses saved_state.Store except [saved_state.Database.state]

  state = database.state()  // The forecasts that are waiting their turn share this snapshot.
  trial = if moves.is_empty() {
    none
  } else {
    player = state.season.player_with(key else fail Refusal.not_playing)
    Trial { player: player else fail Refusal.not_playing, moves }
  }

  // There's no answer only if a shutdown cancels the work.
  style = @style
  cores.compute(() => forecast.report(state.season, days, trial, style))
    else fail listener.EndReason.draining
}

fn Session.join(self, name: Name) -> Text {
  if @role() is :player { fail Refusal.already_playing }
  key = codec.hex(Random.bytes(16))
  hash = players.hash_key(key)
  player = database.change(
    rules.no_caller(),
    (state, _) => state.season.join(name, hash),
  ) catch error.Error(failure) {
    if failure.had_no_effect() { fail failure }

    // The spring may be theirs after all, and without the key nobody could ever tend it.
    Log.line("a join may not have been saved: {failure}")
    return replies.perhaps_joined(key)
  }

  @become_player(hash)
  replies.joined(player, key)
}

fn Session.resume(self, key: KeyHash) -> Text {
  player = database.state().season.player_with(key) else fail Refusal.wrong_key
  @become_player(key)
  replies.welcome(player)
}

fn Session.become_player(self, key: KeyHash) {
  Crowd.give_key(@presence.ticket, key, Clock.monotonic())
}

// The moves are one change, so no rival, dawn or crash can come between them.
fn make_plan(key: KeyHash, moves: [Move]) -> Effort {
  database.change(rules.no_caller(), (state, _) => state.season.make_plan(key, moves))
}

// Finding the plan and refunding it are one change, so no dawn or other undo can come between them.
fn undo_plan(key: KeyHash, spot: Spot) -> Text {
  (undone, effort) =
    database.change(rules.no_caller(), (state, _) => state.season.undo_plan(key, spot))
  replies.plan_undone(undone, effort)
}

// The listener calls this whenever a connection ends, unless handle_connection returned normally.
pub fn send_goodbye(socket: net.Conn, reason: listener.EndReason) {
  dismissal: crowd.Dismissal = match reason {
    :full => :server_full
    :draining => :server_stopping
    :idle => :silent
    :too_long => :line_too_long
    :stopped(_) | :closed | :aborted => return
  }

  _ = Net.write(socket, framed(replies.dismissed(dismissal)))
}
