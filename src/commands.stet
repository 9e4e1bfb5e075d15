// Carries out one client's commands. A change is confirmed only once it's on disk, and a client
// sees only what's on disk.
import codec
import cores
import error
import server/listener
import server/saved_state
import ./changes
import ./crowd { Crowd, Ticket }
import ./forecast
import ./hillside { Move }
import ./maps
import ./players { KeyHash, Name }
import ./protocol { Command }
import ./refusal { Refusal }
import ./replies
import ./reports
import ./season { Trial }
import ./state { database }

pub type Client {
  ticket: Ticket,
  style: maps.Style = :plain,
  has_had_reply: Bool = false,
  pub readonly is_leaving: Bool = false,  // It has quit, or been refused with a goodbye.
}

pub fn Client.new(ticket: Ticket) -> Client { Client { ticket } }

// Returns none for a blank line, which gets no reply. `flush` sends the replies to earlier lines.
pub fn Client.respond(edit self, line: [u8], flush: fn() fails listener.EndReason) -> Text? {
  reply = @run(try protocol.parse(line), flush) catch e {
    match e {
      Refusal(reason) => @refuse(reason)
      listener.EndReason(reason) => fail reason
      error.Error(failure) => {
        Log.line("can't save a change: {failure}")
        if failure.had_no_effect() { replies.not_saved } else { replies.perhaps_saved }
      }
    }
  }

  @has_had_reply = true
  reply
}

// Returns a watcher's map. A player becomes a guest when the next season opens, and is refused
// instead if there's no place for them.
pub fn Client.news_at_dawn(edit self) -> Text {
  @watch() catch reason { @refuse(reason) }
}

fn Client.refuse(edit self, reason: Refusal) -> Text {
  // People mistype, but a client that doesn't even begin with a command may be speaking some other
  // protocol, and its later lines mustn't run.
  is_stranger = reason is :unknown_command and not @has_had_reply
  @is_leaving = is_stranger or reason is :wrong_key
  message = reason.message()
  if @is_leaving { replies.sorry_and_goodbye(message) } else { replies.sorry(message) }
}

fn Client.run(edit self, command: Command, flush: fn() fails listener.EndReason) -> Text {
  match command {
    :help => protocol.help
    :join(name) => @join(name)
    :resume(key) => @resume(players.hash_key(key))
    :move(move) => make_single_move(@key(), move)
    :do(moves) => replies.plan_made(moves, changes.make_plan(@key(), moves))
    :undo(spot) => {
      (undone, effort) = changes.undo_plan(@key(), spot)
      replies.plan_undone(undone, effort)
    }
    :forecast(days, moves) => {
      // A connection that loses its key during the flush still finishes this command.
      key = Crowd.key_of(@ticket)
      flush()  // so that the replies to earlier lines don't wait for this one
      look_ahead(key, days, moves, @style)
    }
    :query(query) => reports.answer(database.state().season, query, @style)
    :watch(true) => @watch()
    :watch(false) => {
      Crowd.stop_watching(@ticket)
      replies.not_watching
    }
    :color(is_on) => {
      @style = if is_on { :ansi } else { :plain }
      replies.style_chosen(@style)
    }
    :quit => {
      @is_leaving = true
      replies.goodbye
    }
  }
}

// The key may be last season's, which the game then refuses.
fn Client.key(self) -> KeyHash fails Refusal { Crowd.key_of(@ticket) else fail Refusal.not_playing }

fn Client.join(self, name: Name) -> Text {
  if Crowd.role(@ticket) is :player { fail Refusal.already_playing }
  key = codec.hex(Random.bytes(16))
  hash = players.hash_key(key)
  player = changes.join(name, hash) catch error.Error(failure) {
    if failure.had_no_effect() { fail failure }

    // The spring may be theirs after all, and without the key nobody could ever tend it.
    Log.line("a join may not have been saved: {failure}")
    return replies.perhaps_joined(key)
  }

  Crowd.give_key(@ticket, hash, Clock.monotonic())
  replies.joined(player, key)
}

fn Client.resume(self, key: KeyHash) -> Text {
  player = database.state().season.player_with(key) else fail Refusal.wrong_key
  Crowd.give_key(@ticket, key, Clock.monotonic())
  replies.welcome(player)
}

// Returns today's map, and has the next one sent at dawn.
fn Client.watch(self) -> Text fails Refusal {
  state = database.state()
  if not Crowd.watch(@ticket, state.season.date()) { fail Refusal.no_free_place }
  reports.answer(state.season, :map, @style)
}

// A single move is a plan of one, and differs from a `do` only in its wording.
fn make_single_move(key: KeyHash, move: Move) -> Text {
  effort = changes.make_plan(key, [move]) catch Refusal(reason) {
    return replies.sorry(reason.message_for_single_move())
  }

  replies.single_move_made(move, effort)
}

// A forecast is long work, so it's done where dawns and other clients needn't wait for it.
fn look_ahead(key: KeyHash?, days: Size, moves: [Move], style: maps.Style) -> Text {
  // **Trying never changes the game.**
  claim never uses saved_state.Store except [saved_state.Database.state]

  state = database.state()  // The forecasts that are waiting their turn share this snapshot.
  trial = if moves.is_empty() {
    none
  } else {
    player = state.season.player_with(key else fail Refusal.not_playing)
    Trial { player: player else fail Refusal.not_playing, moves }
  }

  // There's no answer only if a shutdown cancels the work.
  cores.compute(() => forecast.report(state.season, days, trial, style))
    else fail listener.EndReason.draining
}
