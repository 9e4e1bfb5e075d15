// The hillside's clock. It only runs while the server does.
import tasks
import ./changes
import ./state { database }

// Returns when it's canceled.
pub fn keep_passing(day_length: Duration) {
  loop {
    wait_for_first_join()
    if tasks.sleep(day_length) is not :woke { return }

    // A day that fails is left out, so the game waits and players can still look at it.
    tasks.isolated(() => changes.pass_day()) catch e {
      if not tasks.is_canceled() { Log.line("a day may not have been saved: {e}") }
    }
  }
}

// Whoever opens a season gets a whole day 0, so the clock doesn't start before they join.
fn wait_for_first_join() {
  while not database.state().season.has_begun() and not tasks.is_canceled() {
    join = database.watch(state => state.season.has_begun()) catch e {
      Log.line("can't watch for the first join: {e}")
      _ = tasks.sleep(1s)
      continue
    }

    _ = join.key.wait_until(() => join.is_due())
  }
}
