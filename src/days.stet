// The hillside's clock. It only runs while the server does.
import tasks
import server/rules
import ./state { database }

// Returns when it's canceled.
pub fn keep_passing(day_length: Duration) {
  while tasks.sleep(day_length) is :woke {
    if not database.state().season.has_begun() { continue }

    // A day that fails is left out, so the game waits and players can still look at it.
    tasks.isolated(
      () => database.change(rules.no_caller(), (state, _) => state.season.pass_day())
    ) catch e {
      if not tasks.is_canceled() { Log.line("a day may not have been saved: {e}") }
    }
  }
}
