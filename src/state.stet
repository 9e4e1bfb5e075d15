// What the server saves.
import server/saved_state
import server/store
import ./season { Season }

pub type State { pub season: Season = Season(1) }

pub State is store.Tables

pub State is saved_state.Stored {
  // The game's rules are claims on Season and the types inside it.
  fn rules(_before: State, _after: State, edit _tx: saved_state.Tx) {}
}

pub const database = saved_state.Database<State>.new()
