// Each way that the saved game changes. A change is one step, so no rival, dawn or crash can come
// between its parts, and it returns only once it's on disk.
import server/rules
import ./grid { Spot }
import ./hillside { Move, Work }
import ./players { Effort, KeyHash, Name, Player }
import ./state { database }

pub fn join(name: Name, key: KeyHash) -> Player {
  database.change(rules.no_caller(), (state, _) => state.season.join(name, key))
}

pub fn make_plan(key: KeyHash, moves: [Move]) -> Effort {
  database.change(rules.no_caller(), (state, _) => state.season.make_plan(key, moves))
}

pub fn undo_plan(key: KeyHash, spot: Spot) -> (List<Work>, Effort) {
  database.change(rules.no_caller(), (state, _) => state.season.undo_plan(key, spot))
}

pub fn pass_day() {
  database.change(rules.no_caller(), (state, _) => state.season.pass_day())
}
