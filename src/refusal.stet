// Why a command was refused, and what the player is told.
import ./grid { Spot, spot_count }
import ./players { Effort, max_name_size }

pub type Refusal =
  | unknown_command
  | wrong_arguments
  | bad_name
  | name_taken
  | no_free_spring
  | already_playing
  | wrong_key
  | bad_spot
  | not_playing
  | season_over
  | no_free_place
  | bad_days(max_days: Size)
  | not_begun
  | nothing_due(Spot)
  | too_little_effort(cost: Size, effort: Effort)
  | twice_at(Spot)
  | busy_at(Spot)
  | too_low_at(Spot)

pub fn Refusal.message(self) -> Text {
  match self {
    :unknown_command => "that isn't a command. Try `help`."
    :wrong_arguments => "that command takes other words. Try `help`."
    :bad_name => "a name is 1 to {max_name_size} letters or digits."
    :name_taken => "someone already has that name. If it's you, use `resume KEY`."
    :no_free_spring => "every spring is taken until next season. You can still watch."
    :already_playing => "you already tend a spring."
    :wrong_key => "that key doesn't open a spring this season."
    :bad_spot => "a spot is a column and a row, from {grid.name(0)} to {grid.name(spot_count - 1)}."
    :not_playing => "you have no spring. Use `join NAME` or `resume KEY`."
    :season_over => "this season is over. `score` says when the next one opens."
    :no_free_place => "too many people are watching. You can still use `map`."
    :bad_days(max_days) => "a forecast is for 1 to {max_days} days."
    :not_begun => "nothing flows until somebody joins."
    :nothing_due(spot) => "you have no move due at {grid.name(spot)}."
    :too_little_effort(cost, effort) => "that takes {cost} effort, and you have {effort}."
    :twice_at(spot) => "{grid.name(spot)} is in your plan twice."
    :busy_at(spot) => "someone is already working at {grid.name(spot)} today."
    :too_low_at(spot) => "a notch at {grid.name(spot)} would reach the level of the river."
  }
}

// `twig` and `chip` have one spot and always cost the same, so their refusals give neither.
pub fn Refusal.message_for_single_move(self) -> Text {
  match self {
    :too_little_effort(_, _) => "you have no effort left. `score` says when more comes."
    :busy_at(_) => "someone is already working there today."
    :too_low_at(_) => "a notch there would reach the level of the river."
    else => @message()
  }
}
