// Words what a client is told, apart from help, reports, forecasts and the reasons for refusals.
import ./crowd { Dismissal }
import ./grid { Spot }
import ./hillside { Move, Tool, Work }
import ./maps
import ./players { Effort, Player }

pub const greeting = "The Overflowing Terraces. Type `help`, or `join NAME` to tend a spring."

// ## Springs

pub fn welcome(player: Player) -> Text {
  "Welcome, {player.name}. You tend the {player.color.name} spring ({player.color.letter})."
}

pub fn joined(player: Player, key: Str) -> Text {
  "{welcome(player)}\nKeep this line, which is the only way back to it: resume {key}"
}

// ## Moves

pub fn single_move_made(move: Move, effort: Effort) -> Text {
  "{promise(move)} {effort_left(effort)}"
}

pub fn plan_made(moves: [Move], effort: Effort) -> Text {
  "{moves.map(promise).join("\n")}\n{effort_left(effort)}"
}

pub fn plan_undone(undone: [Work], effort: Effort) -> Text {
  lines = undone.map(work => "You won't {describe_move(work.tool, work.spot)}.").join("\n")
  separator = if undone.size == 1 { " " } else { "\n" }
  "{lines}{separator}{effort_left(effort)}"
}

fn promise(move: Move) -> Text { "At dawn you'll {describe_move(move.tool, move.spot)}." }

fn describe_move(tool: Tool, spot: Spot) -> Text {
  action = match tool {
    :twig => "lay a twig"
    :chip => "chip a notch"
  }

  "{action} at {grid.name(spot)}"
}

fn effort_left(effort: Effort) -> Text { "You have {effort} effort left." }

// ## Settings

pub const not_watching = "You aren't watching."

pub table style_chosen(style: maps.Style) -> Str {
  :ansi  => "Maps will be in color."
  :plain => "Maps will be plain."
}

// ## Refusals and goodbyes

pub fn sorry(message: Str) -> Text { "Sorry, {message}" }

pub const not_saved = sorry("the server can't save that now. Try again later.")

pub const perhaps_saved = in_doubt("Check before you repeat it.")

pub fn perhaps_joined(key: Str) -> Text { in_doubt("To find out, try: resume {key}") }

fn in_doubt(advice: Str) -> Text {
  sorry("the server can't tell whether that was saved. {advice}")
}

pub const goodbye = "Goodbye."

pub fn sorry_and_goodbye(message: Str) -> Text { "{sorry(message)} {goodbye}" }

pub fn dismissed(reason: Dismissal) -> Text {
  sorry_and_goodbye(match reason {
    :server_full => "the server is full."
    :server_stopping => "the server is stopping."
    :silent => "you've been silent too long."
    :line_too_long => "that line is too long."
    :key_overused => "your key is in use on too many connections."
  })
}
