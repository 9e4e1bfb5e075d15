// Words what the hillside will be like some days from now.
import ./colors { Color }
import ./grid { spot_count }
import ./hillside { Hillside }
import ./maps
import ./refusal { Refusal }
import ./season { Outlook, Season, Standing, Trial }

pub fn report(game: Season, days: Size, trial: Trial?, style: maps.Style) -> Text fails Refusal {
  outlook = game.outlook(days, trial)
  picture: List<Text> = [
    "Forecast for day {outlook.day} of {season.last_day}, if nothing else is done.",
    maps.draw(outlook.hillside, style),
    maps.legend,
  ]
  ending = match trial {
    some(tried) => comparison(game, tried, outlook, game.outlook(days, none).hillside)
    none => outlook.standings.map(standing => spots_line(game, standing))
  }

  (picture + ending).join("\n")
}

fn spots_line(game: Season, standing: Standing) -> Text {
  color = standing.color
  now = game.hillside.territory(color)
  "  {color.letter} {color.name} {standing.name}: {now} now, {standing.territory} then"
}

fn comparison(game: Season, trial: Trial, outlook: Outlook, without: Hillside) -> List<Text> {
  var lines = List<Text>()
  for standing in outlook.standings {
    otherwise = without.territory(standing.color)
    lines.push("{spots_line(game, standing)}, {otherwise} without these moves")
  }

  lines.push("You gain: {spots_only_in(outlook.hillside, without, trial.player.color)}")
  lines.push("You lose: {spots_only_in(without, outlook.hillside, trial.player.color)}")
  shortfall = trial.moves.size - trial.player.effort
  if shortfall > 0 { lines.push("You need {shortfall} more effort.") }
  lines
}

// Lists the spots that a color owns on one hillside and not on the other, by row and then column.
fn spots_only_in(hill: Hillside, other: Hillside, color: Color) -> Text {
  var names = List<Text>()
  for spot in 0..spot_count {
    if hill.owner(spot) == color and other.owner(spot) != color { names.push(grid.name(spot)) }
  }

  if names.is_empty() { "nothing" } else { names.join(" ") }
}
