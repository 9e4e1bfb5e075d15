// Words what the hillside will be like some days from now.
import ./maps
import ./refusal { Refusal }
import ./season { Season, Standing }

pub fn report(game: Season, days: Size, style: maps.Style) -> Text fails Refusal {
  outlook = game.outlook(days)
  var lines: List<Text> = [
    "Forecast for day {outlook.day} of {season.last_day}, if nothing else is done.",
    maps.draw(outlook.hillside, style),
    maps.legend,
  ]
  lines += outlook.standings.map(standing => spots_line(game, standing))
  lines.join("\n")
}

fn spots_line(game: Season, standing: Standing) -> Text {
  color = standing.color
  now = game.hillside.territory(color)
  "  {color.letter} {color.name} {standing.name}: {now} now, {standing.territory} then"
}
