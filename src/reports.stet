// Words the answers to queries.
import ./maps
import ./protocol { Query }
import ./season { Season, Standing }
import ./survey
import ./water { Water }

pub fn answer(game: Season, query: Query) -> Text {
  match query {
    :map => [heading(game), maps.draw(game.hillside), maps.legend].join("\n")
    :look(spot) => survey.look(game.hillside, spot)
    :core(spot) => survey.core_sample(game.hillside.cores[spot], spot, color => game.name_of(color))
    :score => score(game)
    :water => water_account(game.hillside.water)
  }
}

fn heading(game: Season) -> Text {
  if not game.has_begun() { return "Season {game.number} begins when somebody joins." }
  "Season {game.number}, day {game.day}."
}

fn score(game: Season) -> Text {
  var lines: List<Text> = [heading(game)]
  for standing in game.standings() {
    lines.push("{standing_line(standing).pad_end(36)} {standing.effort} effort")
  }

  if game.has_begun() {
    lines.push("More effort comes on day {game.next_effort_day()}.")
  }

  lines.join("\n")
}

fn standing_line(standing: Standing) -> Text {
  color = standing.color
  spots = standing.territory.with_noun("spot", "spots")
  "  {color.letter} {color.name} {standing.name.pad_end(16)} {spots}"
}

fn water_account(water: Water) -> Text {
  """
    The springs have given {water.supplied.with_commas()} litres.
      stored        {water.stored().with_commas().pad_start(7)}
      evaporated    {water.evaporated.with_commas().pad_start(7)}
      drained away  {water.drained.with_commas().pad_start(7)}
    """
}
