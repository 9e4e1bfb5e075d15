// Words the answers to queries.
import ./maps
import ./players { max_name_size }
import ./protocol { Query }
import ./season { Season, Standing }
import ./survey
import ./water { Water }

pub fn answer(game: Season, query: Query, style: maps.Style) -> Text {
  match query {
    :map => [heading(game), maps.draw(game.hillside, style), maps.legend].join("\n")
    :look(spot) => survey.look(game.hillside, spot)
    :core(spot) => survey.core_sample(game.hillside.cores[spot], spot, color => game.name_of(color))
    :score => score(game)
    :water => water_account(game.hillside.water)
  }
}

fn heading(game: Season) -> Text {
  if not game.has_begun() { return "Season {game.number} begins when somebody joins." }
  if not game.is_over() {
    return "Season {game.number}, day {game.day} of {season.last_day}."
  }

  wait = game.days_until_next().with_noun("day", "days")
  "Season {game.number} is over. {verdict(game.standings())} The next opens in {wait}."
}

// Players who tie for the most territory share the win.
fn verdict(standings: [Standing]) -> Text {
  most = standings.map(standing => standing.territory).max() else panic("somebody played")
  winners = standings.filter(standing => standing.territory == most).map(winner => winner.name)
  title = if winners.size == 1 { "The winner is" } else { "The winners are" }
  "{title} {winners.join(" and ")}, with {most.with_noun("spot", "spots")}."
}

fn score(game: Season) -> Text {
  var lines: List<Text> = [heading(game)]
  for standing in game.standings() {
    lines.push("{standing_line(standing).pad_end(36)} {standing.effort} effort")
  }

  if game.has_begun() and game.next_effort_day() < season.last_day {
    lines.push("More effort comes on day {game.next_effort_day()}.")
  }

  if not game.previous_result.is_empty() {
    lines.push("Last season: {verdict(game.previous_result)}")
    lines += game.previous_result.map(standing_line)
  }

  lines.join("\n")
}

fn standing_line(standing: Standing) -> Text {
  color = standing.color
  spots = standing.territory.with_noun("spot", "spots")
  "  {color.letter} {color.name} {standing.name.pad_end(max_name_size)} {spots}"
}

fn water_account(water: Water) -> Text {
  """
    The springs have given {water.supplied.with_commas()} litres.
      stored        {water.stored().with_commas().pad_start(7)}
      evaporated    {water.evaporated.with_commas().pad_start(7)}
      drained away  {water.drained.with_commas().pad_start(7)}
    """
}
