// Looking ahead with `try`.
import tasks
import server/scenarios { start, wait }
import ../main { with_server }
import ./helpers {
  bad_spot, drawing_in, effort_of, ending_of, join, key_in, listen, moves_due, no_spring,
  other_words, score_of, season_over, send, twigs, wait_for_day, with_ann_and_bo,
}

with scenarios

test "a guest's forecast comes true, in their own style" {
  with_ann_and_bo(() => {
    _ = send("guest", each("color off", "color on"))
    forecast = send("guest", "try 30")
    expect forecast.starts_with("Forecast for day 30 of 360, if nothing else is done.\n")
    expect ending_of(forecast) == "  R rust Ann: 0 now, 33 then\n  J jade Bo: 0 now, 27 then"

    wait(30m - 10s)  // Any longer, and the guest would be sent away.
    _ = send("guest", "help")
    wait(10s)
    expect send("guest", "map") == "Season 1, day 30 of 360.\n{drawing_in(forecast)}"
  })
}

const bad_days = "Sorry, a forecast is for 1 to 60 days."

test "a forecast gets the first refusal that applies" {
  with_server(() => {
    expect send("Ann", "try 5") == "Sorry, nothing flows until somebody joins."
    expect send("Ann", "try 0") == bad_days
    expect send("Ann", "try 5 twig Z9") == bad_spot
    for line in ["try 5 twig K4", "do twig K4"] { expect send("Ann", line) == no_spring }

    _ = join("Ann")
    for line in ["try", "do", "try 5 twig", "try twig K4", "try 0 dig K4", "try 5 {twigs(11)}"] {
      expect send("Ann", line) == other_words
    }

    for days in ["0", "61", "-1", "+1", "1.0", "1_0", "soon", "99999999999999999999", "0 twig Z9"] {
      expect send("Ann", "try {days}") == bad_days
    }

    expect send("Ann", "try 5 twig K4 chip k4") == "Sorry, K4 is in your plan twice."
    expect effort_of("Ann") == 4
    expect send("Ann", "try 1").starts_with("Forecast for day 1 of")
    expect send("Ann", "try {"0".repeat(30)}60").starts_with("Forecast for day 60 of")
  })
}

test "a forecast stops at the last day, and after that there's nothing to try or do" {
  with_ann_and_bo(day: 1s, () => {
    wait(345s)
    wait_for_day(350, poll: 100ms)
    forecast = send("Ann", "try 60")
    expect forecast.starts_with("Forecast for day 360 of 360, if nothing else is done.\n")
    expect ending_of(forecast) == "  R rust Ann: 243 now, 248 then\n  J jade Bo: 232 now, 228 then"

    wait(11s)
    expect drawing_in(send("Ann", "map")) == drawing_in(forecast)
    for line in ["try 1", "try 1 twig K4 twig K4", "do twig K4"] {
      expect send("Ann", line) == season_over
    }

    for line in ["try 1 twig K4", "do twig K4"] { expect send("guest", line) == no_spring }

    // Ann is a guest once the next season opens.
    wait(15s)
    for line in ["try 1 twig K4", "do twig K4"] { expect send("Ann", line) == no_spring }
    _ = join("Bo")
    expect send("Ann", "try 1").ends_with("  R rust Bo: 0 now, 0 then")
  })
}

test "a tried move shows what it would gain and lose, and changes nothing" {
  with_ann_and_bo(() => {
    queries = ["map", "score", "water"]
    before = queries.map(query => send("Ann", query))
    expect ending_of(send("Ann", "try 20 twig K3")) == """
        R rust Ann: 0 now, 24 then, 19 without these moves
        J jade Bo: 0 now, 20 then, 18 without these moves
      You gain: J2 L2 J3 J4 J5 L5 J6 L6 J7 L7
      You lose: K3 K4 K5 K6 K7
      """
    expect queries.map(query => send("Ann", query)) == before and effort_of("Ann") == 4
  })
}

test "a plan that's tried and then done comes true, even after a crash" {
  with_ann_and_bo(() => {
    forecast = send("Ann", "TRY 20 twig k4 Twig o5")
    expect ending_of(forecast) == """
        R rust Ann: 0 now, 13 then, 19 without these moves
        J jade Bo: 0 now, 7 then, 18 without these moves
      You gain: L4 L5 L6 L7
      You lose: K3 K4 K5 K6 K7 I12 J12 K14 K15 E20
      """
    expect send("Ann", "do twig K4 twig O5") == """
      At dawn you'll lay a twig at K4.
      At dawn you'll lay a twig at O5.
      You have 2 effort left.
      """

    wait(each(0m, 10m))
    scenarios.kill()
    start([])
    wait_for_day(20)
    expect drawing_in(send("guest", "map")) == drawing_in(forecast)
    expect score_of("Ann").0 == 13 and score_of("Bo").0 == 7
  })
}

test "a rival's move that's due counts in a forecast, and its spot can't be tried" {
  with_ann_and_bo(() => {
    _ = send("Bo", "twig O5")
    for line in ["do twig K4 twig O5", "try 20 twig K4 twig O5"] {
      expect send("Ann", line) == "Sorry, someone is already working at O5 today."
    }

    expect effort_of("Ann") == 4 and moves_due() == "t O5"
    expect ending_of(send("Ann", "try 20 twig K5")) == """
        R rust Ann: 0 now, 15 then, 15 without these moves
        J jade Bo: 0 now, 9 then, 9 without these moves
      You gain: J4 J5 J6 J7
      You lose: K4 K5 K6 K7
      """
  })
}

test "a player may try more than they can afford, and is told how much more" {
  with_ann_and_bo(() => {
    expect ending_of(send("Ann", "try 1 {twigs(6)}")) == """
        R rust Ann: 0 now, 0 then, 0 without these moves
        J jade Bo: 0 now, 0 then, 0 without these moves
      You gain: nothing
      You lose: nothing
      You need 2 more effort.
      """
    expect send("Ann", "try 1 {twigs(4)}").ends_with("\nYou lose: nothing")
    expect send("Ann", "try 1 {twigs(10)}").ends_with("\nYou need 6 more effort.")
  })
}

// Returns all that anybody is told over some days, apart from the replies to a line that Ann
// repeats.
fn told_despite(line: Str) -> List<Text> {
  var told = List<Text>()
  with_ann_and_bo(() => {
    told.push(send("watcher", "watch on"))
    for day in 1..=3 {
      _ = send("Ann", line)
      told.push(send("Bo", "twig B{day}"))
      welcome = send("newcomer-{day}", "join p{day}")
      told.push(welcome.trim_suffix(key_in(welcome)))  // Keys are random in every run.
      for query in ["map", "score", "water", "look K4", "core K4"] { told.push(send("Ann", query)) }
      wait(1m)
      for client in ["Ann", "Bo", "watcher"] { told.push(listen(client)) }
    }
  })

  told
}

test "nothing that anybody is told depends on what was tried" {
  line = each("try 60", "try 60 twig K4 chip B3", "try 5 {twigs(10)}", "try 5 twig K4 chip K4")
  expect told_despite(line) == told_despite("help")
}

test "a forecast that meets a rival's plan counts all of it or none" {
  with_ann_and_bo(() => {
    before = send("Ann", "try 20 twig K3")
    lines = [("Ann", "try 20 twig K3"), ("Bo", "do twig K4 twig O5")]
    replies = simulate(only: [], () => tasks.map(lines, ((name, line)) => send(name, line)))
    after = send("Ann", "try 20 twig K3")
    expect before != after and (replies[0] == before or replies[0] == after)
  })
}
