// Making moves, with `twig`, `chip` and `do`.
import tasks
import server/scenarios { set_disk_fault, wait, write_bytes }
import ../main { with_server }
import ./helpers {
  bad_spot, effort_of, join, moves_due, no_spring, other_words, send, twigs, wait_for_day,
  with_ann_and_bo,
}

with scenarios

test "moves cost effort, happen at dawn and are refused for nothing" {
  with_server(() => {
    expect send("guest", "twig k4").starts_with("Sorry, you have no spring.")
    _ = join("ann")
    expect send("ann", "twig k4") == "At dawn you'll lay a twig at K4. You have 3 effort left."
    expect send("ann", "chip k4") == "Sorry, someone is already working there today."
    expect send("ann", "chip k21").starts_with("Sorry, a spot is a column and a row")
    expect send("ann", "chip a1") == "At dawn you'll chip a notch at A1. You have 2 effort left."
    expect send("ann", "map").contains(" 1 . c. ")
    for spot in ["a2", "a3"] { expect send("ann", "twig {spot}").starts_with("At dawn") }
    expect send("ann", "twig a4").starts_with("Sorry, you have no effort left.")
    expect send("ann", "score").ends_with("0 effort\nMore effort comes on day 6.")

    wait(6m)
    expect send("ann", "map").contains(" 2 . #. ")
    expect send("ann", "twig a4").ends_with("You have 0 effort left.")
  })
}

test "each player's twig is laid in their own name" {
  with_server(() => {
    names = ["ann", "bo", "cy", "di", "ed", "flo"]
    for name in names { _ = join(name) }
    for seat, name in reverse names { _ = send(name, "twig a{seat + 1}") }
    wait(1m)
    for seat, name in names {
      expect send("guest", "core a{seat + 1}").lines()[1] == "   20 mm  twig from {name}, day 1"
    }
  })
}

test "a plan's moves are confirmed in order, and made at one dawn" {
  with_ann_and_bo(() => {
    expect send("Bo", "DO Chip m5 twig K4") == """
      At dawn you'll chip a notch at M5.
      At dawn you'll lay a twig at K4.
      You have 2 effort left.
      """
    expect moves_due() == "t K4, c M5" and effort_of("Ann") == 4

    wait(48m)
    expect send("Bo", "core K4").contains("twig from Bo, day 1")
    expect send("Bo", "do {twigs(10)}").ends_with("a twig at A10.\nYou have 0 effort left.")
  })
}

test "a plan gets the first refusal that applies, and then none of it is made or paid for" {
  with_ann_and_bo(() => {
    for words in ["", "twig", "dig K4", "twig Z9 chip", "twig Z9 dig K4", twigs(11)] {
      expect send("guest", "do {words}") == other_words
    }

    expect send("guest", "do twig K4 chip Z9") == bad_spot
    expect send("guest", "do twig K4") == no_spring

    _ = send("Bo", "twig O5")
    busy = "Sorry, someone is already working at O5 today."
    twice = "Sorry, K4 is in your plan twice."
    expect send("Ann", "do twig K4 chip Z9") == bad_spot
    expect send("Ann", "do {twigs(6)}") == "Sorry, that takes 6 effort, and you have 4."
    expect send("Ann", "do twig O5 {twigs(4)}") == "Sorry, that takes 5 effort, and you have 4."
    expect send("Ann", "do twig K4 twig O5") == busy
    expect send("Ann", "do twig K4 twig O5 chip K4 chip O5") == busy
    expect send("Ann", "do twig K4 chip k4") == twice
    expect send("Ann", "do twig K4 twig K4 twig O5") == twice
    expect effort_of("Ann") == 4 and moves_due() == "t O5"
  })
}

// ## A single move and a `do` of one are worded differently

test "only a `do` names a busy spot, and puts the effort on a line of its own" {
  with_server(() => {
    _ = join("Ann")
    _ = send("Ann", "twig K4")
    expect send("Ann", "chip K4") == "Sorry, someone is already working there today."
    expect send("Ann", "do chip K4") == "Sorry, someone is already working at K4 today."
    expect send("Ann", "do twig A1") == "At dawn you'll lay a twig at A1.\nYou have 2 effort left."
  })
}

test "only a `do` is told its cost, and having no effort is refused before a busy spot" {
  with_server(() => {
    _ = join("Ann")
    for line in ["twig K4", "do twig A1", "do twig A2 twig A3"] { _ = send("Ann", line) }
    expect send("Ann", "twig K4") == "Sorry, you have no effort left. `score` says when more comes."
    expect send("Ann", "do twig K4") == "Sorry, that takes 1 effort, and you have 0."
    expect send("Ann", "undo A1") == "You won't lay a twig at A1. You have 1 effort left."
  })
}

test "only a `do` or a `try` names a spot that's too low to chip" {
  with_server(() => {
    _ = join("Ann")
    for day in [0, 1, 2, 3, 6] {
      wait_for_day(day)
      expect send("Ann", "chip A19").starts_with("At dawn")
    }

    wait_for_day(12)
    expect send("Ann", "look A19").starts_with("A19 is bare rock, 8 mm above the river.")
    expect send("Ann", "chip A19") == "Sorry, a notch there would reach the level of the river."
    for line in ["do chip A19", "try 1 chip A19"] {
      expect send("Ann", line) == "Sorry, a notch at A19 would reach the level of the river."
    }

    expect effort_of("Ann") == 1
  })
}

// ## Races and failures

test "a player on four connections at once can't spend more effort than they have" {
  with_server(() => {
    key = join("ann")
    _ = join("bo")
    _ = send("ann", "twig a5")
    for i in 0..4 { _ = send("ann-{i}", "resume {key}") }
    replies = simulate(only: [], () => tasks.map_index(4, i => send("ann-{i}", "twig a{i + 1}")))
    expect replies.count(reply => reply.starts_with("At dawn")) == 3
    expect send("bo", "twig b1").ends_with("You have 3 effort left.")
  })
}

test "when two players work one spot at once, only one does and only one pays" {
  with_server(() => {
    names = ["ann", "bo"]
    for name in names { _ = join(name) }
    replies = simulate(only: [], () => tasks.map(names, name => send(name, "chip k4")))
    expect replies.count(reply => reply.starts_with("At dawn")) == 1
    score = send("ann", "score")
    expect score.count("3 effort") == 1 and score.count("4 effort") == 1
  })
}

test "when two plans want one spot at once, one is made whole and the other not at all" {
  with_ann_and_bo(() => {
    plans = [("Ann", "do twig K4 chip M5"), ("Bo", "do chip O5 twig M5")]
    replies = simulate(only: [], () => tasks.map(plans, ((name, plan)) => send(name, plan)))
    winner = if replies[0].starts_with("At dawn") { 0 } else { 1 }
    expect replies[winner].ends_with("\nYou have 2 effort left.")
    expect replies[1 - winner] == "Sorry, someone is already working at M5 today."
    expect effort_of(plans[winner].0) == 2 and effort_of(plans[1 - winner].0) == 4
    expect moves_due() == ["t K4, c M5", "t M5, c O5"][winner]
  })
}

test "a plan that meets a dawn is all made at one dawn" {
  with_server(() => {
    _ = join("Ann")

    // The plan is still being saved when dawn comes, or the dawn is when the plan comes.
    (delay, day) = each((59s, 1), (61s, 2))
    set_disk_fault(:slow(2s))
    wait(delay)
    reply = write_bytes("Ann", "do {twigs(3)}\n", 30s)
    expect reply.bytes().ends_with("You have 1 effort left.\n\n")
    wait(2m)
    for row in 1..=3 {
      expect send("Ann", "core A{row}").contains("twig from Ann, day {day}\n")
    }
  })
}

// This runs many times, each with a different crash, power loss or disk fault.
test "whatever fails, a move is planned exactly if it's paid for, and a confirmed one is kept" {
  with_server(day: 24h, () => {
    _ = join("ann")
    reply = simulate(() => send("ann", "twig a1"))

    is_planned = send("guest", "map").contains(" 1 . t. ")
    expect send("guest", "score").contains(if is_planned { "3 effort" } else { "4 effort" })
    expect is_planned or not reply.starts_with("At dawn")
  })
}

test "whatever fails, a plan is made and paid for whole or not at all" {
  with_server(day: 24h, () => {
    _ = join("Ann")
    reply = simulate(() => send("Ann", "do twig A1 chip K4 twig Y20"))

    outcome = (moves_due(), effort_of("Ann"))
    expect outcome == ("t A1, c K4, t Y20", 1)
      or (outcome == ("", 4) and not reply.starts_with("At dawn"))
  })
}
