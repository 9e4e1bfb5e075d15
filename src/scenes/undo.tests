// Taking moves and plans back.
import tasks
import server/scenarios { power_loss, set_disk_fault, start, wait, write_bytes }
import ../main { with_server }
import ../maps
import ./helpers {
  bad_spot, drawing_in, effort_of, ending_of, join, moves_due, no_spring, nothing_due, other_words,
  score_of, season_over, send, twigs, wait_for_day, with_ann_and_bo,
}

with scenarios

test "a mistyped move is taken back once, and never made" {
  with_ann_and_bo(() => {
    expect send("Ann", "help").contains("\n  undo SPOT ")
    _ = send("Ann", "twig K4")
    expect send("Ann", "undo K4") == "You won't lay a twig at K4. You have 4 effort left."
    expect send("Ann", "undo K4") == "Sorry, you have no move due at K4."
    expect send("Ann", "twig K3").ends_with("You have 3 effort left.")

    wait_for_day(20)
    expect score_of("Ann").0 == 24 and score_of("Bo").0 == 20
    core = send("Ann", "core K4")
    expect core.starts_with("Core sample at K4") and not core.contains("twig")
  })
}

test "an undo takes back the whole of a plan" {
  with_ann_and_bo(() => {
    _ = send("Ann", "do twig K3 twig O5")
    expect send("Ann", "undo K3") == """
      You won't lay a twig at K3.
      You won't lay a twig at O5.
      You have 4 effort left.
      """
    expect send("Ann", "undo O5") == nothing_due("O5")
    expect moves_due() == ""

    wait_for_day(20)
    expect score_of("Ann").0 == 19 and score_of("Bo").0 == 18
  })
}

test "an undo leaves the map, the score and the water as they were before the move" {
  with_ann_and_bo(() => {
    queries = ["map", "score", "water"]
    before = queries.map(query => send("Ann", query))
    _ = send("Ann", "chip K1")
    expect moves_due() == "c K1"
    expect send("Ann", "UNDO k1") == "You won't chip a notch at K1. You have 4 effort left."
    expect send("Ann", "map").lines()[2][5 + 3 * 10] == '*'
    expect queries.map(query => send("Ann", query)) == before
  })
}

test "only its maker can take a move back, and then forecasts leave it out and its spot is free" {
  with_ann_and_bo(() => {
    _ = send("Bo", "twig O5")
    expect send("Ann", "undo O5") == nothing_due("O5")
    expect effort_of("Ann") == 4 and effort_of("Bo") == 3
    expect ending_of(send("guest", "try 20"))
      == "  R rust Ann: 0 now, 15 then\n  J jade Bo: 0 now, 9 then"

    expect send("Bo", "undo O5") == "You won't lay a twig at O5. You have 4 effort left."
    expect ending_of(send("guest", "try 20"))
      == "  R rust Ann: 0 now, 19 then\n  J jade Bo: 0 now, 18 then"
    expect send("Ann", "chip O5") == "At dawn you'll chip a notch at O5. You have 3 effort left."
    expect send("Bo", "undo O5") == nothing_due("O5")
  })
}

test "a move that's been made can't be taken back" {
  with_ann_and_bo(() => {
    _ = send("Ann", "twig K3")
    wait_for_day(1)
    expect send("Ann", "undo K3") == nothing_due("K3")
    expect effort_of("Ann") == 3 and send("Ann", "core K3").contains("twig from Ann, day 1")
  })
}

test "single moves are taken back one at a time, even to a full ten effort" {
  with_ann_and_bo(() => {
    wait(48m)
    for row in 1..=10 { _ = send("Ann", "twig A{row}") }
    expect effort_of("Ann") == 0
    for row in 1..=10 {
      expect send("Ann", "undo A{row}")
        == "You won't lay a twig at A{row}. You have {row} effort left."
      expect moves_due().count("t A") == 10 - row
    }
  })
}

test "a plan of ten is taken back in its own order, to a full ten effort" {
  with_ann_and_bo(() => {
    wait(48m)
    rows = [3, 9, 1, 10, 5, 2, 8, 4, 7, 6]
    _ = send("Ann", "do {rows.map(row => "twig A{row}").join(" ")}")
    lines = rows.map(row => "You won't lay a twig at A{row}.\n").join("")
    expect send("Ann", "undo A{each(3, 5, 6)}") == "{lines}You have 10 effort left."
  })
}

test "an undo gets the first refusal that applies" {
  with_ann_and_bo(day: 1s, () => {
    for line in ["undo", "undo K4 K5", "undo Z9 K4"] { expect send("Ann", line) == other_words }
    expect send("guest", "undo Z9") == bad_spot
    expect send("guest", "undo K4") == no_spring

    wait(362s)
    expect send("Ann", "undo K4") == season_over
    expect send("Ann", "undo Z9") == bad_spot
    expect send("guest", "undo K4") == no_spring

    // Ann is a guest once the next season opens, and her color is somebody else's.
    wait(20s)
    _ = join("Cy")
    expect send("Cy", "twig K4").starts_with("At dawn")
    expect send("Ann", "undo K4") == no_spring
  })
}

// ## Races

test "when two connections take one move back at once, it's refunded once" {
  with_server(() => {
    key = join("Ann")
    _ = join("Bo")
    _ = send("again", "resume {key}")
    for row in 1..=4 { _ = send("Ann", "twig A{row}") }
    replies = simulate(only: [], () => tasks.map(["Ann", "again"], name => send(name, "undo A2")))
    expect replies.sorted()
      == [nothing_due("A2"), "You won't lay a twig at A2. You have 1 effort left."]

    wait_for_day(1)
    map = send("guest", "map")
    expect effort_of("Ann") == 1 and drawing_in(map).trim_suffix(maps.legend).count("#") == 3
    for row in 1..=4 {
      expect send("guest", "core A{row}").contains("twig") == (row != 2)
    }
  })
}

test "when two connections take back different moves of one plan at once, it's refunded once" {
  with_server(() => {
    _ = send("again", "resume {join("Ann")}")
    _ = send("Ann", "do twig A1 chip A2\ntwig A3")
    lines = [("Ann", "undo A1"), ("again", "undo A2")]
    replies = simulate(only: [], () => tasks.map(lines, ((name, line)) => send(name, line)))
    undone = "You won't lay a twig at A1.\nYou won't chip a notch at A2.\nYou have 3 effort left."
    expect replies == [undone, nothing_due("A2")] or replies == [nothing_due("A1"), undone]
    expect effort_of("Ann") == 3 and moves_due() == "t A3"
  })
}

test "a rival who meets an undo gets the spot and pays for it, or is refused for nothing" {
  with_ann_and_bo(() => {
    _ = send("Ann", "twig K4")
    lines = [("Ann", "undo K4"), ("Bo", "chip K4")]
    replies = simulate(only: [], () => tasks.map(lines, ((name, line)) => send(name, line)))
    expect replies[0] == "You won't lay a twig at K4. You have 4 effort left."
    expect effort_of("Ann") == 4
    expect (moves_due(), effort_of("Bo"))
      == if replies[1].starts_with("At dawn") { ("c K4", 3) } else { ("", 4) }
  })
}

// Returns how many of the first three spots from A1 down have a twig, once day 0 is over.
fn twigs_laid() -> Size {
  while send("guest", "score").starts_with("Season 1, day 0 of") { wait(30s) }
  [1, 2, 3].count(row => send("guest", "core A{row}").contains("twig"))
}

test "an undo that meets a dawn is refunded just if its move isn't made" {
  with_server(() => {
    _ = join("Ann")
    _ = send("Ann", "twig A1")

    // The undo is still being saved when dawn comes, or the dawn is when the undo comes.
    (delay, is_in_time) = each((59s, true), (61s, false))
    set_disk_fault(:slow(2s))
    wait(delay)
    reply = write_bytes("Ann", "undo A1\n", 30s).bytes().utf8_lossy().trim_end()
    expect reply
      == if is_in_time {
        "You won't lay a twig at A1. You have 4 effort left."
      } else {
        nothing_due("A1")
      }

    wait(2m)
    expect effort_of("Ann") == if is_in_time { 4 } else { 3 }
    expect send("Ann", "core A1").contains("twig") == not is_in_time
  })
}

test "a plan whose undo meets a dawn is all refunded or all made" {
  with_server(() => {
    _ = join("Ann")
    _ = send("Ann", "do {twigs(3)}")

    // The undo is still being saved when dawn comes, or the dawn is when the undo comes.
    (delay, is_in_time) = each((59s, true), (61s, false))
    set_disk_fault(:slow(2s))
    wait(delay)
    expect write_bytes("Ann", "undo A2\n", 30s).bytes().starts_with("You won't") == is_in_time
    expect (twigs_laid(), effort_of("Ann")) == if is_in_time { (0, 4) } else { (3, 1) }
  })
}

// ## Saving

test "an undo that can't be saved leaves the move due, and can be tried again" {
  with_ann_and_bo(() => {
    _ = send("Ann", "twig A1")
    set_disk_fault(:full)
    expect send("Ann", "undo A1") == "Sorry, the server can't save that now. Try again later."
    expect effort_of("Ann") == 3 and moves_due() == "t A1"
    set_disk_fault(:ok)
    expect send("Ann", "undo A1") == "You won't lay a twig at A1. You have 4 effort left."
  })
}

test "a move can be taken back after a crash, and stays so after another" {
  with_server(() => {
    key = join("Ann")
    _ = join("Bo")
    _ = send("Ann", "twig K3")
    is_power_cut = each(false, true)
    if is_power_cut { power_loss() } else { scenarios.kill() }
    start([])
    _ = send("later", "resume {key}")
    expect send("later", "undo K3") == "You won't lay a twig at K3. You have 4 effort left."

    if is_power_cut { power_loss() } else { scenarios.kill() }
    start([])
    expect effort_of("Ann") == 4 and moves_due() == ""
    wait_for_day(20)
    expect score_of("Ann").0 == 19 and score_of("Bo").0 == 18
  })
}

test "a plan is still whole after a crash, and taking it back leaves another plan due" {
  with_server(() => {
    key = join("Ann")
    _ = join("Bo")
    for plan in ["do twig A1 chip A2", "do twig K3 twig O5"] { _ = send("Ann", plan) }
    scenarios.kill()
    start([])
    _ = send("later", "resume {key}")
    expect send("later", "undo A2") == """
      You won't lay a twig at A1.
      You won't chip a notch at A2.
      You have 2 effort left.
      """

    scenarios.kill()
    start([])
    expect effort_of("Ann") == 2 and moves_due() == "t K3, t O5"
    wait_for_day(20)
    expect score_of("Ann").0 == 20 and score_of("Bo").0 == 9
  })
}

test "whatever fails, a move is either made or refunded, and a confirmed undo is kept" {
  with_server(() => {
    _ = join("Ann")
    _ = send("Ann", "twig A1")
    reply = simulate(() => send("Ann", "undo A1"))

    while send("guest", "score").starts_with("Season 1, day 0 of") { wait(30s) }
    is_made = send("guest", "core A1").contains("twig")
    expect effort_of("Ann") == if is_made { 3 } else { 4 }
    expect not (is_made and reply.starts_with("You won't"))
  })
}

test "whatever fails, a plan is all made or all refunded, and a confirmed undo is kept" {
  with_server(() => {
    _ = join("Ann")
    _ = send("Ann", "do {twigs(3)}")
    reply = simulate(() => send("Ann", "undo A2"))

    outcome = (twigs_laid(), effort_of("Ann"))
    expect outcome == (0, 4) or (outcome == (3, 1) and not reply.starts_with("You won't"))
  })
}

// A build that didn't record plans saved this, once Ann and Bo had joined and she had sent
// `do twig K3 twig O5`.
const old_journal: [u8] = embed "../../test/saves/single-moves.journal"

test "the moves that are due in an older save count as single" {
  with_server(files: [("data/state.1", old_journal)], () => {
    _ = send("Ann", "resume cac9922ea4fd7be6bcc89ea3aaba5f4f")
    expect send("Ann", "undo O5") == "You won't lay a twig at O5. You have 3 effort left."
    _ = send("Ann", "do chip A1")
    expect send("Ann", "undo A1") == "You won't chip a notch at A1. You have 3 effort left."

    wait_for_day(20)
    expect score_of("Ann").0 == 24 and score_of("Bo").0 == 20
  })
}
