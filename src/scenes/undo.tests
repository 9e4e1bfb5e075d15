// Taking moves and plans back.
import tasks
import server/scenarios { power_loss, set_disk_fault, start, wait, write_bytes }
import ../main { with_server }
import ../maps
import ./helpers {
  bad_spot, can_resume, drawing_in, effort_of, ending_of, join, moves_due, no_spring, nothing_due,
  other_words, score_of, season_over, send, wait_for_day, with_ann_and_bo,
}

with scenarios

test "a mistyped move is taken back once, and never made" {
  with_ann_and_bo(() => {
    expect send("Ann", "help").contains("\n  undo SPOT ")
    _ = send("Ann", "twig K4")
    expect send("Ann", "undo K4") == "You won't lay a twig at K4. You have 4 effort left."
    expect send("Ann", "undo K4") == "Sorry, you have no move due at K4."
    expect send("Ann", "twig K3").ends_with("You have 3 effort left.")

    wait_for_day(20)
    expect score_of("Ann").0 == 24 and score_of("Bo").0 == 20
    core = send("Ann", "core K4")
    expect core.starts_with("Core sample at K4") and not core.contains("twig")
  })
}

test "an undo takes back the whole of a plan" {
  with_ann_and_bo(() => {
    _ = send("Ann", "do twig K3 twig O5")
    expect send("Ann", "undo K3") == """
      You won't lay a twig at K3.
      You won't lay a twig at O5.
      You have 4 effort left.
      """
    expect send("Ann", "undo O5") == nothing_due("O5")
    expect moves_due() == ""

    wait_for_day(20)
    expect score_of("Ann").0 == 19 and score_of("Bo").0 == 18
  })
}

test "an undo leaves the map, the score and the water as they were before the move" {
  with_ann_and_bo(() => {
    queries = ["map", "score", "water"]
    before = queries.map(query => send("Ann", query))
    _ = send("Ann", "chip K1")
    expect moves_due() == "c K1"
    expect send("Ann", "UNDO k1") == "You won't chip a notch at K1. You have 4 effort left."
    expect send("Ann", "map").lines()[2][5 + 3 * 10] == '*'
    expect queries.map(query => send("Ann", query)) == before
  })
}

test "only its maker can take a move back, and then forecasts leave it out and its spot is free" {
  with_ann_and_bo(() => {
    _ = send("Bo", "twig O5")
    expect send("Ann", "undo O5") == nothing_due("O5")
    expect effort_of("Ann") == 4 and effort_of("Bo") == 3
    expect ending_of(send("guest", "try 20"))
      == "  R rust Ann: 0 now, 15 then\n  J jade Bo: 0 now, 9 then"

    expect send("Bo", "undo O5") == "You won't lay a twig at O5. You have 4 effort left."
    expect ending_of(send("guest", "try 20"))
      == "  R rust Ann: 0 now, 19 then\n  J jade Bo: 0 now, 18 then"
    expect send("Ann", "chip O5") == "At dawn you'll chip a notch at O5. You have 3 effort left."
    expect send("Bo", "undo O5") == nothing_due("O5")
  })
}

test "a move that's been made can't be taken back" {
  with_ann_and_bo(() => {
    _ = send("Ann", "twig K3")
    wait_for_day(1)
    expect send("Ann", "undo K3") == nothing_due("K3")
    expect effort_of("Ann") == 3 and send("Ann", "core K3").contains("twig from Ann, day 1")
  })
}

test "single moves are taken back one at a time, even to a full ten effort" {
  with_ann_and_bo(() => {
    wait(48m)
    for row in 1..=10 { _ = send("Ann", "twig A{row}") }
    expect effort_of("Ann") == 0
    for row in 1..=10 {
      expect send("Ann", "undo A{row}")
        == "You won't lay a twig at A{row}. You have {row} effort left."
      expect moves_due().count("t A") == 10 - row
    }
  })
}

test "a plan of ten is taken back in its own order, to a full ten effort" {
  with_ann_and_bo(() => {
    wait(48m)
    rows = [3, 9, 1, 10, 5, 2, 8, 4, 7, 6]
    _ = send("Ann", "do {rows.map(row => "twig A{row}").join(" ")}")
    lines = rows.map(row => "You won't lay a twig at A{row}.\n").join("")
    expect send("Ann", "undo A{each(3, 5, 6)}") == "{lines}You have 10 effort left."
  })
}

test "an undo gets the first refusal that applies" {
  with_ann_and_bo(day: 1s, () => {
    for line in ["undo", "undo K4 K5", "undo Z9 K4"] { expect send("Ann", line) == other_words }
    expect send("guest", "undo Z9") == bad_spot
    expect send("guest", "undo K4") == no_spring

    wait(362s)
    expect send("Ann", "undo K4") == season_over
    expect send("Ann", "undo Z9") == bad_spot
    expect send("guest", "undo K4") == no_spring

    // Ann is a guest once the next season opens, and her color is somebody else's.
    wait(20s)
    _ = join("Cy")
    expect send("Cy", "twig K4").starts_with("At dawn")
    expect send("Ann", "undo K4") == no_spring
  })
}

// ## Races and failures

// Ann lays twigs from A1 down, as a single move or as a plan of three. Returns how many, and the
// spot of one of them.
fn ask_for_twigs() -> (Size, Text) {
  (line, count, spot) = each(("twig A1", 1, "A1"), ("do twig A1 twig A2 twig A3", 3, "A2"))
  _ = send("Ann", line)
  (count, spot)
}

// Returns the rows from A1 to A4 that have a twig, once day 0 is over.
fn rows_with_twigs() -> List<Int> {
  while send("guest", "score").starts_with("Season 1, day 0 of") { wait(30s) }
  [1, 2, 3, 4].filter(row => send("guest", "core A{row}").contains("twig"))
}

// Ann sends some lines, and then two of her connections each undo a spot at once. One has to be
// told `undone` and the other refused, and twigs have to stay due in these rows of column A.
fn race_undos(lines: [Str], spots: [Str], undone: Str, rows_left: [Int]) {
  with_server(() => {
    key = join("Ann")
    _ = join("Bo")
    _ = send("again", "resume {key}")
    for line in lines { _ = send("Ann", line) }

    clients = ["Ann", "again"]
    replies = simulate(only: [], () => tasks.map_index(2, i => send(clients[i], "undo {spots[i]}")))
    expect replies == [undone, nothing_due(spots[1])] or replies == [nothing_due(spots[0]), undone]

    expect moves_due() == rows_left.map(row => "t A{row}").join(", ")
    expect rows_with_twigs() == rows_left and effort_of("Ann") == 4 - rows_left.size
    expect drawing_in(send("guest", "map")).trim_suffix(maps.legend).count("#") == rows_left.size
  })
}

test "when two connections take one move back at once, it's refunded once" {
  undone = "You won't lay a twig at A2. You have 1 effort left."
  race_undos(["twig A1", "twig A2", "twig A3", "twig A4"], ["A2", "A2"], undone, [1, 3, 4])
}

test "when two connections take back different moves of one plan at once, it's refunded once" {
  undone = "You won't lay a twig at A1.\nYou won't chip a notch at A2.\nYou have 3 effort left."
  race_undos(["do twig A1 chip A2", "twig A3"], ["A1", "A2"], undone, [3])
}

test "a rival who meets an undo gets the spot and pays for it, or is refused for nothing" {
  with_ann_and_bo(() => {
    _ = send("Ann", "twig K4")
    lines = [("Ann", "undo K4"), ("Bo", "chip K4")]
    replies = simulate(only: [], () => tasks.map(lines, ((name, line)) => send(name, line)))
    expect replies[0] == "You won't lay a twig at K4. You have 4 effort left."
    expect effort_of("Ann") == 4
    expect (moves_due(), effort_of("Bo"))
      == if replies[1].starts_with("At dawn") { ("c K4", 3) } else { ("", 4) }
  })
}

test "a move or plan whose undo meets a dawn is all refunded or all made" {
  with_server(() => {
    _ = join("Ann")
    (count, spot) = ask_for_twigs()

    // The undo is still being saved when dawn comes, or the dawn is when the undo comes.
    (delay, is_in_time) = each((59s, true), (61s, false))
    set_disk_fault(:slow(2s))
    wait(delay)
    reply = write_bytes("Ann", "undo {spot}\n", 30s).bytes().utf8_lossy().trim_end()
    undone = List.filled_by(count, i => "You won't lay a twig at A{i + 1}.").join("\n")
    refund = if count == 1 { " You have 4 effort left." } else { "\nYou have 4 effort left." }
    expect reply == if is_in_time { undone + refund } else { nothing_due(spot) }

    wait(2m)
    made = if is_in_time { 0 } else { count }
    expect rows_with_twigs().size == made and effort_of("Ann") == 4 - made
  })
}

test "an undo that can't be saved leaves the move due, and can be tried again" {
  with_ann_and_bo(() => {
    _ = send("Ann", "twig A1")
    set_disk_fault(:full)
    expect send("Ann", "undo A1") == "Sorry, the server can't save that now. Try again later."
    expect effort_of("Ann") == 3 and moves_due() == "t A1"
    set_disk_fault(:ok)
    expect send("Ann", "undo A1") == "You won't lay a twig at A1. You have 4 effort left."
  })
}

test "a move or a whole plan can be taken back after a crash, and stays so after another" {
  with_server(() => {
    key = join("Ann")
    _ = join("Bo")
    is_plan = each(false, true)
    lines = if is_plan { "do twig A1 chip A2\ndo twig K3 twig O5" } else { "twig K3" }
    for line in lines.lines() { _ = send("Ann", line) }

    is_power_cut = each(false, true)
    crash_and_restart(is_power_cut)
    _ = send("later", "resume {key}")
    if is_plan {
      expect send("later", "undo A2")
        == "You won't lay a twig at A1.\nYou won't chip a notch at A2.\nYou have 2 effort left."
    } else {
      expect send("later", "undo K3") == "You won't lay a twig at K3. You have 4 effort left."
    }

    // Her other plan is still due.
    crash_and_restart(is_power_cut)
    expect (effort_of("Ann"), moves_due()) == if is_plan { (2, "t K3, t O5") } else { (4, "") }
    wait_for_day(20)
    expect (score_of("Ann").0, score_of("Bo").0) == if is_plan { (20, 9) } else { (19, 18) }
  })
}

fn crash_and_restart(is_power_cut: Bool) {
  if is_power_cut { power_loss() } else { scenarios.kill() }
  start([])
}

test "whatever fails, a move or plan is all made or all refunded, and a confirmed undo is kept" {
  with_server(() => {
    _ = join("Ann")
    (count, spot) = ask_for_twigs()
    reply = simulate(() => send("Ann", "undo {spot}"))

    made = rows_with_twigs().size
    expect made == 0 or (made == count and not reply.starts_with("You won't"))
    expect effort_of("Ann") == 4 - made
  })
}

// ## Older saves

// A build that didn't record plans saved this, once Ann and Bo had joined and she had sent
// `do twig K3 twig O5`.
const old_journal: [u8] = embed "../../test/saves/single-moves.journal"

test "the moves that are due in an older save count as single" {
  with_server(files: [("data/state.1", old_journal)], () => {
    _ = send("Ann", "resume cac9922ea4fd7be6bcc89ea3aaba5f4f")
    expect send("Ann", "undo O5") == "You won't lay a twig at O5. You have 3 effort left."
    _ = send("Ann", "do chip A1")
    expect send("Ann", "undo A1") == "You won't chip a notch at A1. You have 3 effort left."

    wait_for_day(20)
    expect score_of("Ann").0 == 24 and score_of("Bo").0 == 20
  })
}

// A build that recorded plans only for `do` saved this, once Ann had joined and sent
// `do twig K3 twig O5` and `chip A1`.
const mixed_journal: [u8] = embed "../../test/saves/plan-and-move.journal"

test "a plan and a single move in an older save are each taken back by themselves" {
  with_server(files: [("data/state.1", mixed_journal)], () => {
    expect can_resume("Ann", "70f02306cd6c754682f5c1620fc42170")
    expect send("Ann", "undo K3") == """
      You won't lay a twig at K3.
      You won't lay a twig at O5.
      You have 3 effort left.
      """
    expect send("Ann", "undo A1") == "You won't chip a notch at A1. You have 4 effort left."
  })
}
