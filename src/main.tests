// These tests run the real main on a simulated network, disk and clock.
import tasks
import server/scenarios {
  checkpoint, power_loss, send_sigterm, set_disk_fault, start, wait, write_bytes,
}
import ./maps
import ./scenes/helpers {
  bad_spot, can_resume, can_watch, drawing_in, effort_of, ending_of, is_answered, is_map, join,
  listen, moves_due, no_place, no_spring, nothing_due, other_words, score_of, season_over, send,
  send_and_read_slowly, send_unread, twigs, wait_for_day, with_ann_and_bo,
}

with scenarios

pub fn with_server(day: Duration = 1m, files: [(Str, [u8])] = [], scenario: fn()) {
  scenarios.run(main, settings: flags(day), files: files, scenario)
}

// Runs a server that has room for just a few connections, and whose days take a second.
pub fn with_small_server(room: Int = 2, scenario: fn()) {
  scenarios.run(() => small_main(room), settings: flags(1s), scenario)
}

fn small_main(room: Int) -> u8 {
  run(listener.Options { ..talk.options, max_connections: room }) catch _ { return 1 }
  0
}

fn flags(day: Duration) -> List<Text> { ["--listen", "127.0.0.1:8090", "--day", "{day}"] }

test "a shutdown doesn't wait for an idle client" {
  with_server(() => {
    _ = join("ann")
    since = checkpoint()
    send_sigterm()
    expect since.exit_codes() == [0]
    expect checkpoint().at - since.at < 1000
  })
}

test "a watcher gets one map at each dawn, until it stops" {
  with_server(() => {
    _ = join("ann")
    expect send("guest", "watch on").starts_with("Season 1, day 0 of")
    _ = send("ann", "twig a1")
    expect send("guest", "") == ""

    wait(1m)
    pushed = send("guest", "")
    expect pushed.starts_with("Season 1, day 1 of") and pushed.count("Season") == 1
    expect not pushed.contains("\u{1b}")

    expect send("guest", "color on") == "Maps will be in color."
    wait(1m)
    expect send("guest", "").contains("\u{1b}[")
    expect send("guest", "watch off") == "You aren't watching."
    wait(1m)
    expect send("guest", "") == ""
  })
}

test "a silent guest is sent away, but not a player or a watcher" {
  with_server(() => {
    _ = join("ann")
    _ = send("watcher", "watch on")
    _ = send("guest", "help")
    wait(31m)
    expect send("guest", "") == "Sorry, you've been silent too long. Goodbye."
    expect send("watcher", "").contains("Season 1, day 31 of")
    expect send("ann", "twig a1").starts_with("At dawn")
  })
}

test "a silent player is sent away as a guest is, once their season is gone" {
  with_server(day: 10s, () => {
    _ = join("ann")
    while not send("guest", "score").starts_with("Season 2") { wait(1m) }
    wait(31m)
    expect send("ann", "") == "Sorry, you've been silent too long. Goodbye."
  })
}

test "however a client came to be there, it stays just while it has a spring or is watching" {
  with_server(day: 10s, () => {
    key = join("ann")
    var stays = List<(Text, Bool, Bool)>()
    for login in ["help", "join bo", "resume {key}"] {
      for watching in ["score", "watch on", "watch on\nwatch off"] {
        client = "client-{stays.size}"
        has_spring = send(client, login).starts_with("Welcome")
        _ = send(client, watching)
        stays.push((client, has_spring, watching == "watch on"))
      }
    }

    // Watchers have to read their maps, so everyone listens, but nobody sends anything.
    var gone = Set<Text>()
    for minute in 1..=100 {
      wait(1m)
      for (client, has_spring, is_watching) in stays {
        if not gone.has(client) and write_bytes(client, "", 1ms).is_closed() { gone.add(client) }

        // The next season opens in minute 63.
        if minute == 60 { expect gone.has(client) == not (has_spring or is_watching) }
        if minute == 100 { expect gone.has(client) == not is_watching }
      }
    }
  })
}

test "a watcher who stops reading holds nobody up" {
  with_server(() => {
    _ = join("ann")
    _ = send("stuck", "color on\nwatch on")
    wait(20m)
    expect send("ann", "score").starts_with("Season 1, day 20 of")
  })
}

// Returns the names of their connections.
fn add_watchers(count: Size) -> List<Text> {
  watchers = List.filled_by(count, i => "watcher-{i}")
  for watcher in watchers { expect can_watch(watcher) }
  watchers
}

test "32 guests can watch, each counts once, and a player needs no place" {
  with_server(() => {
    watchers = add_watchers(32)
    expect can_watch(watchers[0])
    expect not can_watch("Ann")
    expect is_map(send("Ann", "map"))
    _ = join("Ann")
    expect can_watch("Ann")
    expect not can_watch("late")
  })
}

test "a place is freed when its watcher stops, quits, hangs up, is sent away or joins" {
  with_server(() => {
    watchers = add_watchers(32)
    _ = send(watchers[0], "watch off")
    _ = send(watchers[1], "quit")
    scenarios.close(watchers[2])
    _ = send(watchers[3], "x".repeat(300))
    _ = send(watchers[4], "join Ann")
    for i in 0..6 { expect can_watch("late-{i}") == (i < 5) }
  })
}

test "when five guests ask for the last place at once, one gets it" {
  with_server(() => {
    _ = add_watchers(31)
    answers = simulate(only: [], () => tasks.map_index(5, i => can_watch("late-{i}")))
    expect answers.count(has_place => has_place) == 1
  })
}

test "when a season opens, a player who was watching needs a place, or is refused once" {
  with_server(day: 10s, () => {
    names: List<Text> = ["Ann", "Bo"]
    for name in names {
      _ = join(name)
      expect can_watch(name)
    }

    // Everyone reads their maps until the season is over.
    guests = add_watchers(31)
    while not send("guest", "score").starts_with("Season 1 is over.") {
      wait(1m)
      for client in names + guests { _ = listen(client) }
    }

    wait(3m)
    for guest in guests { expect listen(guest).count("Season 2") == 1 }
    heard = names.map(name => listen(name))
    refused = heard.find_where(text => text.ends_with(no_place)) else panic("nobody was refused")
    for seat, text in heard {
      expect (text.count("Sorry"), text.count("Season 2"))
        == if seat == refused { (1, 0) } else { (0, 1) }
    }

    _ = join("Cy")
    wait(1m)
    expect listen(names[1 - refused]).starts_with("Season 2, day 1 of")
    expect listen(names[refused]) == ""
    _ = join(names[refused])
    wait(1m)
    expect listen(names[refused]) == ""
  })
}

type Visitor = Int where 0 <= it < 4
type Action = watch_on | watch_off | join | bad_join | resume | bad_key | quit | hang_up | long_line
type Actions = List<(Visitor, Action)> where it.size <= 16

data Visit { is_player: Bool = false, is_watching: Bool = false }

fn is_watching_guest(visit: Visit) -> Bool { visit.is_watching and not visit.is_player }

test "whatever visitors do, a guest can watch just while fewer than 32 do" (actions: Actions) {
  with_server(day: 10m, () => {
    key = join("ann")

    // The first two visitors begin with the last two places.
    others = add_watchers(30)
    var visits = List.filled_by(4, i => Visit { is_watching: can_watch("visitor-{i}") })
    for step, (visitor, action) in actions {
      client = "visitor-{visitor}"
      has_room = others.size + visits.count(is_watching_guest) < 32
      edit visit = visits[visitor]
      match action {
        :watch_on => {
          visit.is_watching = visit.is_watching or visit.is_player or has_room
          expect can_watch(client) == visit.is_watching
        }
        :watch_off => {
          _ = send(client, "watch off")
          visit.is_watching = false
        }
        :join => if send(client, "join p{step}").starts_with("Welcome") { visit.is_player = true }
        :bad_join => expect send(client, "join ann").starts_with("Sorry")
        :resume => visit.is_player = send(client, "resume {key}").starts_with("Welcome")
        :bad_key => _ = send(client, "resume 00")
        :quit => _ = send(client, "quit")
        :hang_up => _ = write_bytes(client, "sco", 1ms)
        :long_line => _ = send(client, "x".repeat(300))
      }

      if action is :bad_key | :quit | :hang_up | :long_line {
        scenarios.close(client)
        visit = Visit {}
      }
    }

    taken = others.size + visits.count(is_watching_guest)
    for i in 0..3 { expect can_watch("late-{i}") == (taken + i < 32) }
    wait(10m)
    for i, visit in visits { expect is_map(listen("visitor-{i}")) == visit.is_watching }
  })
}

test "a place is freed when its watcher is dropped for not reading, or for half a line" {
  with_server(day: 1s, () => {
    watchers = add_watchers(32)
    if each(true, false) {
      _ = join("ann")  // Days begin to pass, and nobody reads their maps.
    } else {
      for watcher in watchers { _ = write_bytes(watcher, "sco", 1ms) }
    }

    expect not can_watch("early")
    wait(3m)
    for i in 0..33 { expect can_watch("late-{i}") == (i < 32) }
  })
}

const server_full = "Sorry, the server is full. Goodbye."

// Returns whether a newcomer gets in, and checks that just then `client` was told why it's out.
fn gives_way(client: Str) -> Bool {
  is_admitted = send("newcomer", "help") != server_full
  last = write_bytes(client, "", 1ms)
  expect last.is_closed() == is_admitted
  expect last.bytes().ends_with(". Goodbye.\n\n") == is_admitted
  scenarios.close("newcomer")
  is_admitted
}

test "whatever a silent client last said, it gives way unless it has a spring or is watching" {
  with_small_server(() => {
    key = join("ann")
    login = each("", "map\n", "join ann\n", "join bo\n", "resume {key}\n")
    watching = each("", "watch on\n", "watch on\nwatch off\n")
    _ = write_bytes("client", "{login}{watching}{each("", "sco")}", 1ms)
    stays = login == "join bo\n" or login.starts_with("resume") or watching == "watch on\n"

    wait(4s)
    expect not gives_way("client")
    wait(5s)
    expect gives_way("client") == not stays
    expect send("ann", "twig a1").starts_with("At dawn")
  })
}

test "last season's silent player gives way, unless they're watching" {
  with_small_server(() => {
    _ = join("ann")
    is_watching = each(true, false)
    if is_watching { expect can_watch("ann") }
    for _ in 0..38 {
      wait(10s)
      _ = listen("ann")
    }

    expect send("bo", "join bo").starts_with("Welcome, bo. You tend the rust spring")
    wait(5s)
    expect gives_way("ann") == not is_watching
  })
}

test "a silent client that doesn't read its replies keeps its room only as a player or watcher" {
  with_small_server(() => {
    _ = join("ann")
    first_line = each("help", "join bo", "watch on")
    _ = send("client", first_line)
    _ = send_unread("client", "map\n".repeat(200))
    wait(10s)
    expect (send("newcomer", "help") == server_full) == (first_line != "help")
  })
}

test "a queue of forecasts is cut short only for a silent guest on a full server" {
  with_small_server(() => {
    _ = join("ann")
    is_full = each(true, false)
    if not is_full { scenarios.close("ann") }
    first_line = each("help", "join bo", "watch on")
    _ = send("client", first_line)
    wait(20s)

    // Work takes no time here, so the queue is held up by not reading the replies.
    early = send_unread("client", "try 1\n".repeat(100))
    silence = each(3s, 6s)
    wait(silence)
    heard = early + listen("client")
    is_cut_short = is_full and first_line == "help" and silence == 6s
    expect (heard.count("Forecast") < 100) == is_cut_short
    expect heard.ends_with("Sorry, you've been silent too long. Goodbye.") == is_cut_short
  })
}

test "a mistyped move is taken back once, and never made" {
  with_ann_and_bo(() => {
    expect send("Ann", "help").contains("\n  undo SPOT ")
    _ = send("Ann", "twig K4")
    expect send("Ann", "undo K4") == "You won't lay a twig at K4. You have 4 effort left."
    expect send("Ann", "undo K4") == "Sorry, you have no move due at K4."
    expect send("Ann", "twig K3").ends_with("You have 3 effort left.")

    wait_for_day(20)
    expect score_of("Ann").0 == 24 and score_of("Bo").0 == 20
    core = send("Ann", "core K4")
    expect core.starts_with("Core sample at K4") and not core.contains("twig")
  })
}

test "an undo leaves the map, the score and the water as they were before the move" {
  with_ann_and_bo(() => {
    queries = ["map", "score", "water"]
    before = queries.map(query => send("Ann", query))
    _ = send("Ann", "chip K1")
    expect moves_due() == "c K1"
    expect send("Ann", "UNDO k1") == "You won't chip a notch at K1. You have 4 effort left."
    expect send("Ann", "map").lines()[2][5 + 3 * 10] == '*'
    expect queries.map(query => send("Ann", query)) == before
  })
}

test "only its maker can take a move back, and then forecasts leave it out and its spot is free" {
  with_ann_and_bo(() => {
    _ = send("Bo", "twig O5")
    expect send("Ann", "undo O5") == nothing_due("O5")
    expect effort_of("Ann") == 4 and effort_of("Bo") == 3
    expect ending_of(send("guest", "try 20"))
      == "  R rust Ann: 0 now, 15 then\n  J jade Bo: 0 now, 9 then"

    expect send("Bo", "undo O5") == "You won't lay a twig at O5. You have 4 effort left."
    expect ending_of(send("guest", "try 20"))
      == "  R rust Ann: 0 now, 19 then\n  J jade Bo: 0 now, 18 then"
    expect send("Ann", "chip O5") == "At dawn you'll chip a notch at O5. You have 3 effort left."
    expect send("Bo", "undo O5") == nothing_due("O5")
  })
}

test "a move that's been made can't be taken back" {
  with_ann_and_bo(() => {
    _ = send("Ann", "twig K3")
    wait_for_day(1)
    expect send("Ann", "undo K3") == nothing_due("K3")
    expect effort_of("Ann") == 3 and send("Ann", "core K3").contains("twig from Ann, day 1")
  })
}

test "single moves are taken back one at a time, even to a full ten effort" {
  with_ann_and_bo(() => {
    wait(48m)
    for row in 1..=10 { _ = send("Ann", "twig A{row}") }
    expect effort_of("Ann") == 0
    for row in 1..=10 {
      expect send("Ann", "undo A{row}")
        == "You won't lay a twig at A{row}. You have {row} effort left."
      expect moves_due().count("t A") == 10 - row
    }
  })
}

test "an undo gets the first refusal that applies" {
  with_ann_and_bo(day: 1s, () => {
    for line in ["undo", "undo K4 K5", "undo Z9 K4"] { expect send("Ann", line) == other_words }
    expect send("guest", "undo Z9") == bad_spot
    expect send("guest", "undo K4") == no_spring

    wait(362s)
    expect send("Ann", "undo K4") == season_over
    expect send("Ann", "undo Z9") == bad_spot
    expect send("guest", "undo K4") == no_spring

    // Ann is a guest once the next season opens, and her color is somebody else's.
    wait(20s)
    _ = join("Cy")
    expect send("Cy", "twig K4").starts_with("At dawn")
    expect send("Ann", "undo K4") == no_spring
  })
}

test "a move can be taken back after a crash, and stays so after another" {
  with_server(() => {
    key = join("Ann")
    _ = join("Bo")
    _ = send("Ann", "twig K3")
    is_power_cut = each(false, true)
    if is_power_cut { power_loss() } else { scenarios.kill() }
    start([])
    _ = send("later", "resume {key}")
    expect send("later", "undo K3") == "You won't lay a twig at K3. You have 4 effort left."

    if is_power_cut { power_loss() } else { scenarios.kill() }
    start([])
    expect effort_of("Ann") == 4 and moves_due() == ""
    wait_for_day(20)
    expect score_of("Ann").0 == 19 and score_of("Bo").0 == 18
  })
}

test "when two connections take one move back at once, it's refunded once" {
  with_server(() => {
    key = join("Ann")
    _ = join("Bo")
    _ = send("again", "resume {key}")
    for row in 1..=4 { _ = send("Ann", "twig A{row}") }
    replies = simulate(only: [], () => tasks.map(["Ann", "again"], name => send(name, "undo A2")))
    expect replies.sorted()
      == [nothing_due("A2"), "You won't lay a twig at A2. You have 1 effort left."]

    wait_for_day(1)
    map = send("guest", "map")
    expect effort_of("Ann") == 1 and drawing_in(map).trim_suffix(maps.legend).count("#") == 3
    for row in 1..=4 {
      expect send("guest", "core A{row}").contains("twig") == (row != 2)
    }
  })
}

test "a rival who meets an undo gets the spot and pays for it, or is refused for nothing" {
  with_ann_and_bo(() => {
    _ = send("Ann", "twig K4")
    lines = [("Ann", "undo K4"), ("Bo", "chip K4")]
    replies = simulate(only: [], () => tasks.map(lines, ((name, line)) => send(name, line)))
    expect replies[0] == "You won't lay a twig at K4. You have 4 effort left."
    expect effort_of("Ann") == 4
    expect (moves_due(), effort_of("Bo"))
      == if replies[1].starts_with("At dawn") { ("c K4", 3) } else { ("", 4) }
  })
}

test "an undo that meets a dawn is refunded just if its move isn't made" {
  with_server(() => {
    _ = join("Ann")
    _ = send("Ann", "twig A1")

    // The undo is still being saved when dawn comes, or the dawn is when the undo comes.
    (delay, is_in_time) = each((59s, true), (61s, false))
    set_disk_fault(:slow(2s))
    wait(delay)
    reply = write_bytes("Ann", "undo A1\n", 30s).bytes().utf8_lossy().trim_end()
    expect reply
      == if is_in_time {
        "You won't lay a twig at A1. You have 4 effort left."
      } else {
        nothing_due("A1")
      }

    wait(2m)
    expect effort_of("Ann") == if is_in_time { 4 } else { 3 }
    expect send("Ann", "core A1").contains("twig") == not is_in_time
  })
}

test "an undo that can't be saved leaves the move due, and can be tried again" {
  with_ann_and_bo(() => {
    _ = send("Ann", "twig A1")
    set_disk_fault(:full)
    expect send("Ann", "undo A1") == "Sorry, the server can't save that now. Try again later."
    expect effort_of("Ann") == 3 and moves_due() == "t A1"
    set_disk_fault(:ok)
    expect send("Ann", "undo A1") == "You won't lay a twig at A1. You have 4 effort left."
  })
}

test "whatever fails, a move is either made or refunded, and a confirmed undo is kept" {
  with_server(() => {
    _ = join("Ann")
    _ = send("Ann", "twig A1")
    reply = simulate(() => send("Ann", "undo A1"))

    while send("guest", "score").starts_with("Season 1, day 0 of") { wait(30s) }
    is_made = send("guest", "core A1").contains("twig")
    expect effort_of("Ann") == if is_made { 3 } else { 4 }
    expect not (is_made and reply.starts_with("You won't"))
  })
}

test "an undo takes back the whole of a plan" {
  with_ann_and_bo(() => {
    _ = send("Ann", "do twig K3 twig O5")
    expect send("Ann", "undo K3") == """
      You won't lay a twig at K3.
      You won't lay a twig at O5.
      You have 4 effort left.
      """
    expect send("Ann", "undo O5") == nothing_due("O5")
    expect moves_due() == ""

    wait_for_day(20)
    expect score_of("Ann").0 == 19 and score_of("Bo").0 == 18
  })
}

test "a plan is still whole after a crash, and taking it back leaves another plan due" {
  with_server(() => {
    key = join("Ann")
    _ = join("Bo")
    for plan in ["do twig A1 chip A2", "do twig K3 twig O5"] { _ = send("Ann", plan) }
    scenarios.kill()
    start([])
    _ = send("later", "resume {key}")
    expect send("later", "undo A2") == """
      You won't lay a twig at A1.
      You won't chip a notch at A2.
      You have 2 effort left.
      """

    scenarios.kill()
    start([])
    expect effort_of("Ann") == 2 and moves_due() == "t K3, t O5"
    wait_for_day(20)
    expect score_of("Ann").0 == 20 and score_of("Bo").0 == 9
  })
}

// A build that didn't record plans saved this, once Ann and Bo had joined and she had sent
// `do twig K3 twig O5`.
const old_journal: [u8] = embed "../test/saves/single-moves.journal"

test "the moves that are due in an older save count as single" {
  with_server(files: [("data/state.1", old_journal)], () => {
    _ = send("Ann", "resume cac9922ea4fd7be6bcc89ea3aaba5f4f")
    expect send("Ann", "undo O5") == "You won't lay a twig at O5. You have 3 effort left."
    _ = send("Ann", "do chip A1")
    expect send("Ann", "undo A1") == "You won't chip a notch at A1. You have 3 effort left."

    wait_for_day(20)
    expect score_of("Ann").0 == 24 and score_of("Bo").0 == 20
  })
}

test "a plan of ten is taken back in its own order, to a full ten effort" {
  with_ann_and_bo(() => {
    wait(48m)
    rows = [3, 9, 1, 10, 5, 2, 8, 4, 7, 6]
    _ = send("Ann", "do {rows.map(row => "twig A{row}").join(" ")}")
    lines = rows.map(row => "You won't lay a twig at A{row}.\n").join("")
    expect send("Ann", "undo A{each(3, 5, 6)}") == "{lines}You have 10 effort left."
  })
}

test "when two connections take back different moves of one plan at once, it's refunded once" {
  with_server(() => {
    _ = send("again", "resume {join("Ann")}")
    _ = send("Ann", "do twig A1 chip A2\ntwig A3")
    lines = [("Ann", "undo A1"), ("again", "undo A2")]
    replies = simulate(only: [], () => tasks.map(lines, ((name, line)) => send(name, line)))
    undone = "You won't lay a twig at A1.\nYou won't chip a notch at A2.\nYou have 3 effort left."
    expect replies == [undone, nothing_due("A2")] or replies == [nothing_due("A1"), undone]
    expect effort_of("Ann") == 3 and moves_due() == "t A3"
  })
}

// Returns how many of the first three spots from A1 down have a twig, once day 0 is over.
fn twigs_laid() -> Size {
  while send("guest", "score").starts_with("Season 1, day 0 of") { wait(30s) }
  [1, 2, 3].count(row => send("guest", "core A{row}").contains("twig"))
}

test "a plan whose undo meets a dawn is all refunded or all made" {
  with_server(() => {
    _ = join("Ann")
    _ = send("Ann", "do {twigs(3)}")

    // The undo is still being saved when dawn comes, or the dawn is when the undo comes.
    (delay, is_in_time) = each((59s, true), (61s, false))
    set_disk_fault(:slow(2s))
    wait(delay)
    expect write_bytes("Ann", "undo A2\n", 30s).bytes().starts_with("You won't") == is_in_time
    expect (twigs_laid(), effort_of("Ann")) == if is_in_time { (0, 4) } else { (3, 1) }
  })
}

test "whatever fails, a plan is all made or all refunded, and a confirmed undo is kept" {
  with_server(() => {
    _ = join("Ann")
    _ = send("Ann", "do {twigs(3)}")
    reply = simulate(() => send("Ann", "undo A2"))

    outcome = (twigs_laid(), effort_of("Ann"))
    expect outcome == (0, 4) or (outcome == (3, 1) and not reply.starts_with("You won't"))
  })
}

const key_overused = "Sorry, your key is in use on too many connections. Goodbye."

// Whether all that has arrived is that goodbye, and the connection is closed.
fn is_displaced(client: Str) -> Bool {
  last = write_bytes(client, "", 1ms)
  last.is_closed() and last.bytes().utf8_lossy() == "{key_overused}\n\n"
}

test "a key's fifth connection ends its oldest" {
  with_server(() => {
    key = join("Ann")
    _ = join("Bo")
    _ = send("Ann", "watch on")
    for client in ["second", "third", "fourth", "fourth"] { expect can_resume(client, key) }
    for client in ["Ann", "second", "third", "fourth"] { expect is_answered(client) }
    expect can_resume("fifth", key)
    expect is_displaced("Ann")

    _ = send("third", "quit")
    expect can_resume("sixth", key)
    for client in ["Bo", "second", "fourth", "fifth", "sixth"] { expect is_answered(client) }
  })
}

test "whatever a rival's silent connections last sent, they leave room for me" {
  with_small_server(room: 6, () => {
    keys = ["Ann", "Bo"].map(name => join(name))
    for name in ["Ann", "Bo"] { scenarios.close(name) }

    backlog = "map\n".repeat(each(0, 50, 200))
    last_words = each("", "sco", "watch on\n", "quit\n", "resume 00\n", "x".repeat(300))
    for i in 0..8 {
      _ = send_unread("Ann-{i}", "resume {keys[0]}\n{backlog}{last_words}")
      wait(100ms)
    }

    wait(8s)
    for client in ["Bo", "Bo-again"] { expect can_resume(client, keys[1]) }
  })
}

type Holder = Int where 0 <= it < 7
type KeyAction = resume_ann | resume_bo | bad_key | quit | hang_up | long_line
type KeyActions = List<(Holder, KeyAction)> where it.size <= 24

test "whatever connections do, each key keeps just the four that took it last" (
  actions: KeyActions,
) {
  with_server(() => {
    keys = [join("c0"), join("c1")]
    for holder in 2..5 { expect can_resume("c{holder}", keys[0]) }

    // For each key, from the connection that has had it longest.
    var holders: List<List<Holder>> = [[0, 2, 3, 4], [1]]

    // In the end everyone takes Ann's key, which shows the order that it was held in.
    for (holder, action) in actions + List.filled_by(7, i => (Holder(i), KeyAction.resume_ann)) {
      client = "c{holder}"
      seat = if action is :resume_ann { 0 } else { 1 }
      match action {
        :resume_ann | :resume_bo => {
          expect can_resume(client, keys[seat])
          if holders[seat].has(holder) { continue }
        }
        :bad_key => expect not can_resume(client, "00")
        :quit => expect send(client, "quit") == "Goodbye."
        :hang_up => _ = write_bytes(client, "sco", 1ms)
        :long_line => _ = send(client, "x".repeat(300))
      }

      for edit own in holders { own.retain(other => other != holder) }
      if action is :resume_ann | :resume_bo {
        holders[seat].push(holder)
      } else {
        scenarios.close(client)
      }

      if holders[seat].size > 4 {
        oldest = "c{holders[seat].remove(0)}"
        expect is_displaced(oldest)
        scenarios.close(oldest)
      }
    }

    for holder in holders[0] + holders[1] {
      expect send("c{holder}", "undo A1") == nothing_due("A1")
    }
  })
}

test "a connection that loses its key finishes the command that it began, and begins no other" {
  with_server(() => {
    key = join("Ann")
    set_disk_fault(:slow(each(1s, 4s)))
    _ = send_unread("Ann", "twig A1\ntwig A2\nresume {key}\n")
    for i in 0..4 { expect can_resume("Ann-{i}", key) }

    wait(10s)
    expect listen("Ann")
      == "At dawn you'll lay a twig at A1. You have 3 effort left.\n\n{key_overused}"
    expect moves_due() == "t A1"
    for i in 0..4 { expect is_answered("Ann-{i}") }
  })
}

test "when seven connections resume at once, all are welcomed and four stay" {
  with_server(() => {
    key = join("Ann")
    _ = send_unread("Ann", "sco")
    replies = simulate(only: [], () => tasks.map_index(7, i => send("Ann-{i}", "resume {key}")))
    expect replies.all(reply => reply.starts_with("Welcome, Ann."))
    expect is_displaced("Ann")

    was_told = List.filled_by(7, i => replies[i].ends_with(key_overused) or is_displaced("Ann-{i}"))
    expect was_told.count(is_out => is_out) == 3
  })
}

test "whatever silent guests have queued, and however they read, they give way in 10 seconds" {
  set_time_limit(120s)
  with_small_server(room: 3, () => {
    key = join("ann")
    line = each("HELP\r", "try 1\r", "join ann", " ")
    last_words = each("", "sco", "quit\n", "x".repeat(300))
    backlog = "map\n{line}\n".repeat(each(80, 400)) + last_words
    pace = each(0, 1500, 6000)
    _ = tasks.all(
      () => {
        wait(9s)  // A player who tries once a second may come a second later.
        expect can_resume("newcomer", key) and is_answered("ann")
      },
      () => tasks.map_index(2, _ => send_and_read_slowly(backlog, pace)),
    )
  })
}

test "a server with room answers every line of a backlog that's read slowly" {
  with_small_server(room: 3, () => {
    _ = join("ann")
    expect send_and_read_slowly("map\n".repeat(300), 4000).count(maps.legend) == 300
  })
}

test "a guest who waits for each reply keeps their room on a full server" {
  with_small_server(() => {
    _ = join("ann")

    // They may send several lines at a time, or begin the next one early.
    _ = send_unread("guest", "sc")
    (words, rest) = each(("ore\n", "sc"), ("ore\nmap\ntry 1\n", "sc"), ("ore\nsc", ""))
    pause = each(0s, 4s)
    since = checkpoint().at
    while checkpoint().at - since < 20_000 {
      expect write_bytes("guest", words, 1s).bytes().contains("Season 1")
      _ = send_unread("guest", rest)
      wait(pause)
      expect not gives_way("guest")
    }
  })
}

test "a guest whose queued join is being saved when their time is up gets their key, and stays" {
  with_small_server(() => {
    expect can_watch("watcher")
    set_disk_fault(:slow(4s))
    _ = send_unread("guest", "{"map\n".repeat(80)}join Ann\n")
    wait(4s)
    _ = listen("guest")
    wait(5s)
    expect listen("guest").contains("Welcome, Ann.")
    expect send("guest", "undo A1") == nothing_due("A1")
  })
}

test "last season's player gives way, even with a backlog from when they had a spring" {
  with_small_server(() => {
    _ = join("ann")
    wait(370s)
    _ = send_unread("ann", "map\n".repeat(200))
    wait(10s)
    expect send("bo", "join bo").starts_with("Welcome, bo.")
    wait(4s)
    expect is_answered("newcomer")
  })
}

test "a full server leaves an idle guest alone until a newcomer needs the room" {
  with_small_server(() => {
    _ = join("ann")
    _ = send("guest", "map\nscore")
    wait(1m)
    expect is_answered("guest")
  })
}

test "a watcher who reads more slowly than the days pass is still answered" {
  with_server(day: 100ms, () => {
    _ = join("ann")
    heard = send_and_read_slowly("color on\nwatch on\n", 2000, later: "quit\n")
    expect heard.ends_with("Goodbye.\n\n")
  })
}

// The system reports a client's reading in large steps, so a slow reader seems to stall like this.
test "a server with room answers every line, even if the guest's reading stalls" {
  with_server(() => {
    early = send_unread("guest", "map\n".repeat(200))
    wait(each(5s, 15s, 55s))
    expect (early + listen("guest")).count(maps.legend) == 200
  })
}
