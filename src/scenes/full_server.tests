// Who gives way when the server is full.
import tasks
import server/scenarios { checkpoint, set_disk_fault, wait, write_bytes }
import ../main { with_small_server }
import ./helpers {
  can_resume, can_watch, is_answered, join, listen, nothing_due, send, send_and_read_slowly,
  send_unread,
}

with scenarios

const server_full = "Sorry, the server is full. Goodbye."

// Returns whether a newcomer gets in, and checks that just then `client` was told why it's out.
fn gives_way(client: Str) -> Bool {
  is_admitted = send("newcomer", "help") != server_full
  last = write_bytes(client, "", 1ms)
  expect last.is_closed() == is_admitted
  expect last.bytes().ends_with(". Goodbye.\n\n") == is_admitted
  scenarios.close("newcomer")
  is_admitted
}

test "whatever a silent client last said, it gives way unless it has a spring or is watching" {
  with_small_server(() => {
    key = join("ann")
    login = each("", "map\n", "join ann\n", "join bo\n", "resume {key}\n")
    watching = each("", "watch on\n", "watch on\nwatch off\n")
    _ = write_bytes("client", "{login}{watching}{each("", "sco")}", 1ms)
    stays = login == "join bo\n" or login.starts_with("resume") or watching == "watch on\n"

    wait(4s)
    expect not gives_way("client")
    wait(5s)
    expect gives_way("client") == not stays
    expect send("ann", "twig a1").starts_with("At dawn")
  })
}

test "last season's silent player gives way, unless they're watching" {
  with_small_server(() => {
    _ = join("ann")
    is_watching = each(true, false)
    if is_watching { expect can_watch("ann") }
    for _ in 0..38 {
      wait(10s)
      _ = listen("ann")
    }

    expect send("bo", "join bo").starts_with("Welcome, bo. You tend the rust spring")
    wait(5s)
    expect gives_way("ann") == not is_watching
  })
}

test "a full server leaves an idle guest alone until a newcomer needs the room" {
  with_small_server(() => {
    _ = join("ann")
    _ = send("guest", "map\nscore")
    wait(1m)
    expect is_answered("guest")
  })
}

test "a guest who waits for each reply keeps their room on a full server" {
  with_small_server(() => {
    _ = join("ann")

    // They may send several lines at a time, or begin the next one early.
    _ = send_unread("guest", "sc")
    (words, rest) = each(("ore\n", "sc"), ("ore\nmap\ntry 1\n", "sc"), ("ore\nsc", ""))
    pause = each(0s, 4s)
    since = checkpoint().at
    while checkpoint().at - since < 20_000 {
      expect write_bytes("guest", words, 1s).bytes().contains("Season 1")
      _ = send_unread("guest", rest)
      wait(pause)
      expect not gives_way("guest")
    }
  })
}

// ## Backlogs

test "a silent client that doesn't read its replies keeps its room only as a player or watcher" {
  with_small_server(() => {
    _ = join("ann")
    first_line = each("help", "join bo", "watch on")
    _ = send("client", first_line)
    _ = send_unread("client", "map\n".repeat(200))
    wait(10s)
    expect (send("newcomer", "help") == server_full) == (first_line != "help")
  })
}

test "a queue of forecasts is cut short only for a silent guest on a full server" {
  with_small_server(() => {
    _ = join("ann")
    is_full = each(true, false)
    if not is_full { scenarios.close("ann") }
    first_line = each("help", "join bo", "watch on")
    _ = send("client", first_line)
    wait(20s)

    // Work takes no time here, so the queue is held up by not reading the replies.
    early = send_unread("client", "try 1\n".repeat(100))
    silence = each(3s, 6s)
    wait(silence)
    heard = early + listen("client")
    is_cut_short = is_full and first_line == "help" and silence == 6s
    expect (heard.count("Forecast") < 100) == is_cut_short
    expect heard.ends_with("Sorry, you've been silent too long. Goodbye.") == is_cut_short
  })
}

test "whatever silent guests have queued, and however they read, they give way in 10 seconds" {
  set_time_limit(120s)
  with_small_server(room: 3, () => {
    key = join("ann")
    line = each("HELP\r", "try 1\r", "join ann", " ")
    last_words = each("", "sco", "quit\n", "x".repeat(300))
    backlog = "map\n{line}\n".repeat(each(80, 400)) + last_words
    pace = each(0, 1500, 6000)
    _ = tasks.all(
      () => {
        wait(9s)  // A player who tries once a second may come a second later.
        expect can_resume("newcomer", key) and is_answered("ann")
      },
      () => tasks.map_index(2, _ => send_and_read_slowly(backlog, pace)),
    )
  })
}

test "a guest whose queued join is being saved when their time is up gets their key, and stays" {
  with_small_server(() => {
    expect can_watch("watcher")
    set_disk_fault(:slow(4s))
    _ = send_unread("guest", "{"map\n".repeat(80)}join Ann\n")
    wait(4s)
    _ = listen("guest")
    wait(5s)
    expect listen("guest").contains("Welcome, Ann.")
    expect send("guest", "undo A1") == nothing_due("A1")
  })
}

test "last season's player gives way, even with a backlog from when they had a spring" {
  with_small_server(() => {
    _ = join("ann")
    wait(370s)
    _ = send_unread("ann", "map\n".repeat(200))
    wait(10s)
    expect send("bo", "join bo").starts_with("Welcome, bo.")
    wait(4s)
    expect is_answered("newcomer")
  })
}

test "whatever a rival's silent connections last sent, they leave room for me" {
  with_small_server(room: 6, () => {
    keys = ["Ann", "Bo"].map(name => join(name))
    for name in ["Ann", "Bo"] { scenarios.close(name) }

    backlog = "map\n".repeat(each(0, 50, 200))
    last_words = each("", "sco", "watch on\n", "quit\n", "resume 00\n", "x".repeat(300))
    for i in 0..8 {
      _ = send_unread("Ann-{i}", "resume {keys[0]}\n{backlog}{last_words}")
      wait(100ms)
    }

    wait(8s)
    for client in ["Bo", "Bo-again"] { expect can_resume(client, keys[1]) }
  })
}
