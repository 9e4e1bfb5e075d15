// The maps that are sent at dawn, and the 32 places for guests who watch.
import tasks
import server/scenarios { wait, write_bytes }
import ../main { with_server }
import ../maps
import ./helpers { can_watch, is_map, join, listen, no_place, send, send_and_read_slowly }

with scenarios

test "a watcher gets one map at each dawn, until it stops" {
  with_server(() => {
    _ = join("ann")
    expect send("guest", "watch on").starts_with("Season 1, day 0 of")
    _ = send("ann", "twig a1")
    expect send("guest", "") == ""

    wait(1m)
    pushed = send("guest", "")
    expect pushed.starts_with("Season 1, day 1 of") and pushed.count("Season") == 1
    expect not pushed.contains("\u{1b}")

    expect send("guest", "color on") == "Maps will be in color."
    wait(1m)
    expect send("guest", "").contains("\u{1b}[")
    expect send("guest", "watch off") == "You aren't watching."
    wait(1m)
    expect send("guest", "") == ""
  })
}

test "a watcher who stops reading holds nobody up" {
  with_server(() => {
    _ = join("ann")
    _ = send("stuck", "color on\nwatch on")
    wait(20m)
    expect send("ann", "score").starts_with("Season 1, day 20 of")
  })
}

test "a watcher who reads more slowly than the days pass is still answered" {
  with_server(day: 100ms, () => {
    _ = join("ann")
    heard = send_and_read_slowly("color on\nwatch on\n", 2000, later: "quit\n")
    expect heard.ends_with("Goodbye.\n\n")
  })
}

// ## Places

// Returns the names of their connections.
fn add_watchers(count: Size) -> List<Text> {
  watchers = List.filled_by(count, i => "watcher-{i}")
  for watcher in watchers { expect can_watch(watcher) }
  watchers
}

test "32 guests can watch, each counts once, and a player needs no place" {
  with_server(() => {
    watchers = add_watchers(32)
    expect can_watch(watchers[0])
    expect not can_watch("Ann")
    expect is_map(send("Ann", "map"))
    _ = join("Ann")
    expect can_watch("Ann")
    expect not can_watch("late")
  })
}

test "a place is freed when its watcher stops, quits, hangs up, is sent away or joins" {
  with_server(() => {
    watchers = add_watchers(32)
    _ = send(watchers[0], "watch off")
    _ = send(watchers[1], "quit")
    scenarios.close(watchers[2])
    _ = send(watchers[3], "x".repeat(300))
    _ = send(watchers[4], "join Ann")
    for i in 0..6 { expect can_watch("late-{i}") == (i < 5) }
  })
}

test "a place is freed when its watcher is dropped for not reading, or for half a line" {
  with_server(day: 1s, () => {
    watchers = add_watchers(32)
    if each(true, false) {
      _ = join("ann")  // Days begin to pass, and nobody reads their maps.
    } else {
      for watcher in watchers { _ = write_bytes(watcher, "sco", 1ms) }
    }

    expect not can_watch("early")
    wait(3m)
    for i in 0..33 { expect can_watch("late-{i}") == (i < 32) }
  })
}

test "when five guests ask for the last place at once, one gets it" {
  with_server(() => {
    _ = add_watchers(31)
    answers = simulate(only: [], () => tasks.map_index(5, i => can_watch("late-{i}")))
    expect answers.count(has_place => has_place) == 1
  })
}

test "when a season opens, a player who was watching needs a place, or is refused once" {
  with_server(day: 10s, () => {
    names: List<Text> = ["Ann", "Bo"]
    for name in names {
      _ = join(name)
      expect can_watch(name)
    }

    // Everyone reads their maps until the season is over.
    guests = add_watchers(31)
    while not send("guest", "score").starts_with("Season 1 is over.") {
      wait(1m)
      for client in names + guests { _ = listen(client) }
    }

    wait(3m)
    for guest in guests { expect listen(guest).count("Season 2") == 1 }
    heard = names.map(name => listen(name))
    refused = heard.find_where(text => text.ends_with(no_place)) else panic("nobody was refused")
    for seat, text in heard {
      expect (text.count("Sorry"), text.count("Season 2"))
        == if seat == refused { (1, 0) } else { (0, 1) }
    }

    _ = join("Cy")
    wait(1m)
    expect listen(names[1 - refused]).starts_with("Season 2, day 1 of")
    expect listen(names[refused]) == ""
    _ = join(names[refused])
    wait(1m)
    expect listen(names[refused]) == ""
  })
}

type Visitor = Int where 0 <= it < 4
type Action = watch_on | watch_off | join | bad_join | resume | bad_key | quit | hang_up | long_line
type Actions = List<(Visitor, Action)> where it.size <= 16

data Visit { is_player: Bool = false, is_watching: Bool = false }

fn is_watching_guest(visit: Visit) -> Bool { visit.is_watching and not visit.is_player }

test "whatever visitors do, a guest can watch just while fewer than 32 do" (actions: Actions) {
  with_server(day: 10m, () => {
    key = join("ann")

    // The first two visitors begin with the last two places.
    others = add_watchers(30)
    var visits = List.filled_by(4, i => Visit { is_watching: can_watch("visitor-{i}") })
    for step, (visitor, action) in actions {
      client = "visitor-{visitor}"
      has_room = others.size + visits.count(is_watching_guest) < 32
      edit visit = visits[visitor]
      match action {
        :watch_on => {
          visit.is_watching = visit.is_watching or visit.is_player or has_room
          expect can_watch(client) == visit.is_watching
        }
        :watch_off => {
          _ = send(client, "watch off")
          visit.is_watching = false
        }
        :join => if send(client, "join p{step}").starts_with("Welcome") { visit.is_player = true }
        :bad_join => expect send(client, "join ann").starts_with("Sorry")
        :resume => visit.is_player = send(client, "resume {key}").starts_with("Welcome")
        :bad_key => _ = send(client, "resume 00")
        :quit => _ = send(client, "quit")
        :hang_up => _ = write_bytes(client, "sco", 1ms)
        :long_line => _ = send(client, "x".repeat(300))
      }

      if action is :bad_key | :quit | :hang_up | :long_line {
        scenarios.close(client)
        visit = Visit {}
      }
    }

    taken = others.size + visits.count(is_watching_guest)
    for i in 0..3 { expect can_watch("late-{i}") == (taken + i < 32) }
    wait(10m)
    for i, visit in visits { expect is_map(listen("visitor-{i}")) == visit.is_watching }
  })
}
