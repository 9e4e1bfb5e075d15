// Who may stay silent, or read slowly, on a server that has room.
import server/scenarios { wait, write_bytes }
import ../main { with_server, with_small_server }
import ../maps
import ./helpers { join, listen, send, send_and_read_slowly, send_unread }

with scenarios

test "a silent guest is sent away, but not a player or a watcher" {
  with_server(() => {
    _ = join("ann")
    _ = send("watcher", "watch on")
    _ = send("guest", "help")
    wait(31m)
    expect send("guest", "") == "Sorry, you've been silent too long. Goodbye."
    expect send("watcher", "").contains("Season 1, day 31 of")
    expect send("ann", "twig a1").starts_with("At dawn")
  })
}

test "a silent player is sent away as a guest is, once their season is gone" {
  with_server(day: 10s, () => {
    _ = join("ann")
    while not send("guest", "score").starts_with("Season 2") { wait(1m) }
    wait(31m)
    expect send("ann", "") == "Sorry, you've been silent too long. Goodbye."
  })
}

test "however a client came to be there, it stays just while it has a spring or is watching" {
  with_server(day: 10s, () => {
    key = join("ann")
    var stays = List<(Text, Bool, Bool)>()
    for login in ["help", "join bo", "resume {key}"] {
      for watching in ["score", "watch on", "watch on\nwatch off"] {
        client = "client-{stays.size}"
        has_spring = send(client, login).starts_with("Welcome")
        _ = send(client, watching)
        stays.push((client, has_spring, watching == "watch on"))
      }
    }

    // Watchers have to read their maps, so everyone listens, but nobody sends anything.
    var gone = Set<Text>()
    for minute in 1..=100 {
      wait(1m)
      for (client, has_spring, is_watching) in stays {
        if not gone.has(client) and write_bytes(client, "", 1ms).is_closed() { gone.add(client) }

        // The next season opens in minute 63.
        if minute == 60 { expect gone.has(client) == not (has_spring or is_watching) }
        if minute == 100 { expect gone.has(client) == not is_watching }
      }
    }
  })
}

test "a server with room answers every line of a backlog that's read slowly" {
  with_small_server(room: 3, () => {
    _ = join("ann")
    expect send_and_read_slowly("map\n".repeat(300), 4000).count(maps.legend) == 300
  })
}

// The system reports a client's reading in large steps, so a slow reader seems to stall like this.
test "a server with room answers every line, even if the guest's reading stalls" {
  with_server(() => {
    early = send_unread("guest", "map\n".repeat(200))
    wait(each(5s, 15s, 55s))
    expect (early + listen("guest")).count(maps.legend) == 200
  })
}
