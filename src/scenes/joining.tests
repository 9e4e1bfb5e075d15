// Taking a spring, coming back to it, and keeping its key secret.
import tasks
import server/scenarios { power_loss, set_disk_fault, start, wait }
import ../main { with_server }
import ./helpers { join, key_in, last_reply, listen, send }

with scenarios

test "a player joins, and comes back with the key after a power failure" {
  with_server(() => {
    _ = join("ann")
    key = join("bo")
    expect send("bo", "join again") == "Sorry, you already tend a spring."

    power_loss()
    start([])
    expect send("later", "join Ann").starts_with("Sorry, someone already has that name.")
    expect send("later", "resume {key}").starts_with("Welcome, bo. You tend the jade spring (J)")
  })
}

test "a name may have 16 letters, and a key doesn't ignore case" {
  with_server(() => {
    name = "a".repeat(16)
    expect send("ann", "join {name}a") == "Sorry, a name is 1 to 16 letters or digits."
    welcome = send("ann", "join {name}")
    expect welcome.starts_with("Welcome, {name}.")

    _ = listen("other")
    expect last_reply("other", "resume {key_in(welcome).upper_ascii()}")
      == "Sorry, that key doesn't open a spring this season. Goodbye."
  })
}

test "when seven people join at once, six get a spring each" {
  with_server(() => {
    replies = simulate(only: [], () => tasks.map_index(7, i => send("client-{i}", "join p{i}")))
    for color in ["rust", "jade", "gold", "blue", "plum", "teal"] {
      expect replies.count(reply => reply.contains("the {color} spring")) == 1
    }

    expect replies.count(reply => reply.starts_with("Sorry, every spring is taken")) == 1
  })
}

test "a join that can't be saved isn't confirmed, and can be tried again" {
  with_server(() => {
    _ = join("ann")
    set_disk_fault(:full)
    expect send("bo", "join bo") == "Sorry, the server can't save that now. Try again later."
    set_disk_fault(:ok)
    expect send("bo", "join bo").starts_with("Welcome, bo. You tend the jade spring")
  })
}

test "whatever fails, a join that got a reply and took a spring can be resumed" {
  with_server(() => {
    _ = send("ann", "help")
    reply = simulate(() => send("ann", "join ann"))

    has_spring = send("guest", "score").contains("rust ann")
    expect has_spring or not reply.starts_with("Welcome")
    was_answered = reply != "" and reply != "Sorry, the server is stopping. Goodbye."
    if has_spring and was_answered {
      expect send("later", "resume {key_in(reply)}").starts_with("Welcome, ann.")
    }
  })
}

test "a connection that resumes another key spends only that player's effort" {
  with_server(() => {
    _ = join("ann")
    expect send("ann", "resume {join("bo")}").starts_with("Welcome, bo.")
    _ = send("ann", "twig a1")
    score = send("guest", "score")
    expect score.lines()[1].contains("ann") and score.lines()[1].ends_with("4 effort")
    expect score.lines()[2].contains("bo") and score.lines()[2].ends_with("3 effort")
  })
}

// Returns Ann's key, and all that a guest and a rival are told while she plays.
fn overhear(refused_joins: Int) -> (Text, List<Text>) {
  var key = "", heard = List<Text>()
  with_server(() => {
    _ = join("bo")

    // A refused join uses up a random key, so this changes only the one that Ann gets.
    for attempt in 0..2 {
      _ = send("ann", if attempt < refused_joins { "join bo" } else { "help" })
    }

    key = join("ann")
    _ = send("ann", "twig o1")
    wait(1m)
    _ = send("ann", "chip o2")
    lines = [
      "help",
      "map",
      "score",
      "water",
      "look o1",
      "core o1",
      "join ann",
      "join",
      "twig o2",
      "chip a1",
      "try 9",
      "try 9 twig k4",
      "do twig k4 twig o2",
      "undo o2",
      "undo a1",
      "jion",
      "color on",
      "watch on",
      "watch off",
      "resume {key[..key.size - 1]}",
    ]
    for outsider in ["guest", "bo"] {
      for line in lines { heard.push(send(outsider, line)) }
    }
  })

  (key, heard)
}

test "nothing that others are told depends on a player's key" {
  (key, heard) = overhear(0)
  (other_key, other_heard) = overhear(2)
  expect key != other_key and key.size == 32
  expect heard == other_heard and not heard.has("")
  expect heard.last() == "Sorry, that key doesn't open a spring this season. Goodbye."
}
