// Lines that are mistyped, too long or not commands at all.
import server/scenarios { write_bytes }
import ../main { with_server }
import ./helpers { last_reply, other_words, send }

with scenarios

test "a wrong key, a stranger's first line or a long line closes the connection" {
  with_server(() => {
    first_line = each("resume 00", "EHLO there", "x".repeat(300))
    _ = write_bytes("stranger", "", 1s)
    reply = write_bytes("stranger", "{first_line}\njoin ann\n", 1s)
    expect reply.bytes().ends_with("Goodbye.\n\n") and reply.is_closed()
    expect send("ann", "join ann").starts_with("Welcome, ann.")
  })
}

test "a later slip is forgiven" {
  with_server(() => {
    expect send("ann", "HELP\r").contains("join NAME")
    expect send("ann", "jion ann") == "Sorry, that isn't a command. Try `help`."
    expect send("ann", "join") == "Sorry, that command takes other words. Try `help`."
    expect send("ann", "join a\u{1b}[2J") == "Sorry, a name is 1 to 16 letters or digits."
    expect send("ann", "quit") == "Goodbye."
  })
}

test "a newcomer who gets their name wrong and then mistypes isn't sent away" {
  with_server(() => {
    expect send("ann", "join Ann Lee") == "Sorry, that command takes other words. Try `help`."
    expect send("ann", "jion ann") == "Sorry, that isn't a command. Try `help`."
  })
}

test "whatever command a client begins with, and however it's answered, a slip is forgiven" {
  with_server(() => {
    for verb in [
      "help", "join", "twig", "chip", "do", "undo", "try", "map", "look", "core", "score", "watch",
      "color",
    ] {
      for at, words in ["", "a1", "z99", "off", "?", "a1 a2"] {
        client = "{verb}-{at}"
        _ = send(client, "{verb} {words}")
        expect send(client, "hlep") == "Sorry, that isn't a command. Try `help`."
      }
    }
  })
}

test "a first command with the wrong words is a slip, and a switch ignores case" {
  with_server(() => {
    for line in ["resume", "resume a b", "water now", "quit now", "watch maybe"] {
      client = line.replace(" ", "-")
      expect send(client, line) == other_words
      expect send(client, "WATCH Off") == "You aren't watching."
      expect send(client, "Color OFF") == "Maps will be plain."
    }
  })
}

test "a line may have 256 bytes, and no more" {
  with_server(() => {
    expect send("guest", "water".pad_end(256)).starts_with("The springs have given")
    expect last_reply("guest", "water".pad_end(257)) == "Sorry, that line is too long. Goodbye."
  })
}
