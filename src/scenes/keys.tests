// A key works on four connections at most.
import tasks
import server/scenarios { set_disk_fault, wait, write_bytes }
import ../main { with_server }
import ./helpers {
  can_resume, is_answered, join, listen, moves_due, nothing_due, send, send_unread,
}

with scenarios

const key_overused = "Sorry, your key is in use on too many connections. Goodbye."

// Whether all that has arrived is that goodbye, and the connection is closed.
fn is_displaced(client: Str) -> Bool {
  last = write_bytes(client, "", 1ms)
  last.is_closed() and last.bytes().utf8_lossy() == "{key_overused}\n\n"
}

test "a key's fifth connection ends its oldest" {
  with_server(() => {
    key = join("Ann")
    _ = join("Bo")
    _ = send("Ann", "watch on")
    for client in ["second", "third", "fourth", "fourth"] { expect can_resume(client, key) }
    for client in ["Ann", "second", "third", "fourth"] { expect is_answered(client) }
    expect can_resume("fifth", key)
    expect is_displaced("Ann")

    _ = send("third", "quit")
    expect can_resume("sixth", key)
    for client in ["Bo", "second", "fourth", "fifth", "sixth"] { expect is_answered(client) }
  })
}

type Holder = Int where 0 <= it < 7
type KeyAction = resume_ann | resume_bo | bad_key | quit | hang_up | long_line
type KeyActions = List<(Holder, KeyAction)> where it.size <= 24

test "whatever connections do, each key keeps just the four that took it last" (
  actions: KeyActions,
) {
  with_server(() => {
    keys = [join("c0"), join("c1")]
    for holder in 2..5 { expect can_resume("c{holder}", keys[0]) }

    // For each key, from the connection that has had it longest.
    var holders: List<List<Holder>> = [[0, 2, 3, 4], [1]]

    // In the end everyone takes Ann's key, which shows the order that it was held in.
    for (holder, action) in actions + List.filled_by(7, i => (Holder(i), KeyAction.resume_ann)) {
      client = "c{holder}"
      seat = if action is :resume_ann { 0 } else { 1 }
      match action {
        :resume_ann | :resume_bo => {
          expect can_resume(client, keys[seat])
          if holders[seat].has(holder) { continue }
        }
        :bad_key => expect not can_resume(client, "00")
        :quit => expect send(client, "quit") == "Goodbye."
        :hang_up => _ = write_bytes(client, "sco", 1ms)
        :long_line => _ = send(client, "x".repeat(300))
      }

      for edit own in holders { own.retain(other => other != holder) }
      if action is :resume_ann | :resume_bo {
        holders[seat].push(holder)
      } else {
        scenarios.close(client)
      }

      if holders[seat].size > 4 {
        oldest = "c{holders[seat].remove(0)}"
        expect is_displaced(oldest)
        scenarios.close(oldest)
      }
    }

    for holder in holders[0] + holders[1] {
      expect send("c{holder}", "undo A1") == nothing_due("A1")
    }
  })
}

test "a connection that loses its key finishes the command that it began, and begins no other" {
  with_server(() => {
    key = join("Ann")
    set_disk_fault(:slow(each(1s, 4s)))
    _ = send_unread("Ann", "twig A1\ntwig A2\nresume {key}\n")
    for i in 0..4 { expect can_resume("Ann-{i}", key) }

    wait(10s)
    expect listen("Ann")
      == "At dawn you'll lay a twig at A1. You have 3 effort left.\n\n{key_overused}"
    expect moves_due() == "t A1"
    for i in 0..4 { expect is_answered("Ann-{i}") }
  })
}

// A forecast first waits for the earlier replies to be read, and the key is lost during that wait.
test "a connection that loses its key still gets the forecast that it began" {
  with_server(() => {
    key = join("Ann")
    early = send_unread("Ann", "try 1 twig A1\n".repeat(100))
    for i in 0..4 { expect can_resume("Ann-{i}", key) }

    heard = early + listen("Ann")
    expect heard.count("Forecast") < 100 and heard.count("Sorry") == 1
    expect heard.ends_with("You lose: nothing\n\n{key_overused}")
  })
}

test "when seven connections resume at once, all are welcomed and four stay" {
  with_server(() => {
    key = join("Ann")
    _ = send_unread("Ann", "sco")
    replies = simulate(only: [], () => tasks.map_index(7, i => send("Ann-{i}", "resume {key}")))
    expect replies.all(reply => reply.starts_with("Welcome, Ann."))
    expect is_displaced("Ann")

    was_told = List.filled_by(7, i => replies[i].ends_with(key_overused) or is_displaced("Ann-{i}"))
    expect was_told.count(is_out => is_out) == 3
  })
}
