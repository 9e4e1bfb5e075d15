// Dawns and seasons, and what they leave on the hillside.
import server/scenarios { checkpoint, power_loss, set_disk_fault, start, wait }
import ../main { with_server }
import ./helpers { join, send }

with scenarios

test "days pass once somebody joins, and go on from where a crash left them" {
  with_server(() => {
    wait(3m)
    expect send("guest", "score") == "Season 1 begins when somebody joins."
    _ = join("ann")
    wait(12m)
    map = send("guest", "map")
    expect map.starts_with("Season 1, day 12 of 360.") and map.contains("Rv")
    expect send("guest", "water").contains("1,200 litres")

    power_loss()
    wait(5m)
    start([])
    expect send("later", "map") == map
    wait(1m)
    expect send("later", "score").starts_with("Season 1, day 13 of 360.")
  })
}

test "a day that can't be saved doesn't happen, and the next one does" {
  with_server(() => {
    _ = join("ann")
    set_disk_fault(:full)
    wait(2m)
    expect send("ann", "score").starts_with("Season 1, day 0 of 360.")
    set_disk_fault(:ok)
    wait(1m)
    expect send("ann", "score").starts_with("Season 1, day 1 of 360.")
  })
}

test "anyone can look at a spot and take its core" {
  with_server(() => {
    expect send("guest", "look k1").starts_with("K1 is bare rock, ")
    _ = join("ann")
    wait(15m)
    expect send("guest", "look k1").contains("It's crossed by 100 litres a day, running south.")
    expect send("guest", "core k1").contains(" mm  rust stone from ann, day")
  })
}

test "after a season, every spring is free and old keys open nothing" {
  with_server(day: 1s, () => {
    key = join("ann")
    wait(362s)
    expect send("ann", "score").starts_with("Season 1 is over. The winner is ann, with ")
    expect send("ann", "twig a1").starts_with("Sorry, this season is over.")
    expect send("bo", "join bo").starts_with("Sorry, this season is over.")

    wait(20s)
    expect send("bo", "score").starts_with("Season 2 begins when somebody joins.\nLast season:")
    expect send("bo", "join bo").starts_with("Welcome, bo. You tend the rust spring")
    expect send("ann", "twig a1").starts_with("Sorry, you have no spring.")
    expect send("ann", "join ann").starts_with("Welcome, ann. You tend the jade spring")
    expect send("old", "resume {key}").starts_with("Sorry, that key doesn't open a spring")
  })
}

// ## The first dawn

// Waits until the scene's clock shows this many milliseconds.
fn wait_until(time: Int) { wait(Duration.from_ms(time - checkpoint().at)) }

test "the first dawn comes a whole day after the first join, and a later join doesn't move it" {
  with_server(day: 5s, () => {
    wait(4700ms)
    joined_at = checkpoint().at
    _ = join("Ann")
    _ = send("Ann", "twig K4")
    wait_until(joined_at + 3000)
    _ = join("Bo")
    wait_until(joined_at + 4000)
    expect send("Ann", "undo K4") == "You won't lay a twig at K4. You have 4 effort left."
    wait_until(joined_at + 6000)
    expect send("Ann", "score").starts_with("Season 1, day 1 of")
  })
}

type Opening = first_season | next_season | after_restart | after_unsaved_join
type Tenths = Int where 0 <= it <= 40

test "however and whenever a season opens, its first dawns are a day and two days after that" (
  opening: Opening,
  before_first_join: Tenths,
  before_second_join: Tenths,
) {
  set_time_limit(120s)
  with_server(day: 5s, () => {
    match opening {
      :first_season => {}
      :next_season => {
        _ = join("Cy")
        wait(5s * 370, jumps: 400)
        while not send("Cy", "score").starts_with("Season 2") { wait(100ms) }
      }
      :after_restart => {
        scenarios.kill()
        start([])
      }
      :after_unsaved_join => {
        set_disk_fault(:full)
        expect send("Cy", "join Cy").starts_with("Sorry, the server can't save")
        set_disk_fault(:ok)
        wait(2s)
      }
    }

    wait(100ms * before_first_join)
    joined_at = checkpoint().at
    _ = join("Ann")
    wait(100ms * before_second_join)
    _ = join("Bo")
    for (since_join, day) in [(4900, 0), (5100, 1), (9900, 1), (10_100, 2)] {
      wait_until(joined_at + since_join)
      expect send("Ann", "score").contains(", day {day} of")
    }
  })
}

test "a season whose opening was hard to save still has a whole day 0" {
  with_server(() => {
    _ = join("Cy")
    wait(1m * 374 + 30s, jumps: 400)
    set_disk_fault(each(:full, :error, :slow(70s)))
    wait(32s)
    set_disk_fault(:ok)
    while not send("Ann", "join Ann").contains("Welcome") { wait(10s) }

    wait(58s)
    expect send("Ann", "score").starts_with("Season 2, day 0 of")
  })
}
