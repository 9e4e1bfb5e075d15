// The first game in README.md runs as it's shown.
import server/scenarios { wait }
import ../main { with_server }
import ./helpers { drawing_in, key_in, send }

with scenarios

const readme: [u8] = embed "../../README.md"

test "a newcomer who takes a minute over each line gets the replies that README.md shows" {
  page = readme.utf8_lossy()
  lines = page.lines().filter_map(line => line.strip_prefix("    > "))
  expect page.contains("--day 10m") and lines.size >= 4

  with_server(day: 10m, () => {
    for line in lines {
      var reply = send("Ann", line)
      if line.starts_with("join") { reply = reply.replace(key_in(reply), "KEY") }
      if line.starts_with("try") {
        reply = reply.replace(drawing_in(reply), "(the map and its legend)")
      }

      expect page.contains("    > {line}\n    {reply.replace("\n", "\n    ")}\n\n")
      wait(1m)
    }
  })
}
