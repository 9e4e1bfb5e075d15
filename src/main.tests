// Runs the real main on a simulated network, disk and clock. The tests that do so are called
// scenes, and scenes/ has a file of them for each subject. Only stopping the server is tested here.
import server/scenarios { checkpoint, send_sigterm }
import ./scenes/helpers { join }

with scenarios

pub fn with_server(day: Duration = 1m, files: [(Str, [u8])] = [], scenario: fn()) {
  scenarios.run(main, settings: flags(day), files: files, scenario)
}

// Runs a server that has room for just a few connections, and whose days take a second.
pub fn with_small_server(room: Int = 2, scenario: fn()) {
  scenarios.run(() => small_main(room), settings: flags(1s), scenario)
}

fn small_main(room: Int) -> u8 {
  run(listener.Options { ..talk.options, max_connections: room }) catch _ { return 1 }
  0
}

fn flags(day: Duration) -> List<Text> { ["--listen", "127.0.0.1:8090", "--day", "{day}"] }

test "a shutdown doesn't wait for an idle client" {
  with_server(() => {
    _ = join("ann")
    since = checkpoint()
    send_sigterm()
    expect since.exit_codes() == [0]
    expect checkpoint().at - since.at < 1000
  })
}
