// These tests, and those in scenes/, run the real main on a simulated network and clock. Here are
// the helpers that they share, and the tests of starting up.
import server/scenarios { run_command, write_bytes }

// Starts a fresh server, with these options after its address.
pub fn with_server(options: Str = "", scenario: fn()) {
  scenarios.run(main, settings: "--listen 127.0.0.1:8090 {options}".words().list(), scenario)
}

// Sends text on the named connection, which stays open, and returns what arrives within a second.
pub fn send(connection: Str, text: Str) -> Text {
  write_bytes(connection, text, 1s).bytes().utf8_lossy()
}

test "a server that can't start says so in its exit code" with scenarios {
  with_server(() => {
    expect run_command("--listen nowhere").exit_code == 2
    expect run_command("--listen 127.0.0.1:8090").exit_code == 1  // The port is taken.
  })
}

test "a window that isn't digits from 1 to a billion is a bad option" with scenarios {
  scenarios.run(main, autostart: false, () => {
    size = each("0", "ten", "1000000001", "+5", "-5", "1.5", "1_000", "''", "")
    earlier_listens = Net.listen.calls.size  // The scene has its own.
    expect run_command("--listen 127.0.0.1:8090 --window {size}").exit_code == 2
    expect Net.listen.calls.size == earlier_listens
  })
}

test "--smooth takes no value" with scenarios {
  scenarios.run(main, autostart: false, () => {
    option = each("--smooth 3", "--smooth true", "--smooth=3", "--smooth=true", "--smooth=false")
    earlier_listens = Net.listen.calls.size  // The scene has its own.
    expect run_command("--listen 127.0.0.1:8090 {option}").exit_code == 2
    expect Net.listen.calls.size == earlier_listens
  })
}
