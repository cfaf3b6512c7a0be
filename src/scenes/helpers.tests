// The tests in this folder run the real main on a simulated machine, with a campaign in camp/.
import net
import server/scenarios { HostProcess, becomes_true, main_host, run_command, start_command }
import /src/main { with_machine }

pub const players_socket: Path = "camp/players.sock"
pub const master_socket: Path = "camp/private/master.sock"
pub const story_file = "camp/private/story.json"

pub fn start_daemon(home: Path = "camp") -> HostProcess {
  process = start_command("serve {home.display()}")
  expect becomes_true(5s, () => process.stderr() == "ready\n")
  process
}

pub fn with_daemon(scene: fn(HostProcess)) { with_machine(() => scene(start_daemon())) }

// Returns a player's client, once it's connected.
pub fn start_player() -> HostProcess {
  player = start_command("play camp")
  scenarios.wait(1s)
  player
}

// Types the lines into the game master's client, and returns all that it prints.
pub fn as_master(lines: Str) -> Text { run_command("master camp", input: "{lines}\n").stdout }

// Runs the program, which has to succeed.
pub fn first_line_of(arguments: Str) -> Text {
  answer = run_command(arguments)
  expect answer.exit_code == 0
  answer.stdout.cut('\n').0
}

pub fn connect(socket: Path = players_socket) -> net.Conn {
  main_host().run_function(() => net.connect_at(socket) catch e { panic("{e}") })
}

pub fn read_to_end(connection: net.Conn) -> Text {
  var received = List<u8>()
  while (connection.next() catch e { panic("{e}") }) is some(chunk) { received.append(chunk) }
  received.utf8_lossy()
}

// Sends the bytes straight to a socket, and returns all that comes back.
pub fn exchange(bytes: [u8], socket: Path = players_socket) -> Text {
  connection = connect(socket)
  connection.add(bytes) catch e { panic("{e}") }
  Net.shutdown(connection)
  read_to_end(connection)
}

pub const split_party = "add party ann bo cy\nsplit scouts cy"

// Gives the party ann and bo, and then returns a player's terminal that has heard nothing yet.
pub fn seat_the_party() -> HostProcess {
  expect run_command("master camp add party ann bo").exit_code == 0
  start_player()
}

pub const opening_status = "party is at 0:00\n  ann\n  bo\nNext to play is party, at 0:00.\n"

pub fn expect_nothing_to_have_happened(listener: HostProcess) {
  expect run_command("master camp status").stdout == opening_status
  scenarios.wait(1s)
  expect listener.stdout() == ""
}
