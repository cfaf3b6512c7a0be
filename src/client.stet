// A terminal's end of a socket. It sends commands, and prints replies and news as they come.
import error
import io
import net
import streams
import system
import tasks
import ./folder
import ./protocol

pub type Link {
  connection: net.Conn,
  lines: streams.LineReader = streams.LineReader.new(system.no_limit),
  pub readonly was_refused: Bool = false,
  session_is_over: Bool = false,
}

pub fn Link.as_player(campaign_folder: Path) -> Link {
  Link { connection: net.connect_at(folder.players_socket(campaign_folder)) }
}

pub fn Link.as_master(campaign_folder: Path) -> Link {
  connection = net.connect_at(folder.master_socket(campaign_folder))
  error.check(folder.peer_is_this_user(connection), "another user is listening there")
  Link { connection }
}

// Sends one command, and prints what arrives until its reply has ended.
pub fn Link.ask(edit self, command: [u8]) {
  error.check(not command.has('\n'), "a command has to be one line")

  // A daemon that has hung up may have said why, so go on to read that.
  @connection.add(concat([command, "\n"])) catch error.Error { cause: :gone, .. } {}
  while @next_line() is some(line) {
    @show(line)
    if line == protocol.accepted or line.starts_with(protocol.refusal_prefix) { return }
  }

  fail error.other("the daemon hung up without answering")
}

// Sends each line of standard input, until that or the session ends.
pub fn Link.converse(edit self) {
  if Terminal.is_terminal(:input) { @ask("status") }
  var input = io.stdin()
  loop {
    command = tasks.cancel_when_with(
      edit self,
      () => input.read_line(),
      (edit link) => link.show_news(),
    ) catch io.Error { reason: :canceled, .. } {
      if @session_is_over { return }
      fail error.other("the daemon hung up")
    }

    @ask(command else return)
  }
}

// Returns when the task is canceled or the connection ends.
fn Link.show_news(edit self) {
  while @next_line() is some(line) { @show(line) }
}

// Returns none if the task is canceled, or the connection has ended in any way.
fn Link.next_line(edit self) -> Text? {
  has_line = @connection.next_line(edit @lines) catch _ { false }
  if has_line { @lines.line().utf8_lossy() } else { none }
}

fn Link.show(edit self, line: Str) {
  if line == protocol.news_prefix + protocol.goodbye { @session_is_over = true }
  if line.starts_with(protocol.refusal_prefix) { @was_refused = true }
  if line != protocol.accepted { Console.print(line) }
}
