import cli
import error
import io
import sockets
import system
import ./client { Link }
import ./commands
import ./daemon

const exit_ok: u8 = 0
const exit_failed: u8 = 1     // A command was refused, or the daemon couldn't start or save.
const exit_bad_usage: u8 = 2  // `cli.report` gives this too.
const exit_no_daemon: u8 = 3  // It couldn't be reached, or went away.

// Keeps story time for a tabletop party that has split up.
type Timekeeper =
  | serve(folder: cli.File)                      // run the daemon for the campaign in FOLDER
  | play(folder: cli.File, command: cli.Rest)    // send a player's command, or each line of input
  | master(folder: cli.File, command: cli.Rest)  // the same, for the game master

Timekeeper is cli.Cli

fn Timekeeper.campaign(self) -> cli.File {
  match self {
    :serve(folder) | :play(folder, _) | :master(folder, _) => folder
  }
}

// A Rest ends the options at FOLDER, but they have to work as far as the command's first word. So
// the head of the command line, up to the argument after FOLDER, is read again as this.
type Head =
  | play(folder: Text, command: List<Text>)    // send a player's command, or each line of input
  | master(folder: Text, command: List<Text>)  // the same, for the game master

Head is cli.Cli

fn command_words(after_folder: [Text]) -> List<Text> {
  if after_folder.is_empty() { return [] }
  arguments = Env.args().map(argument => argument.text())
  tail = after_folder[1..]
  match cli.parse<Head>("timekeeper", arguments[..arguments.size - tail.size]) {
    :play(_, first) | :master(_, first) => first + tail
  }
}

fn serve(campaign_folder: Path) -> u8 {
  sockets.receive_signals(
    [:int, :term, :hup],
    signals => daemon.run(campaign_folder, signals),
  ) catch e {
    return io.report(exit_failed, "timekeeper: {e}")
  }

  exit_ok
}

fn talk(connect: fn() -> Link fails error.Error, after_folder: cli.Rest) -> u8 {
  command = command_words(after_folder.texts()) catch e { return cli.report(e) }
  line = command.join(" ")

  // It's too late to hide this one, but the game master won't go on to show every other.
  if commands.begins_with_secret(line) {
    return io.report(
      exit_bad_usage,
      "timekeeper: other users can read a command line, so connect with no command, and then type the secret one",
    )
  }

  var link = connect() catch e {
    return io.report(
      exit_no_daemon,
      "timekeeper: can't reach the daemon, which may not be running: {e}",
    )
  }

  {
    if command.is_empty() { link.converse() } else { link.ask(line) }
  } catch e {
    return io.report(exit_no_daemon, "timekeeper: {e}")
  }

  if link.was_refused { exit_failed } else { exit_ok }
}

// The limits in package.stet allow no socket in a folder whose path begins with @, which is how an
// abstract socket is written.
fn refuse_at_sign(path: Str) -> u8 {
  shown = system.unquoted_line(path)
  io.report(exit_bad_usage, "timekeeper: a folder's path can't begin with @, so write ./{shown}")
}

fn main() -> u8 {
  mode = cli.read<Timekeeper>("timekeeper") catch e { return cli.report(e) }
  campaign = mode.campaign()
  if campaign.text().starts_with("@") { return refuse_at_sign(campaign.text()) }
  match mode {
    :serve(_) => serve(campaign.path())
    :play(_, command) => talk(() => Link.as_player(campaign.path()), command)
    :master(_, command) => talk(() => Link.as_master(campaign.path()), command)
  }
}
