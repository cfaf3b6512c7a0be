import cli
import error
import io
import sockets
import ./client { Link }
import ./commands
import ./daemon

// Keeps story time for a tabletop party that has split up.
type Timekeeper =
  | serve(folder: cli.File)                        // run the daemon for the campaign in FOLDER
  | play(folder: cli.File, command: List<Text>)    // send a player's command, or each line of input
  | master(folder: cli.File, command: List<Text>)  // the same, for the game master

Timekeeper is cli.Cli

fn serve(campaign_folder: Path) -> u8 {
  sockets.receive_signals(
    [:int, :term, :hup],
    signals => daemon.run(campaign_folder, signals),
  ) catch e {
    return io.report(1, "timekeeper: {e}")
  }

  0
}

fn talk(connect: fn() -> Link fails error.Error, command: [Text]) -> u8 {
  line = command.join(" ")

  // It's too late to hide this one, but the game master won't go on to show every other.
  if commands.begins_with_secret(line) {
    return io.report(
      2,
      "timekeeper: other users can read a command line, so connect with no command, and then type the secret one",
    )
  }

  var link = connect() catch e {
    return io.report(3, "timekeeper: can't reach the daemon, which may not be running: {e}")
  }

  {
    if command.is_empty() { link.converse() } else { link.ask(line) }
  } catch e {
    return io.report(3, "timekeeper: {e}")
  }

  if link.was_refused { 1 } else { 0 }
}

fn main() -> u8 {
  mode = cli.read<Timekeeper>("timekeeper") catch e { return cli.report(e) }
  match mode {
    :serve(campaign) => serve(campaign.path())
    :play(campaign, command) => talk(() => Link.as_player(campaign.path()), command)
    :master(campaign, command) => talk(() => Link.as_master(campaign.path()), command)
  }
}
