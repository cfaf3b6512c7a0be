import cli
import io
import sockets
import ./daemon

// Keeps story time for a tabletop party that has split up.
type Timekeeper =
  | serve(folder: cli.File)  // run the daemon for the campaign in FOLDER

Timekeeper is cli.Cli

fn serve(campaign_folder: Path) -> u8 {
  sockets.receive_signals(
    [:int, :term, :hup],
    signals => daemon.run(campaign_folder, signals),
  ) catch e {
    return io.report(1, "timekeeper: {e}")
  }

  0
}

fn main() -> u8 {
  mode = cli.read<Timekeeper>("timekeeper") catch e { return cli.report(e) }
  match mode {
    :serve(campaign) => serve(campaign.path())
  }
}
