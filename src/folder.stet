// A campaign's folder. Its permissions decide who can reach each socket.
import error
import file_details
import io
import net
import unix

pub fn players_socket(folder: Path) -> Path { "{folder}/players.sock" }
pub fn master_socket(folder: Path) -> Path { "{private_folder(folder)}/master.sock" }
pub fn story_file(folder: Path) -> Path { "{private_folder(folder)}/story.json" }

fn private_folder(folder: Path) -> Path { "{folder}/private" }

// Makes the folder if it's new, and keeps other daemons out until the result is dropped. The system
// releases the lock however this process ends, so it's never left stale.
pub fn occupy(folder: Path) -> io.Lock {
  file_details.make_folder(folder, 0o750) catch io.Error { reason: :exists, .. } {}
  io.make_private_folders(private_folder(folder))
  io.lock("{private_folder(folder)}/lock", 0s) catch io.Error { reason: :busy, .. } {
    fail error.other("another daemon is keeping this campaign's time")
  }
}

// Anyone who may enter the campaign's folder may play.
pub fn listen_for_players(folder: Path) -> net.Conn {
  listener = net.listen_at(players_socket(folder))
  file_details.chmod(players_socket(folder), 0o666)
  listener
}

pub fn listen_for_master(folder: Path) -> net.Conn { net.listen_at(master_socket(folder)) }

// Both ends of the master's socket ask this, in case someone has opened up the private folder.
pub fn peer_is_this_user(connection: net.Conn) -> Bool {
  Sockets.peer_credentials(connection) is :known(peer) and peer.user == Process.user()
}

pub fn remove_sockets(folder: Path) {
  io.remove(players_socket(folder))
  io.remove(master_socket(folder))
}
