// A campaign's folder. Its permissions decide who can reach each socket.
import error
import file_details
import io
import net
import unix

pub const story_name = "story.json"  // in the private folder

// These names are written in place, so that the compiler can check each path against the limits.
pub fn players_socket(folder: Path) -> Path { "{folder}/players.sock" }
pub fn master_socket(folder: Path) -> Path { "{private_folder(folder)}/master.sock" }

fn private_folder(folder: Path) -> Path { "{folder}/private" }

// A campaign's folders, which stay the same ones even if they're moved. The lock keeps other
// daemons out. The system releases it however this process ends, so it's never left stale.
pub data Home { top: io.Folder, private: io.Folder, lock: io.Lock }

// Makes the folder if it's new.
pub fn occupy(folder: Path) -> Home {
  // To make a folder whose path ends in `.` or `..` is an error, even if it's there.
  if not io.exists(folder) {
    file_details.make_folder(folder, 0o750) catch io.Error { reason: :exists, .. } {}
  }

  io.make_private_folders(private_folder(folder))
  lock = io.lock("{private_folder(folder)}/lock", 0s) catch io.Error { reason: :busy, .. } {
    fail error.other("another daemon is keeping this campaign's time")
  }

  // A save keeps the file's mode, and a restored backup may have any.
  private = io.Folder.open_to_edit(private_folder(folder))
  if private.exists(story_name) { file_details.set_metadata(private, story_name, mode: 0o600) }
  Home { top: io.Folder.open_to_edit(folder), private, lock }
}

// Anyone who may enter the campaign's folder may play.
pub fn listen_for_players(folder: Path) -> net.Conn {
  listener = net.listen_at(players_socket(folder))
  file_details.chmod(players_socket(folder), 0o666)
  listener
}

pub fn listen_for_master(folder: Path) -> net.Conn { net.listen_at(master_socket(folder)) }

// Both ends of the master's socket ask this, in case someone has opened up the private folder.
pub fn peer_is_this_user(connection: net.Conn) -> Bool {
  Sockets.peer_credentials(connection) is :known(peer) and peer.user == Process.user()
}

// `top` was opened at `folder`. That path may lead elsewhere by now, so it only gives the names.
pub fn remove_sockets(top: io.Folder, folder: Path) {
  top.remove(name_of(players_socket(folder)))
  top.remove("{name_of(private_folder(folder))}/{name_of(master_socket(folder))}")
}

fn name_of(path: Path) -> Text { path.name()?.text() else panic("these paths end in a name") }
