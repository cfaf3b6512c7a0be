// The tests in this folder give commands straight to a session, on a fake disk. In a transcript, a
// line that begins with > is a player's command, one that begins with GM> is the game master's, and
// the lines below it are the reply.
import io
import system { FakeDisk }
import /src/session { Session }
import /src/viewer { Viewer }
import /src/words

with Fs, Disk, FileInfo, FileControl = FakeDisk.new()

// Opens whatever campaign is on the disk.
pub fn open_session() -> Session {
  Session.open(io.Folder.open_to_edit(".")) catch e { panic("{e}") }
}

pub fn new_session() -> Session {
  Fs.files.clear()
  open_session()
}

pub fn session_from(saved: Str) -> Session {
  Fs.files["story.json"] = copy saved.bytes
  open_session()
}

pub fn reply(edit evening: Session, viewer: Viewer, command: Str) -> List<Text> {
  match evening.carry_out(viewer, command) {
    :refused(reason) => ["refused: {reason}"]
    :answered(lines) => lines
    :changed(news) => words.tell(news, evening.story, viewer)
    :undone(news) => words.take_back(news, evening.story, viewer)
    :closed => []
  }
}

// Plays the transcript with ann, bo and cy in the party, once the game master has given `setup`.
pub fn replay(setup: [Str], transcript: Str) {
  var evening = new_session()
  _ = reply(edit evening, Viewer.master(), "add party ann bo cy")
  for command in setup {
    expect evening.carry_out(Viewer.master(), command) is :changed(_)
  }

  var seen = List<Text>()
  for line in transcript.lines() {
    (speaker, some(command)) = line.cut('>') else continue
    viewer = if speaker == "GM" { Viewer.master() } else { Viewer.player() }
    seen += [line] + reply(edit evening, viewer, command)
  }

  expect seen.join("\n") == transcript
}
