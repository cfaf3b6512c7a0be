// The campaign's file, which only the game master's user can read.
import error
import io
import json
import ./story { Story }

// A file that's damaged or breaks the story's rules is an error. Starting afresh would erase it.
pub fn load(file: Path) -> Story {
  contents = io.read(file) catch io.Error { reason: :missing, .. } { return Story.new() }
  json.decode_saved<Story>(contents) catch e { fail error.other("{file} is damaged: {e}") }
}

// Whenever the power fails, the file holds the old story or the new one.
pub fn write(file: Path, tale: Story) {
  claim if succeeds { io.save_private(file, json.encode(tale)) returned _ }

  io.save_private(file, json.encode(tale))
}

pub proof fn a_story_reads_back(tale: Story) {
  claim json.decode_saved<Story>(json.encode(tale)) == tale
}
