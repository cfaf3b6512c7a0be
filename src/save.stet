// The campaign's file, which only the game master's user can read.
import error
import io
import json
import ./folder { story_name }
import ./story { Story }

// A file that's damaged or breaks the story's rules is an error. Starting afresh would erase it.
pub fn load(private: io.Folder) -> Story {
  // A campaign starts afresh only if there's no file, and not if the file can't be read.
  claim if succeeds {
    io.Folder.read returned _ or io.Folder.read failed io.Error { reason: :missing, .. }
  }

  contents = private.read(story_name) catch io.Error { reason: :missing, .. } { return Story.new() }
  tale = json.decode_saved<Story>(contents) catch e {
    fail error.other("{private.name_of(story_name)} is damaged: {e}")
  }

  tale.with_serials()
}

// Whenever the power fails, the file holds the old story or the new one.
pub fn write(private: io.Folder, tale: Story) {
  claim if succeeds {
    io.Folder.save(private, story_name, json.encode(tale)) returned _
  }

  private.save(story_name, json.encode(tale), mode: 0o600)
}

pub proof fn a_story_reads_back(tale: Story) {
  claim json.decode_saved<Story>(json.encode(tale)) == tale
}
