// An evening's play. Every command, from any terminal, is carried out here.
import io
import ./commands { Change, Mistake }
import ./play { News }
import ./save
import ./story { Refusal, Story }
import ./viewer { Viewer }
import ./words

const max_undos = 100

// This keeps a player from filling the daemon's memory. Secret timers don't count, or a player
// could tell how many there are.
const max_public_timers = 1000

data TooManyTimers {}

// A change that can be taken back.
data Step { before: Story, news: List<News> }

pub type Session { file: Path, pub readonly story: Story, history: Deque<Step> = Deque() }

// A refusal or an answer is for the terminal that asked, and news is for all of them.
pub type Outcome =
  | refused(Text)
  | answered(List<Text>)
  | changed(List<News>)
  | undone(List<News>)
  | closed

pub fn Session.open(file: Path) -> Session { Session { file, story: save.load(file) } }

// Each change is saved as it's made. But a save that failed may still have reached the disk, and
// this one replaces it.
pub fn Session.finish(self) { save.write(@file, @story) }

pub fn Session.carry_out(edit self, viewer: Viewer, line: [u8]) -> Outcome {
  @try_command(viewer, line) catch failure {
    :refused(match failure {
      Mistake(mistake) => words.explain_mistake(mistake)
      Refusal(refusal) => words.explain_refusal(refusal)
      TooManyTimers(_) => "{max_public_timers} timers are running already"
      io.Error(cause) => {
        Log.line("a change couldn't be saved: {cause}")
        "that couldn't be saved, so nothing has changed"
      }
    })
  }
}

fn Session.try_command(edit self, viewer: Viewer, line: [u8]) -> Outcome {
  match commands.parse(viewer, line) {
    :nothing => :answered([])
    :help => :answered(words.help(viewer))
    :status => :answered(words.status(@story, viewer))
    :next => :answered([words.whose_turn(@story)])
    :undo => if @undo() is some(news) { :undone(news) } else { :refused("there's nothing to undo") }
    :close => :closed
    :change(change) => :changed(@change(change))
  }
}

fn Session.change(edit self, change: Change) -> List<News> {
  claim if fails { identical(self, old self) }
  claim if succeeds { save.write(@file, @story) returned _ }

  var draft = copy @story
  news = play.apply(edit draft, change)
  if draft.public_timer_count() > max_public_timers { fail TooManyTimers {} }
  save.write(@file, draft)
  @history.push_back(Step { before: replace(edit @story, draft), news })
  if @history.size > max_undos { _ = @history.pop_front() }
  news
}

// Returns the news that no longer holds.
fn Session.undo(edit self) -> List<News>? {
  claim if fails { identical(self, old self) }
  claim if succeeds and result is not none { save.write(@file, @story) returned _ }

  Step { before, news } = copy try @history.last()
  save.write(@file, before)
  _ = @history.pop_back()
  @story = before
  news
}
