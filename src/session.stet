// An evening's play. Every command, from any terminal, is carried out here.
part proofs/secrets/session

import io
import ./commands { Change }
import ./play { News }
import ./save
import ./secrecy
import ./story { Story }
import ./viewer { Viewer }
import ./words

// Only the changes that players heard of count, or they could tell how many others there were.
const max_undos = 100

// This keeps a player from filling the daemon's memory. Secret timers don't count, or a player
// could tell how many there are.
const max_public_timers = 1000

// A change that can be taken back.
type Step { before: Story, news: List<News>, is_public: Bool }
  claim @is_public == (secrecy.public_news(@news).size > 0)

pub type Session { folder: io.Folder, pub readonly story: Story, history: Deque<Step> = Deque() }
  // Whichever method changes the story has saved it.
  claim every method {
    identical(@story, old @story) or save.write(@folder, @story) returned _
  }

// A refusal or an answer is for the terminal that asked, and news is for all of them.
pub type Outcome =
  | refused(Text)
  | answered(List<Text>)
  | changed(List<News>)
  | undone(List<News>)
  | closed

pub fn Session.open(take folder: io.Folder) -> Session {
  Session { story: save.load(folder), folder }
}

// Each change is saved as it's made. But a save that failed may still have reached the disk, and
// this one replaces it.
pub fn Session.save_again(self) { save.write(@folder, @story) }

pub fn Session.carry_out(edit self, viewer: Viewer, line: [u8]) -> Outcome {
  claim if save.write never failed and plan((old self).story, viewer, line) returns planned {
    has_followed(planned, result, (old self).story, @story)
  }

  // Nobody is told that anything was done, unless the story as it now stands has just been saved.
  claim result is :refused(_) | :answered(_) or save.write(@folder, @story) returned _
  claim if result is :refused(_) | :answered(_) { identical(self, old self) }

  next = plan(@story, viewer, line)
  is_close = next is :close
  @follow(next) catch cause {
    if is_close {
      Log.line("the story couldn't be saved: {cause}")
      return :refused("the story couldn't be saved, so the session is still open")
    }

    Log.line("a change couldn't be saved: {cause}")
    :refused("that couldn't be saved, so nothing has changed")
  }
}

// What a command calls for. It's worked out from the story alone, before anything is saved.
type Plan = refuse(Text) | answer(List<Text>) | change(Story, List<News>) | undo | close

fn plan(tale: Story, viewer: Viewer, line: [u8]) -> Plan {
  command = commands.parse(viewer, line) catch mistake {
    return :refuse(words.explain_mistake(mistake))
  }

  match command {
    :nothing => :answer([])
    :help => :answer(words.help(viewer))
    :status => :answer(words.status(tale, viewer))
    :next => :answer([words.whose_turn(tale)])
    :undo => :undo
    :close => :close
    :change(change) => plan_change(tale, change)
  }
}

fn plan_change(tale: Story, change: Change) -> Plan {
  var draft = copy tale
  news = play.apply(edit draft, change) catch refusal {
    return :refuse(words.explain_refusal(refusal))
  }

  if draft.public_timer_count() <= max_public_timers { return :change(draft, news) }
  if tale.public_timer_count() >= max_public_timers {
    return :refuse("{max_public_timers} timers are running already")
  }

  :refuse("with those that would be back, more than {max_public_timers} timers would be running")
}

spec fn has_followed(planned: Plan, outcome: Outcome, was: Story, is_now: Story) -> Bool {
  opaque
  match planned {
    :refuse(reason) => outcome == :refused(reason) and identical(is_now, was)
    :answer(lines) => outcome == :answered(lines) and identical(is_now, was)
    :change(draft, news) => outcome == :changed(news) and identical(is_now, draft)
    :undo => outcome is :undone(_) or outcome is :refused(_) and identical(is_now, was)
    :close => outcome is :closed and identical(is_now, was)
  }
}

fn Session.follow(edit self, take planned: Plan) -> Outcome {
  claim if succeeds { has_followed(old planned, result, (old self).story, @story) }
  claim if save.write never failed { succeeds }

  match take planned {
    :refuse(reason) => :refused(reason)
    :answer(lines) => :answered(lines)
    :change(draft, news) => {
      @change(draft, news)
      :changed(news)
    }
    :undo => if @undo() is some(news) { :undone(news) } else { :refused("there's nothing to undo") }
    :close => {
      @save_again()
      :closed
    }
  }
}

spec fn public_count(steps: [Step]) -> Int { steps.count(step => step.is_public) }

fn Session.change(edit self, take draft: Story, news: [News]) {
  claim if fails { identical(self, old self) }
  claim if succeeds { save.write(@folder, @story) returned _ }
  claim if succeeds {
    @history.items().last() is some(step) and identical(step.before, old @story)
  }

  // The earlier changes can still be taken back, except for the oldest once there are too many.
  spec past = (old @history).items()
  spec is_public = secrecy.public_news(news).size > 0
  claim if succeeds {
    forgotten = past.size + 1 - @history.size
    identical(@history.items()[..@history.size - 1], past[forgotten..])
      and (forgotten == 0 or public_count(past[forgotten - 1..]) + Int(is_public) > max_undos)
  }

  // How many of the changes that players heard of can be taken back doesn't depend on the others.
  claim if succeeds {
    public_count(@history.items()) == min(public_count(past) + Int(is_public), max_undos)
  }

  save.write(@folder, draft)
  was_heard = not words.tell(news, draft, Viewer.player()).is_empty()
  @history.push_back(Step { before: replace(edit @story, draft), news, is_public: was_heard })
  while @history.count(step => step.is_public) > max_undos { _ = @history.pop_front() }
}

// Returns the news that no longer holds.
fn Session.undo(edit self) -> List<News>? {
  claim if fails { identical(self, old self) }
  claim if succeeds and result is not none { save.write(@folder, @story) returned _ }

  // It puts back the story from before the latest change, and forgets only that change.
  spec past = (old @history).items()
  claim if succeeds { (result is none) == (past.size == 0) }
  claim if succeeds and past.last() is some(step) {
    identical(@story, step.before) and identical(@history.items(), past[..past.size - 1])
  }

  Step { before, news, .. } = copy try @history.last()
  save.write(@folder, before)
  _ = @history.pop_back()
  @story = before
  news
}
