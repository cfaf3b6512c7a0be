// An evening's play. Every command, from any terminal, is carried out here.
import ./commands { Change, Mistake }
import ./play { News }
import ./story { Refusal, Story }
import ./words

pub type Session { pub readonly story: Story }

// A refusal or an answer is for the terminal that asked, and news is for all of them.
pub type Outcome = refused(Text) | answered(List<Text>) | changed(List<News>)

pub fn Session.new() -> Session { Session { story: Story.new() } }

pub fn Session.carry_out(edit self, line: [u8]) -> Outcome {
  @try_command(line) catch failure {
    :refused(match failure {
      Mistake(mistake) => words.explain_mistake(mistake)
      Refusal(refusal) => words.explain_refusal(refusal)
    })
  }
}

fn Session.try_command(edit self, line: [u8]) -> Outcome {
  match commands.parse(line) {
    :nothing => :answered([])
    :help => :answered(words.help())
    :status => :answered(words.status(@story))
    :change(change) => :changed(@change(change))
  }
}

fn Session.change(edit self, change: Change) -> List<News> {
  claim if fails { identical(self, old self) }

  var draft = copy @story
  news = play.apply(edit draft, change)
  @story = draft
  news
}
