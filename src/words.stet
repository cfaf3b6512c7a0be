// Everything that the daemon says about the story.
import ./commands { Mistake, Verb }
import ./minutes { minute_text, span_text }
import ./play { News }
import ./story { Refusal, Story }
import ./viewer { Viewer }

pub fn help(viewer: Viewer) -> List<Text> {
  verbs = Verb.all.filter(verb => verb.is_open_to(viewer))
  verbs.map(verb => "{verb.usage().pad_end(30)} {verb.purpose}")
    + ["A TIME is written as 10m, 1h30m or 2d."]
}

pub fn status(tale: Story) -> List<Text> {
  tale.groups.map((name, group) => "{name} is at {minute_text(group.now)}")
}

pub fn tell(news: [News]) -> List<Text> { news.map(item => news_line(item)) }

fn news_line(news: News) -> Text {
  match news {
    :acted(group, span, action, now) =>
      "{group} spends {span_text(span)} on \"{action}\", and is at {minute_text(now)}."
  }
}

pub fn explain_mistake(mistake: Mistake) -> Text {
  match mistake {
    :unprintable => "a command has to be UTF-8 text, with no control characters"
    :unknown_verb => "there's no such command. Try help"
    :masters_only => "only the game master can do that"
    :wrong_operands(verb) => "write it as: {verb.usage()}"
    :bad_name => "a name is one word of letters, digits, hyphens, underscores and apostrophes"
    :bad_span => "write a length of time as 10m, 1h30m or 2d"
  }
}

pub fn explain_refusal(refusal: Refusal) -> Text {
  match refusal {
    :no_such_group(name) => "there's no group called {name}"
    :past_the_last_minute => "the story can't run for more than a million days"
  }
}
