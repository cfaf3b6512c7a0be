// Everything that the daemon says about the story.
import ./commands { Mistake, Verb }
import ./minutes { minute_text, span_text }
import ./play { News }
import ./story { Refusal, Story }
import ./viewer { Viewer }

pub fn help(viewer: Viewer) -> List<Text> {
  verbs = Verb.all.filter(verb => verb.is_open_to(viewer))
  verbs.map(verb => "{verb.usage().pad_end(30)} {verb.purpose}")
    + ["A TIME is written as 10m, 1h30m or 2d."]
}

pub fn status(tale: Story) -> List<Text> {
  var lines = List<Text>()
  for name, group in tale.groups {
    lines.push("{name} is at {minute_text(group.now)}")
    for member in tale.members(name) { lines.push("  {member}") }
  }

  lines + [whose_turn(tale)]
}

pub fn whose_turn(tale: Story) -> Text {
  name = tale.next_to_play()
  "Next to play is {name}, at {minute_text(tale.groups[name].now)}."
}

// `tale` is the story after the news.
pub fn tell(news: [News], tale: Story) -> List<Text> {
  news.map(item => news_line(item)) + [whose_turn(tale)]
}

fn news_line(news: News) -> Text {
  match news {
    :acted(group, span, action, now) =>
      "{group} spends {span_text(span)} on \"{action}\", and is at {minute_text(now)}."
    :split(group, leavers, now) => "{group} splits off at {minute_text(now)}: {leavers.join(", ")}."
    :joined(guests, hosts, now) => "{guests} joins {hosts} at {minute_text(now)}."
    :added(group, newcomers) => "{group} gains {newcomers.join(", ")}."
    :removed(character) => "{character} leaves the story."
  }
}

pub fn explain_mistake(mistake: Mistake) -> Text {
  match mistake {
    :unprintable => "a command has to be UTF-8 text, with no control characters"
    :unknown_verb => "there's no such command. Try help"
    :masters_only => "only the game master can do that"
    :wrong_operands(verb) => "write it as: {verb.usage()}"
    :bad_name => "a name is one word of letters, digits, hyphens, underscores and apostrophes"
    :bad_span => "write a length of time as 10m, 1h30m or 2d"
  }
}

pub fn explain_refusal(refusal: Refusal) -> Text {
  match refusal {
    :no_such_group(name) => "there's no group called {name}"
    :no_such_character(name) => "there's no character called {name}"
    :name_is_taken(name) => "the name {name} is taken"
    :not_together(one, other) => "{one} and {other} are in different groups"
    :nobody_stays(group) => "someone has to stay in {group}"
    :joins_itself => "a group can't join itself"
    :different_minutes(behind, ahead, gap) =>
      "{behind} is {span_text(gap)} behind {ahead}, and groups reunite only at the same minute"
    :past_the_last_minute => "the story can't run for more than a million days"
  }
}
