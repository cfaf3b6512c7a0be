// Applies a command to the story, and lists what came of it.
import ./commands { Change }
import ./minutes { Minute, Span }
import ./story { GroupName, Story }

pub type News = acted(group: GroupName, span: Span, action: Text, now: Minute)

pub fn apply(edit tale: Story, change: Change) -> List<News> {
  match change {
    :act(group, span, action) => {
      tale.act(group, span)
      [:acted(group, span, action, tale.groups[group].now)]
    }
  }
}
