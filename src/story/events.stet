// Shared events: setting one, calling it off, waiting at it and reaching it.
part of story

pub fn Story.schedule(edit self, event: Event) -> List<Ending> {
  claim succeeds == every _, group in old @groups { group.now <= event.at }
  claim if succeeds {
    @events.has(event) or every _, group in @groups { group.now == event.at }
  }

  claim if succeeds { @events.has(event) or @is_settled_up_to(event.at) }
  claim if succeeds {
    every other: Event {
      result.count_of(:happened(other))
        == (old @events).count_of(other) + Int(other == event) - @events.count_of(other)
    }
  }

  claim if succeeds {
    every ending in result { ending is :happened(_) }
  }

  leader = @groups.keys().max_by(name => @groups[name].now) else panic("a story always has a group")
  if @groups[leader].now > event.at { fail Refusal.already_passed(leader, @groups[leader].now) }
  @events.push(event)
  take_reached(edit @events, edit @unsettled, @groups)
}

// Of several events with this name, it cancels the soonest. Of those that tie, it's the one that
// was scheduled first.
pub fn Story.cancel(edit self, label: Label) -> Event {
  spec found = (old @events).find_where(event => is_soonest(event, old @events, label))
  claim succeeds == any event in old @events { event.label.matches(label) }
  claim if succeeds {
    found is some(at) and result == (old @events)[at] and @events == (old @events).without(at)
  }

  // No event of that name is left to come before the one that was called off.
  claim if succeeds {
    every event in @events { not event.label.matches(label) or result.at <= event.at }
  }

  claim @effects == old @effects

  times = @events.filter(event => event.label.matches(label)).map(event => event.at)
  soonest = times.min() else fail Refusal.no_such_event
  place = @events.find_where(event => event.at == soonest and event.label.matches(label))
  @events.remove(place else panic("an event of this name comes at that minute"))
}

// The event has this name, and none of the others that have it comes sooner.
spec fn is_soonest(event: Event, events: [Event], label: Label) -> Bool {
  event.label.matches(label)
    and every other in events { not other.label.matches(label) or event.at <= other.at }
}

// Returns true if the group is at an event that another has yet to reach.
pub fn Story.is_waiting(self, group: Group) -> Bool { @events.any(event => event.at == group.now) }

pub fn Story.waiting_groups(self) -> List<GroupName> {
  @groups.keys().filter(name => @is_waiting(@groups[name]))
}

// Removes the events that every group has reached. If there are any, every action is settled.
fn take_reached(
  edit events: List<Event>,
  edit unsettled: Map<GroupName, Stint>,
  groups: Map<GroupName, Group>,
) -> List<Ending> {
  claim every event: Event {
    result.count_of(:happened(event)) == (old events).count_of(event) - events.count_of(event)
  }

  claim every ending in result { ending is :happened(_) }
  claim events == still_coming(old events, groups) and result == happenings(old events, groups)
  claim if events.size < old events.size {
    unsettled.size == 0
  } else {
    identical(unsettled, old unsettled)
  }

  reached = events.filter(event => groups.all((_, group) => group.now >= event.at))
  events.retain(event => groups.any((_, group) => group.now < event.at))
  if not reached.is_empty() { unsettled.clear() }
  reached.map(event => :happened(event))
}
