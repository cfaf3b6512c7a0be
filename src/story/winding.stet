// Winding groups back through their unsettled actions, for an interrupt.
part of story

// Each group that's past this minute got there by an action that's unsettled.
pub spec fn Story.can_wind_back_to(self, minute: Int) -> Bool {
  every name, group in @groups {
    group.now <= minute or @unsettled.get(name) is some(stint) and stint.began <= minute
  }
}

// Every group has reached this minute, and none can be wound back to before it.
spec fn Story.is_settled_up_to(self, minute: Int) -> Bool {
  (every _, group in @groups { minute <= group.now })
    and every _, stint in @unsettled { minute <= stint.began }
}

pub fn Story.earliest_interrupt(self) -> Minute {
  claim every minute: Int { @can_wind_back_to(minute) == (minute >= result) }

  @groups.keys().map(name => @floor_of(name)).max() else panic("a story always has a group")
}

// Returns the earliest minute that a group can be wound back to, which may be its own.
fn Story.floor_of(self, name: Str) -> Minute { @unsettled.get(name)?.began else @groups[name].now }

// Takes each group that's past this minute back to it, as if an event there had held its action.
pub fn Story.wind_back(edit self, minute: Minute) {
  claim succeeds == (old self).can_wind_back_to(minute)
  claim if fails {
    fails Refusal.too_far_back(named) and named == (old self).earliest_interrupt()
  }

  claim if succeeds { have_wound_back(old self, @groups, minute) }
  claim if succeeds { carry_as_at(old self, @effects, minute) }
  claim @events == old @events and identical(@unsettled, old @unsettled)
  claim if succeeds { @reminders == still_over(old @reminders, @effects) }
  claim if succeeds { has_gone_back(old self, self, minute) }

  earliest = @earliest_interrupt()
  if minute < earliest { fail Refusal.too_far_back(earliest) }
  effects = @effects_at(minute)
  @groups = @groups_at(minute)
  @effects = effects
  @reminders.retain(ending => not is_running_again(ending, effects))
}

pub spec fn have_wound_back(was: Story, groups: Map<GroupName, Group>, minute: Int) -> Bool {
  groups.keys() == was.groups.keys()
    and every name, group in groups { has_wound_back(was, name, group, minute) }
}

// If the group was past the minute, it's now there, and holds the time that it lost as well as any
// that it held. Otherwise it's as it was.
spec fn has_wound_back(was: Story, name: Str, end: Group, minute: Int) -> Bool {
  start = was.groups.get(name) else return false
  if start.now <= minute { return end == start }
  end.now == minute
    and end.held is some(rest)
    and minute + rest.left == start.now + (start.held?.left else 0)
    and was.unsettled.get(name)?.action_name == rest.name
    and was.unsettled.get(name)?.is_explore == rest.is_explore
}

// A character who was past the minute has just the effects that they began the action with, and
// that last beyond that minute. Any other has just what they had.
pub spec fn carry_as_at(was: Story, effects: [Effect], minute: Int) -> Bool {
  every effect: Effect { effects.count_of(effect) == was.count_at(effect, minute) }
}

spec fn Story.count_at(self, effect: Effect, minute: Int) -> Int {
  name = @characters.get(effect.carrier) else return 0
  if @groups[name].now <= minute { return @effects.count_of(effect) }
  stint = @unsettled.get(name) else return 0
  if effect.ends > minute { stint.effects.count_of(effect) } else { 0 }
}

// The reminders of all but those effects that are running again.
pub spec fn still_over(reminders: [Ending], effects: [Effect]) -> [Ending] {
  reminders.filter(ending => not (ending is :expired(effect) and effects.has(effect)))
}

fn Story.groups_at(self, minute: Minute) -> Map<GroupName, Group> {
  proved require @can_wind_back_to(minute)
  claim have_wound_back(self, result, minute)
  claim identical(result, @wound_groups(@groups.keys(), minute))

  names = @groups.keys()
  var groups = copy @groups
  for at, name in names {
    invariant identical(groups, @wound_groups(names[..at], minute))
    invariant groups.keys() == names
    invariant every other, start in @groups {
      groups.get(other) is some(end)
        and if names[..at].has(other) {
          has_wound_back(self, other, end, minute)
        } else {
          end == start
        }
    }

    group = @groups[name]
    if group.now <= minute { continue }
    left = group.now - minute + (group.held?.left else 0)
    groups[name] = Group { now: minute, held: @unsettled[name].action(left) }
  }

  groups
}

// Returns the stint's action, with this much to go.
fn Stint.action(self, left: Span) -> Action {
  Action { name: @action_name, left, is_explore: @is_explore }
}

fn Story.effects_at(self, minute: Minute) -> List<Effect> {
  proved require @can_wind_back_to(minute)
  claim carry_as_at(self, result, minute)
  claim result == insertion_sorted(@all_carried_at(minute), effect => rank(effect))

  carried = @groups.keys().flat_map(name => @carried_at(name, minute))
  prove every effect: Effect { carried.count_of(effect) == @count_at(effect, minute) } by {
    carried_effects_are_counted(self, minute, effect)
  }

  oldest_first(carried)
}

// Returns what a group carried at this minute of its action, or what it has now if it isn't past
// it.
fn Story.carried_at(self, name: Str, minute: Minute) -> List<Effect> {
  claim result == @spec_carried_at(name, minute)

  if @groups[name].now <= minute { return @carried_in(name) }
  @unsettled[name].effects.filter(effect => effect.ends > minute)
}

fn oldest_first(effects: [Effect]) -> List<Effect> {
  claim result == insertion_sorted(effects, effect => rank(effect))
  claim is_permutation(result, effects)

  sorted = effects.sorted_by(effect => effect.serial)
  proof only_stable_order(sorted, effects, effect => rank(effect))
  sorted
}

fn is_running_again(ending: Ending, effects: [Effect]) -> Bool {
  ending is :expired(effect) and effects.has(effect)
}
