// Where an event's identifier leads.
//
// An event keeps its list of solutions when it's merged away or split, and each solution knows the
// event that it's in now. So a lookup takes one step, however many changes there have been, and it
// leads only to events that really have one of those solutions.
import ./state { Event, State }

// The unretired events that have this one's solutions. As in a reply's `current_events`, some may
// be withdrawn. For an event that isn't retired, this is just that event.
pub fn current_events(state: State, event: Event) -> List<Text> {
  claim every id: Text {
    result.has(id) == any solution in event.solutions { state.home(solution) == id }
  }

  claim not result.is_empty()
  claim if state.is_valid() {
    every id in result { state.is_unretired(id) }
  }

  var found = Set<Text>()
  for at, solution in event.solutions {
    invariant every id: Text {
      found.has(id) == any earlier in event.solutions[..at] { state.home(earlier) == id }
    }

    found.add(state.solution(solution).event)
  }

  found.keys()
}

// Every event that has ever had one of this event's solutions. That's the event itself, those that
// it came from, and those on the way to its current events.
pub fn lineage(state: State, event: Event) -> List<Text> {
  claim every id: Text {
    result.has(id) == any solution in event.solutions { state.lists(id, solution) }
  }

  var found = Set<Text>()
  for at, id in event.solutions {
    invariant every other: Text {
      found.has(other) == any earlier in event.solutions[..at] { state.lists(other, earlier) }
    }

    found.extend(state.events.all_with_key(it => it.solution, id).keys())
  }

  found.keys()
}
