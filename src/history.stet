// What's kept of a session.
import ./events { Event }
import ./verdict { Decision }

// `decision` is what the lane was last told about all of these events.
pub data Session { lane: Text, events: List<Event>, decision: Decision, submitted_at: Moment }

pub fn begins_with(events: [Event], start: [Event]) -> Bool {
  start.size <= events.size and events[..start.size] == start
}
