// What's kept of a session, and for how long.
import json { Json }
import server/store
import ./events { Event }
import ./verdict { Decision }

// What an analyst found had really happened.
pub type Label = honest | needed_attendant
pub Label is Json

// `decision` is what the lane was last told about all of these events. `unlabeled_at` is when its
// label was last taken off.
pub data Session {
  lane: Text,
  events: List<Event>,
  decision: Decision,
  submitted_at: Moment,
  label: Label? = none,
  unlabeled_at: Moment? = none,
}

// Lanes would fill any disk in time, so only labeled sessions are kept for good.
const unlabeled_lifetime = 30 * 24h

fn Session.expires_at(self) -> Moment? {
  if @label is not none { return none }
  max(@submitted_at, @unlabeled_at else @submitted_at) + unlabeled_lifetime
}

pub fn Session.has_expired(self, now: Moment) -> Bool {
  // The job that removes sessions and the rule that checks it both ask this.
  claim if result { @label is none and now >= @submitted_at + 720h }
  claim if result and @unlabeled_at is some(unlabeled) { now >= unlabeled + 720h }

  @expires_at() is some(expiry) and now >= expiry
}

pub fn Session.set_label(edit self, label: Label?, now: Moment) {
  if @label is not none and label is none { @unlabeled_at = now }
  @label = label
}

// Whether they agree on all that a lane's submission sets. The label and the date that it came off
// are an analyst's.
pub fn Session.has_same_submission(self, other: Session) -> Bool {
  // A new field won't compile until it's listed here.
  Session { lane, events: reported, decision, submitted_at, label: _, unlabeled_at: _ } = other
  @submitted_at == submitted_at and @lane == lane and @decision == decision and @events == reported
}

// `labeled` finds sessions by their store's name.
pub data SessionIndexes { labeled: store.Index<Text>, expires: store.Due }

pub SessionIndexes is store.Indexes<(Text, Text), Session> {
  fn add_keys(edit self, id: (Text, Text), session: Session) {
    @expires.add(session.expires_at())
    if session.label is not none { @labeled.add(id.0) }
  }
}

pub fn begins_with(events: [Event], start: [Event]) -> Bool {
  claim result == start.is_prefix_of(events)

  start.size <= events.size and events[..start.size] == start
}
