import ./history { Session }
import ./shop

test "a session is fetched with the label and events that it had when it was listed" {
  label: Label? = each(none, some(:honest), some(:needed_attendant))
  var later = State {}
  later.sessions.put(("bondi", "a"), Session {
    lane: "1",
    events: shop.session(each("milk 1040", "milk 1040 9000 pay")),
    decision: :wait,
    submitted_at: Moment.epoch(),
    label,
  })

  fetched = Listed { id: "a", label: :honest, event_count: 2 }.with_events_from(later, "bondi")
  expect fetched == LabeledSession { id: "a", label: :honest, events: shop.session("milk 1040") }
}
