// What's kept of a lane's submissions, through conflicts, races and failures.
import json
import tasks
import time
import server/scenarios { anonymous, kill, start, wait }
import /src/main { with_server }
import /src/shop
import ./helpers {
  analyst, engineer, new_lane, open_lenient_store, open_store, saved_session, submit,
}

test "a session is kept, and can grow but can't be rewritten" with scenarios {
  with_server(() => {
    lane = open_store("bondi")
    expect submit(lane, "a", "milk 1040").text_at("decision") == "continue"
    expect submit(lane, "a", "milk").text_at("decision") == "wait"
    expect submit(lane, "a", "bread 700").text_at("error") == "events_changed"
    expect submit(new_lane("bondi", "2"), "a", "milk 1040 pay").text_at("error") == "session_taken"

    kill()
    start([])
    expect saved_session("a").json_at("events") == json.encode(shop.session("milk 1040"))
    listed = analyst().get("/stores/bondi/sessions")
    expect listed.text_at("sessions.0.decision") == "continue"
    expect listed.text_at("sessions.0.lane") == "1" and listed.int_at("sessions.size") == 1
    expect lane.get("/stores/bondi/sessions/a").status() == 403
  })
}

test "a session is dated again by a repeat of all its events, but not of just its start"
    with scenarios {
  with_server(() => {
    lane = open_lenient_store()
    expect submit(lane, "a", "milk 1040").status() == 200
    first_date = saved_session("a").text_at("submitted_at")

    wait(1h)
    expect submit(lane, "a", "milk").text_at("decision") == "wait"
    expect saved_session("a").text_at("decision") == "continue"
    expect saved_session("a").text_at("submitted_at") == first_date

    wait(1h)
    sent_at = Clock.now()
    expect submit(lane, "a", "milk 1040").status() == 200
    expect time.parse(saved_session("a").text_at("submitted_at")) is some(date)
      and sent_at.ms() <= date.ms() <= Clock.now().ms()
  })
}

// The access test can't make every kind of event work by itself.
test "only a session's own lane adds to it, whatever the event" with scenarios {
  words = "milk {each("bread", "1040", "~1040", "pay", "=0", "my_bags", "skip:milk", "void:milk")}"
  with_server(() => {
    lane = open_store("bondi")
    expect submit(lane, "a", "milk").status() == 200
    others = [anonymous(), analyst(), engineer(), open_store("manly"), new_lane("bondi", "2")]
    expect others.map(other => submit(other, "a", words).status()) == [401, 403, 403, 403, 409]
    expect saved_session("a").int_at("events.size") == 1
    expect submit(lane, "a", words).status() == 200
    expect saved_session("a").json_at("events") == json.encode(shop.session(words))
  })
}

test "a void or a skip with no scan is refused, and nothing is stored" with scenarios {
  with_server(() => {
    lane = open_store("bondi")
    expect submit(lane, "a", "milk").status() == 200
    for words in [
      "milk void:bread",
      "milk void:milk void:milk",
      "milk skip:milk skip:milk",
      "milk skip:bread bread",
      "milk void:milk =0 skip:milk",
    ] {
      for id in ["a", "b"] { expect submit(lane, id, words).status() == 400 }
    }

    expect saved_session("a").int_at("events.size") == 1 and saved_session("b").status() == 404
  })
}

test "of submissions that overtake each other, the longest is kept" with scenarios {
  with_server(() => {
    lane = open_store("bondi")
    sent = ["milk", "milk 1040 9000", "milk 1040"]
    replies = simulate(only: [], () => tasks.map_index(3, i => submit(lane, "a", sent[i])))
    expect replies.map(reply => reply.text_at("decision")) == ["wait", "call_attendant", "continue"]
    expect saved_session("a").int_at("events.size") == 3
    expect saved_session("a").text_at("decision") == "call_attendant"
  })
}

test "of two submissions that disagree, only one is kept" with scenarios {
  with_server(() => {
    lane = open_store("bondi")
    sent = ["milk", "bread"]
    statuses =
      simulate(only: [], () => tasks.map_index(2, i => submit(lane, "a", sent[i]).status()))
    expect statuses.sorted() == [200, 409]
    expect saved_session("a").text_at("events.0.product")
      == sent[if statuses[0] == 200 { 0 } else { 1 }]
  })
}

test "of two lanes that begin a session at once, one gets it and keeps it" with scenarios {
  with_server(() => {
    both = [open_store("bondi"), new_lane("bondi", "2")]
    statuses =
      simulate(only: [], () => tasks.map_index(2, i => submit(both[i], "a", "milk").status()))
    expect statuses.sorted() == [200, 409]

    first = if statuses[0] == 200 { 0 } else { 1 }
    expect submit(both[1 - first], "a", "milk 1040").text_at("error") == "session_taken"
    expect saved_session("a").text_at("lane") == "{first + 1}"
    expect saved_session("a").int_at("events.size") == 1
  })
}

test "whatever fails, a session that was answered is kept, and a retry works" with scenarios {
  set_time_limit(5m)
  with_server(() => {
    lane = open_store("bondi")
    replies = simulate(() => tasks.map_index(2, i => submit(lane, "s{i}", "milk 1040")))
    for i, reply in replies {
      if reply.end is :status(200) { expect saved_session("s{i}").int_at("events.size") == 2 }
      expect submit(lane, "s{i}", "milk 1040").text_at("decision") == "continue"
    }
  })
}
