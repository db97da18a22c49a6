// Analysts label sessions, and those with no label expire.
import server/scenarios { day, kill, start, wait }
import /src/main { with_server }
import ./helpers { add_labeled, label, new_lane, open_store, saved_session, submit, unlabel }

test "an analyst labels a session, and the lane's later events don't undo that" with scenarios {
  with_server(() => {
    lane = open_store("bondi")
    expect label("a", "honest").status() == 404
    expect submit(lane, "a", "milk").status() == 200
    expect label("a", "dubious").status() == 400
    expect lane.put("/stores/bondi/sessions/a/label", `{"label":"honest"}`).status() == 403
    expect label("a", "honest").status() == 204
    expect submit(lane, "a", "milk 1040").status() == 200
    expect saved_session("a").text_at("label") == "honest"
  })
}

test "a session is kept for 30 days, or for as long as it has a label" with scenarios {
  with_server(() => {
    lane = open_store("bondi")
    expect submit(lane, "a", "milk").status() == 200
    add_labeled(lane, "b", "milk")
    wait(day * 30 - 1h)
    expect saved_session("a").status() == 200
    wait(2h)
    expect saved_session("a").status() == 404 and saved_session("b").status() == 200

    unlabel("b")
    wait(day * 30 - 1h)
    expect saved_session("b").status() == 200
    wait(2h)
    expect saved_session("b").status() == 404
  })
}

test "a session's 30 days run from its lane's last submission" with scenarios {
  with_server(() => {
    (lane, other) = (open_store("bondi"), new_lane("bondi", "2"))
    expect submit(lane, "a", "milk").status() == 200
    wait(day * 20)
    expect submit(lane, "a", "milk 1040").status() == 200
    wait(day * 30 - 1h)
    expect submit(other, "a", "milk 1040").status() == 409
    expect saved_session("a").status() == 200
    wait(2h)
    expect saved_session("a").status() == 404
  })
}

test "a session's 30 days start again when it loses its label" with scenarios {
  set_time_limit(120s)
  with_server(() => {
    lane = open_store("bondi")
    ids = ["corrected", "left", "extended"]
    for id in ids { add_labeled(lane, id, "milk") }
    submitted_at = saved_session("left").text_at("submitted_at")
    wait(day * 40)
    for id in ids { unlabel(id) }
    wait(day * 10)
    expect submit(lane, "extended", "milk 1040").status() == 200
    wait(day * 10)
    unlabel("left")

    wait(day * 9)
    kill()
    start([])
    expect saved_session("left").text_at("submitted_at") == submitted_at
    expect label("corrected", "needed_attendant").status() == 204

    // These are days 71, 79 and 81.
    for (days, statuses) in [(2, [200, 404, 200]), (8, [200, 404, 200]), (2, [200, 404, 404])] {
      wait(day * days)
      expect ids.map(id => saved_session(id).status()) == statuses
    }
  })
}
