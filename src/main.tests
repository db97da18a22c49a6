// These tests run the real server on a simulated network, disk and clock.
import json
import tasks
import server/access_test { Customer }
import server/request_search
import server/scenarios { Reply, TestClient, anonymous, day, kill, start, wait }
import ./scenes/helpers {
  add_labeled, heavier_milk, milk, engineer, analyst, new_lane, open_store, open_strict_stores,
  shown, events_body, submit, saved_session, label, unlabel, save_draft, replay_counts,
  replayed_version, adopt,
}
import ./shop

const staff_settings = [
  "ENGINEER_TOKENS=erin:[REDACTED]",
  "ANALYST_TOKENS=anna:[REDACTED]",
]

fn with_server(scene: fn()) { scenarios.run(main, settings: staff_settings, scene) }

test "an engineer keeps a product's range, which survives a crash" with scenarios {
  with_server(() => {
    expect engineer().put("/products/milk", milk).status() == 200
    kill()
    start([])
    expect analyst().get("/products/milk").body == milk
    expect analyst().get("/products").text_at("products.0.code") == "milk"
    expect engineer().delete("/products/milk").status() == 204
    expect engineer().delete("/products/milk").status() == 404
    expect analyst().get("/products/milk").status() == 404
  })
}

test "only an engineer changes a product" with scenarios {
  with_server(() => {
    expect anonymous().put("/products/milk", milk).status() == 401
    expect analyst().put("/products/milk", milk).status() == 403
    expect analyst().delete("/products/milk").status() == 403
  })
}

test "a range is whole grams, in order" with scenarios {
  with_server(() => {
    for body in [
      `{"min_grams":10.5,"max_grams":20}`,
      `{"min_grams":21,"max_grams":20}`,
      `{"min_grams":-1,"max_grams":20}`,
      `{"min_grams":10,"max_grams":200001}`,
    ] {
      expect engineer().put("/products/milk", body).status() == 400
    }
  })
}

test "an engineer says which explanations a store accepts" with scenarios {
  with_server(() => {
    policy = `{"accepts":["bag_lifted"],"limits":{"own_bags":2}}`
    expect analyst().put("/stores/bondi", policy).status() == 403
    expect analyst().get("/stores/bondi").status() == 404
    expect engineer().put("/stores/bondi", policy).status() == 200

    saved = analyst().get("/stores/bondi")
    expect saved.json_at("accepts") == `["bag_lifted"]`
    expect saved.int_at("limits.own_bags") == 2 and saved.int_at("limits.recent_scans") == 6
    expect saved.int_at("limits.voids") == 3 and saved.int_at("limits.skips") == 3
    expect saved.int_at("my_bags_grams") == 1_000
    expect analyst().get("/stores").json_at("stores") == `["bondi"]`
  })
}

test "a policy that the search couldn't honor is refused" with scenarios {
  with_server(() => {
    for body in [
      `{}`,
      `{"accepts":["magic"]}`,
      `{"accepts":[],"limits":{"recent_scans":7}}`,
      `{"accepts":[],"own_bag":{"min_grams":200}}`,
      `{"accepts":[],"limits":{"voids":21}}`,
      `{"accepts":[],"limits":{"skips":-1}}`,
      `{"accepts":[],"my_bags_grams":5001}`,
    ] {
      expect engineer().put("/stores/bondi", body).status() == 400
    }
  })
}

test "a lane gets its answer with the best account" with scenarios {
  with_server(() => {
    reply = open_store("bondi").put(
      "/stores/bondi/sessions/a",
      """
        \{"events": [
          \{"type": "scan", "product": "milk"},
          \{"type": "scan", "product": "bread"},
          \{"type": "reading", "grams": 2500, "settled": false},
          \{"type": "reading", "grams": 1741, "settled": true},
          \{"type": "pay"}
        ]}
        """,
    )

    expect reply.body
      == `{"decision":"continue","reason":null,"account":[{"event":3,"grams":1741,`
        + `"items":[{"event":0,"product":"milk"},{"event":1,"product":"bread"}],"own_bag":false,`
        + `"put_back":[],"explanations":["bagged_together"]}],"left_to_bag":[],"unexplained":null}`
  })
}

test "a lane is judged by the tolerances that are stored now" with scenarios {
  with_server(() => {
    lane = open_store("bondi")
    expect submit(lane, "a", "milk").text_at("decision") == "wait"
    expect submit(lane, "a", "milk 1100").text_at("decision") == "call_attendant"
    expect engineer().put("/products/milk", `{"min_grams":1020,"max_grams":1100}`).status() == 200
    expect submit(lane, "a", "milk 1100").text_at("decision") == "continue"
  })
}

test "a reading is whole grams, and says whether it has settled" with scenarios {
  with_server(() => {
    lane = open_store("bondi")
    for reading in [`"grams":1.5,"settled":true`, `"grams":200001,"settled":true`, `"grams":1`] {
      body = `{"events":[{"type":"reading",` + reading + `}]}`
      expect lane.put("/stores/bondi/sessions/a", body).status() == 400
    }

    expect submit(lane, "a", "0 ".repeat(2_001)).status() == 400
  })
}

test "a lane's key works only for a lane's routes, at its own store, until it's revoked"
    with scenarios {
  with_server(() => {
    (lane, stranger) = (open_store("bondi"), open_store("bondi-north"))
    expect submit(stranger, "a", "").status() == 403
    expect submit(engineer(), "a", "").status() == 403
    expect lane.get("/products").status() == 403
    expect analyst().post("/stores/bondi/lanes/2/key", "").status() == 403
    expect engineer().post("/stores/nowhere/lanes/1/key", "").status() == 404
    expect engineer().get("/stores/bondi/lanes").json_at("lanes") == `["1"]`

    expect engineer().post("/stores/bondi/lanes/1/key", "").text_at("error") == "has_key"
    expect lane.get("/stores/bondi/whoami").text_at("lane") == "1"
    expect engineer().delete("/stores/bondi/lanes/1/key").status() == 204
    expect submit(lane, "a", "").status() == 401

    expect submit(new_lane("bondi", "1"), "a", "").status() == 200
    expect submit(lane, "a", "").status() == 401
  })
}

test "a session is kept, and can grow but can't be rewritten" with scenarios {
  with_server(() => {
    lane = open_store("bondi")
    expect submit(lane, "a", "milk 1040").text_at("decision") == "continue"
    expect submit(lane, "a", "milk").text_at("decision") == "wait"
    expect submit(lane, "a", "bread 700").text_at("error") == "events_changed"
    expect submit(new_lane("bondi", "2"), "a", "milk 1040 pay").text_at("error") == "session_taken"

    kill()
    start([])
    expect saved_session("a").json_at("events") == json.encode(shop.session("milk 1040"))
    listed = analyst().get("/stores/bondi/sessions")
    expect listed.text_at("sessions.0.decision") == "continue"
    expect listed.text_at("sessions.0.lane") == "1" and listed.int_at("sessions.size") == 1
    expect lane.get("/stores/bondi/sessions/a").status() == 403
  })
}

// The access test can't make every kind of event work by itself.
test "only a session's own lane adds to it, whatever the event" with scenarios {
  words = "milk {each("bread", "1040", "~1040", "pay", "=0", "my_bags", "skip:milk", "void:milk")}"
  with_server(() => {
    lane = open_store("bondi")
    expect submit(lane, "a", "milk").status() == 200
    others = [anonymous(), analyst(), engineer(), open_store("manly"), new_lane("bondi", "2")]
    expect others.map(other => submit(other, "a", words).status()) == [401, 403, 403, 403, 409]
    expect saved_session("a").int_at("events.size") == 1
    expect submit(lane, "a", words).status() == 200
    expect saved_session("a").json_at("events") == json.encode(shop.session(words))
  })
}

test "a void or a skip with no scan is refused, and nothing is stored" with scenarios {
  with_server(() => {
    lane = open_store("bondi")
    expect submit(lane, "a", "milk").status() == 200
    for words in [
      "milk void:bread",
      "milk void:milk void:milk",
      "milk skip:milk skip:milk",
      "milk skip:bread bread",
      "milk void:milk =0 skip:milk",
    ] {
      for id in ["a", "b"] { expect submit(lane, id, words).status() == 400 }
    }

    expect saved_session("a").int_at("events.size") == 1 and saved_session("b").status() == 404
  })
}

test "of submissions that overtake each other, the longest is kept" with scenarios {
  with_server(() => {
    lane = open_store("bondi")
    sent = ["milk", "milk 1040 9000", "milk 1040"]
    replies = simulate(only: [], () => tasks.map_index(3, i => submit(lane, "a", sent[i])))
    expect replies.map(reply => reply.text_at("decision")) == ["wait", "call_attendant", "continue"]
    expect saved_session("a").int_at("events.size") == 3
    expect saved_session("a").text_at("decision") == "call_attendant"
  })
}

test "of two submissions that disagree, only one is kept" with scenarios {
  with_server(() => {
    lane = open_store("bondi")
    sent = ["milk", "bread"]
    statuses =
      simulate(only: [], () => tasks.map_index(2, i => submit(lane, "a", sent[i]).status()))
    expect statuses.sorted() == [200, 409]
    expect saved_session("a").text_at("events.0.product")
      == sent[if statuses[0] == 200 { 0 } else { 1 }]
  })
}

test "of two lanes that begin a session at once, one gets it and keeps it" with scenarios {
  with_server(() => {
    both = [open_store("bondi"), new_lane("bondi", "2")]
    statuses =
      simulate(only: [], () => tasks.map_index(2, i => submit(both[i], "a", "milk").status()))
    expect statuses.sorted() == [200, 409]

    first = if statuses[0] == 200 { 0 } else { 1 }
    expect submit(both[1 - first], "a", "milk 1040").text_at("error") == "session_taken"
    expect saved_session("a").text_at("lane") == "{first + 1}"
    expect saved_session("a").int_at("events.size") == 1
  })
}

test "whatever fails, a session that was answered is kept, and a retry works" with scenarios {
  set_time_limit(5m)
  with_server(() => {
    lane = open_store("bondi")
    replies = simulate(() => tasks.map_index(2, i => submit(lane, "s{i}", "milk 1040")))
    for i, reply in replies {
      if reply.end is :status(200) { expect saved_session("s{i}").int_at("events.size") == 2 }
      expect submit(lane, "s{i}", "milk 1040").text_at("decision") == "continue"
    }
  })
}

test "a pack's QR code is an unknown product, and is kept as it was sent" with scenarios {
  with_server(() => {
    sent = `[{"type":"scan","product":"milk"},{"type":"reading","grams":1040,"settled":true},`
      + `{"type":"scan","product":"(01)09312345678907/lot?A 1"}]`
    call = open_store("bondi").put("/stores/bondi/sessions/a", "\{\"events\":{sent}}")
    expect call.status() == 200
    expect call.text_at("decision") == "call_attendant"
    expect call.text_at("reason") == "unknown_product" and call.int_at("unexplained.event") == 2
    expect saved_session("a").json_at("events") == sent

    expect label("a", "honest").status() == 204
    save_draft("same", `{}`)
    expect replay_counts("same") == (1, 1)
  })
}

// Expects a shopper and an analyst to be told just what they would if the code were caviar's, which
// has no stored range.
fn expect_like_any_unknown_product(lane: TestClient, code: Str) {
  for i, (words, outcome) in [
    ("milk 1040 caviar", "unknown_product"),
    ("milk 1040 caviar ~900", "scale_unsettled"),
    ("milk 1040 caviar void:caviar =1040 bread 1740 pay", "continue"),
    ("caviar =0 skip:caviar pay", "continue"),
  ] {
    body = events_body(words).replace(`"caviar"`, json.quote(code))
    told = lane.put("/stores/bondi/sessions/s{i}", body)
    expect told.body == submit(lane, "caviar{i}", words).body and told.contains(outcome)
    expect json.parse(saved_session("s{i}").body).at("events").tree()
      == json.parse(body).at("events").tree()
    expect label("s{i}", "honest").status() == 204
  }

  save_draft("a", heavier_milk)
  expect replay_counts("a") == (4, 4)
}

test "whatever a scanner reads is judged and kept" (code: Text) with scenarios {
  if code.is_empty() or shop.staples.has(code) { return }
  with_server(() => expect_like_any_unknown_product(open_store("bondi"), code))
}

test "a code is unknown if it's nearly a product's, or too long for a table's key" with scenarios {
  code = each(
    " ",
    "milk ",
    "milk\u{0}",
    "https://example.com/01/09312345678907?lot=é",
    "9".repeat(200_000),
  )
  with_server(() => expect_like_any_unknown_product(open_store("bondi"), code))
}

test "a scanned code can't be empty, and a product's still has to be a name" with scenarios {
  with_server(() => {
    empty = events_body("milk").replace("milk", "")
    expect open_store("bondi").put("/stores/bondi/sessions/a", empty).status() == 400

    code = "(01)09312345678907/lot?A 1"
    expect analyst().put("/stores/bondi/drafts/a", heavier_milk.replace("milk", code)).status()
      == 400
    expect engineer().put("/products/(01)09312345678907", milk).status() == 404
  })
}

test "an analyst labels a session, and the lane's later events don't undo that" with scenarios {
  with_server(() => {
    lane = open_store("bondi")
    expect label("a", "honest").status() == 404
    expect submit(lane, "a", "milk").status() == 200
    expect label("a", "dubious").status() == 400
    expect lane.put("/stores/bondi/sessions/a/label", `{"label":"honest"}`).status() == 403
    expect label("a", "honest").status() == 204
    expect submit(lane, "a", "milk 1040").status() == 200
    expect saved_session("a").text_at("label") == "honest"
  })
}

test "a session is kept for 30 days, or for as long as it has a label" with scenarios {
  with_server(() => {
    lane = open_store("bondi")
    expect submit(lane, "a", "milk").status() == 200
    add_labeled(lane, "b", "milk")
    wait(day * 30 - 1h)
    expect saved_session("a").status() == 200
    wait(2h)
    expect saved_session("a").status() == 404 and saved_session("b").status() == 200

    unlabel("b")
    wait(day * 30 - 1h)
    expect saved_session("b").status() == 200
    wait(2h)
    expect saved_session("b").status() == 404
  })
}

test "a session's 30 days run from its lane's last submission" with scenarios {
  with_server(() => {
    (lane, other) = (open_store("bondi"), new_lane("bondi", "2"))
    expect submit(lane, "a", "milk").status() == 200
    wait(day * 20)
    expect submit(lane, "a", "milk 1040").status() == 200
    wait(day * 30 - 1h)
    expect submit(other, "a", "milk 1040").status() == 409
    expect saved_session("a").status() == 200
    wait(2h)
    expect saved_session("a").status() == 404
  })
}

test "a session's 30 days start again when it loses its label" with scenarios {
  set_time_limit(120s)
  with_server(() => {
    lane = open_store("bondi")
    ids = ["corrected", "left", "extended"]
    for id in ids { add_labeled(lane, id, "milk") }
    submitted_at = saved_session("left").text_at("submitted_at")
    wait(day * 40)
    for id in ids { unlabel(id) }
    wait(day * 10)
    expect submit(lane, "extended", "milk 1040").status() == 200
    wait(day * 10)
    unlabel("left")

    wait(day * 9)
    kill()
    start([])
    expect saved_session("left").text_at("submitted_at") == submitted_at
    expect label("corrected", "needed_attendant").status() == 204

    // These are days 71, 79 and 81.
    for (days, statuses) in [(2, [200, 404, 200]), (8, [200, 404, 200]), (2, [200, 404, 404])] {
      wait(day * days)
      expect ids.map(id => saved_session(id).status()) == statuses
    }
  })
}

test "an analyst keeps drafts, which no lane is judged by" with scenarios {
  with_server(() => {
    path = "/stores/bondi/drafts/heavier"
    expect analyst().put(path, heavier_milk).status() == 404
    lane = open_store("bondi")
    expect lane.put(path, heavier_milk).status() == 403
    expect analyst().put(path, heavier_milk.replace("1100", "1000")).status() == 400
    expect analyst().put(path, heavier_milk).status() == 200
    expect analyst().get(path).body == heavier_milk
    expect analyst().get("/stores/bondi/drafts").json_at("drafts") == `["heavier"]`
    expect submit(lane, "a", "milk 1100").text_at("decision") == "call_attendant"
    expect analyst().delete(path).status() == 204
    expect analyst().get(path).status() == 404
  })
}

test "a draft is read back with only what it names, even after a crash" with scenarios {
  with_server(() => {
    _ = open_store("bondi")
    bodies = [
      `{"policy":{"accepts":["bag_lifted"]},"products":{}}`,
      `{"policy":{"noise_grams":5,"limits":{"own_bags":0}},"products":{}}`,
      `{"policy":{"limits":{"voids":0,"skips":20},"my_bags_grams":0},"products":{}}`,
      `{"policy":{"accepts":[]},"products":{"card":{"min_grams":3,"max_grams":14}}}`,
    ]

    for i, body in bodies {
      expect analyst().put("/stores/bondi/drafts/d{i}", body).body == body
    }

    kill()
    start([])
    for i, body in bodies {
      expect analyst().get("/stores/bondi/drafts/d{i}").body == body
    }
  })
}

test "a draft's ranges need both ends, and its values are those that could be stored"
    with scenarios {
  with_server(() => {
    _ = open_store("bondi")
    for body in [
      `{"policy":{"own_bag":{"max_grams":300}}}`,
      `{"policy":{"own_bag":{"min_grams":30}}}`,
      `{"policy":{"own_bag":{}}}`,
      `{"policy":{"own_bag":{"min_grams":31,"max_grams":30}}}`,
      `{"products":{"milk":{"max_grams":1100}}}`,
      `{"products":{"milk":{"exempt":true}}}`,
      `{"policy":{"limits":{"recent_scans":7}}}`,
      `{"policy":{"limits":{"skips":21}}}`,
      `{"policy":{"my_bags_grams":5001}}`,
      `{"policy":{"noise_grams":null}}`,
      `{"policy":{"noise":5}}`,
    ] {
      expect analyst().put("/stores/bondi/drafts/a", body).status() == 400
    }

    // An engineer's own policy still takes the defaults.
    saved = engineer().put("/stores/bondi", `{"accepts":[],"own_bag":{"max_grams":300}}`)
    expect saved.int_at("own_bag.min_grams") == 20
  })
}

test "what a draft leaves out is whatever is stored at the time of the replay" with scenarios {
  with_server(() => {
    lane = open_store("bondi")
    add_labeled(lane, "a", "card pay")
    save_draft("wider", `{"products":{"card":{"min_grams":3,"max_grams":14}}}`)
    expect replay_counts("wider") == (0, 0)
    expect engineer().put("/products/card", `{"min_grams":4,"max_grams":12}`).status() == 200
    expect replay_counts("wider") == (1, 1)

    add_labeled(lane, "b", "milk 1075 pay")
    save_draft("lifting", `{"policy":{"accepts":["bag_lifted"]}}`)
    expect replay_counts("lifting") == (2, 2)
    expect engineer().put("/stores/bondi", `{"accepts":[],"noise_grams":20}`).status() == 200
    expect replay_counts("lifting") == (1, 1)
  })
}

test "a draft may try another limit on skips" with scenarios {
  with_server(() => {
    lane = open_store("bondi")
    policy = `{"accepts":[],"limits":{"voids":1,"skips":1}}`
    expect engineer().put("/stores/bondi", policy).status() == 200
    words = "milk skip:milk bread skip:bread pay"
    expect submit(lane, "a", words).text_at("reason") == "too_many_skips"
    add_labeled(lane, "a", words)

    save_draft("more", `{"policy":{"limits":{"skips":2}}}`)
    save_draft("same", `{}`)
    expect replay_counts("more") == (1, 0) and replay_counts("same") == (1, 1)
  })
}

test "whoever saves, replays or deletes a draft, a lane is told the same" with scenarios {
  is_engineer = each(false, true)
  with_server(() => {
    (lane, staff) = (open_store("bondi"), if is_engineer { engineer() } else { analyst() })
    shops = ["milk 1100", "milk 1040 1120", "milk bread 1740", "caviar 50"]
    told = List.filled_by(shops.size, i => submit(lane, "s{i}", shops[i]).body)
    for i in 0..shops.size { expect label("s{i}", "honest").status() == 204 }

    path = "/stores/bondi/drafts/bondi"
    draft = `{"policy":{"accepts":["late_own_bag"]},"products":{`
      + `"milk":{"min_grams":1020,"max_grams":1100},"caviar":{"min_grams":50,"max_grams":50}}}`
    for step in 0..3 {
      match step {
        0 => expect staff.put(path, draft).status() == 200
        1 => expect staff.get("{path}/replay").int_at("changed.size") == shops.size
        else => expect staff.delete(path).status() == 204
      }

      for i, words in shops { expect submit(lane, "s{i}", words).body == told[i] }
    }
  })
}

test "a replay compares interruptions in the store's labeled sessions, and changes nothing"
    with scenarios {
  with_server(() => {
    (lane, other_lane) = (open_store("bondi"), open_store("manly"))
    add_labeled(lane, "a", "milk 1040 1120 pay")
    add_labeled(lane, "b", "milk 1100 pay")
    add_labeled(lane, "c", "milk 1040 1140 =1140 3000", "needed_attendant")
    add_labeled(lane, "d", "bread 700 800 pay", "needed_attendant")
    add_labeled(lane, "e", "milk 1040 pay")
    expect submit(lane, "unlabeled", "9000").status() == 200
    add_labeled(other_lane, "a", "9000", store: "manly")

    path = "/stores/bondi/drafts/bags"
    expect analyst().get("{path}/replay").status() == 404
    save_draft("bags", `{"policy":{"accepts":["late_own_bag"]}}`)
    replayed = analyst().get("{path}/replay")
    expect replayed.int_at("sessions") == 5 and replayed.int_at("changed.size") == 4
    expect replayed.json_at("live") == `{"interruptions":5,"honest_interrupted":2,"missed":0}`
    expect replayed.json_at("draft") == `{"interruptions":1,"honest_interrupted":0,"missed":1}`
    expect replayed.json_at("changed.2")
      == `{"id":"c","label":"needed_attendant","live":2,"draft":1}`

    first = analyst().get("{path}/replay?limit=3")
    rest = analyst().get("{path}/replay?from={first.text_at("next")}")
    expect first.int_at("sessions") == 3 and rest.int_at("sessions") == 2
    for page in [first, rest] {
      expect page.text_at("version") == replayed.text_at("version")
    }

    expect saved_session("a").text_at("decision") == "call_attendant"
    expect submit(lane, "f", "milk 1040 1120").text_at("decision") == "call_attendant"
  })
}

test "a replay counts the data at one moment, whatever changes while it runs" with scenarios {
  with_server(() => {
    lane = open_store("bondi")
    add_labeled(lane, "a", "milk 1040")
    save_draft("same", `{}`)

    // The session never has a call while it's labeled.
    (replayed, _) = simulate(
      only: [],
      () => tasks.all(
        () => engineer().get("/stores/bondi/drafts/same/replay"),
        () => {
          unlabel("a")
          expect submit(lane, "a", "milk 1040 9000").status() == 200
        },
      ),
    )

    expect replayed.json_at("live") == `{"interruptions":0,"honest_interrupted":0,"missed":0}`
  })
}

fn replay_and_adopt(name: Str) -> Reply { adopt(name, replayed_version(name)) }

const together = `{"policy":{"accepts":["bagged_together"],"limits":{"skips":5}}}`

test "an adopted policy keeps what the draft leaves out, and survives a crash" with scenarios {
  with_server(() => {
    _ = open_strict_stores()
    save_draft("a", together)
    policy = `{"accepts":["bagged_together"],"noise_grams":8,`
      + `"own_bag":{"min_grams":20,"max_grams":150},"limits":{"recent_scans":6,"items_together":3,`
      + `"recent_drops":2,"own_bags":2,"voids":3,"skips":5},"my_bags_grams":1000}`
    adopted = replay_and_adopt("a")
    expect adopted.status() == 200 and adopted.body == `{"policy":` + policy + `,"products":{}}`
    expect shown("/stores/bondi") == policy
    kill()
    start([])
    expect shown("/stores/bondi") == policy
  })
}

test "a shop that's under way is judged by an adopted policy, at that store alone" with scenarios {
  with_server(() => {
    (bondi, manly) = open_strict_stores()
    words = "milk bread 1740"
    call = submit(bondi, "a", words)
    expect call.text_at("reason") == "unexplained_addition"
      and call.int_at("unexplained.event") == 2

    save_draft("a", together)
    expect replay_and_adopt("a").status() == 200
    expect submit(bondi, "a", words).text_at("decision") == "continue"
    expect submit(manly, "a", words, "manly").body == call.body
  })
}

test "once a draft is adopted, its counts are the live ones, and no session has changed"
    with scenarios {
  with_server(() => {
    (lane, _) = open_strict_stores()
    add_labeled(lane, "a", "milk bread 1740")
    session = shown("/stores/bondi/sessions/a")
    save_draft("a", together)
    expect replay_counts("a") == (1, 0)

    expect replay_and_adopt("a").status() == 200
    save_draft("same", `{}`)
    expect replay_counts("same") == (0, 0)
    expect analyst().get("/stores/bondi/drafts/same/replay").int_at("sessions") == 1
    expect shown("/stores/bondi/sessions/a") == session
  })
}

test "adopted products, even new ones, reach every store" with scenarios {
  with_server(() => {
    (bondi, manly) = open_strict_stores()
    untouched = ["/products/bread", "/stores/bondi", "/stores/manly"]
    earlier = untouched.map(path => shown(path))
    draft = `{"products":{"card":{"min_grams":2,"max_grams":20},`
      + `"milk":{"min_grams":900,"max_grams":1060},"eggs":{"min_grams":600,"max_grams":700}}}`
    save_draft("a", draft)

    adopted = replay_and_adopt("a")
    expect adopted.json_at("products")
      == `{"card":{"min_grams":2,"max_grams":20,"exempt":true},`
        + `"milk":{"min_grams":900,"max_grams":1060,"exempt":false},`
        + `"eggs":{"min_grams":600,"max_grams":700,"exempt":false}}`
    for code in ["card", "milk", "eggs"] {
      expect shown("/products/{code}") == adopted.json_at("products.{code}")
    }

    expect untouched.map(path => shown(path)) == earlier
    words = "milk 950 eggs 1600 pay"
    expect submit(bondi, "a", words).text_at("decision") == "continue"
    expect submit(manly, "a", words, "manly").text_at("decision") == "continue"
  })
}

test "a draft is adopted over the policy that's stored at that moment" with scenarios {
  with_server(() => {
    _ = open_strict_stores()
    save_draft("a", `{"policy":{"noise_grams":10}}`)
    expect engineer().put("/stores/bondi", `{"accepts":["rebagged"]}`).status() == 200
    adopted = replay_and_adopt("a")
    expect adopted.json_at("policy.accepts") == `["rebagged"]`
    expect adopted.int_at("policy.noise_grams") == 10
    expect adopted.int_at("policy.limits.own_bags") == 4
  })
}

test "adopting a draft deletes just that one, even if it names nothing" with scenarios {
  with_server(() => {
    _ = open_strict_stores()
    for store in ["bondi", "manly"] { save_draft("same", `{}`, store) }
    save_draft("other", together)
    policy = shown("/stores/bondi")
    version = replayed_version("same")
    adopted = adopt("same", version)
    expect adopted.status() == 200 and adopted.body == `{"policy":` + policy + `,"products":{}}`

    expect engineer().get("/stores/bondi/drafts/same").status() == 404
    expect engineer().get("/stores/bondi/drafts/same/replay").status() == 404
    expect adopt("same", version).status() == 404
    expect shown("/stores/bondi/drafts") == `{"drafts":["other"]}`
    expect shown("/stores/manly/drafts") == `{"drafts":["same"]}`
  })
}

const policy_and_products = `{"policy":{"noise_grams":10},"products":{`
  + `"milk":{"min_grams":900,"max_grams":1060},"eggs":{"min_grams":600,"max_grams":700}}}`

// All that adopting a draft of bondi's may change.
fn adoptable() -> List<Text> {
  ["/stores/bondi", "/products", "/stores/bondi/drafts"].map(path => shown(path))
}

test "adopting at an unknown store, or a draft that it hasn't got, changes nothing" with scenarios {
  with_server(() => {
    _ = open_strict_stores()
    save_draft("a", policy_and_products)
    earlier = (adoptable(), shown("/stores"), shown("/stores/manly"))
    version = replayed_version("a")
    for store in ["nowhere", "manly"] { expect adopt("a", version, store).status() == 404 }
    expect adopt("b", version).status() == 404
    expect (adoptable(), shown("/stores"), shown("/stores/manly")) == earlier
    expect shown("/stores/bondi/drafts/a") == policy_and_products
  })
}

const noise_of_8 = `{"policy":{"noise_grams":8}}`
const any_noise = `{"policy":{"noise_grams":200000}}`

test "a draft isn't adopted without a version" with scenarios {
  with_server(() => {
    _ = open_store("bondi")
    save_draft("a", any_noise)
    earlier = adoptable()
    for query in ["", "?version="] {
      expect engineer().post("/stores/bondi/drafts/a/adopt{query}", "").status() == 400
    }

    expect adoptable() == earlier
  })
}

test "a draft that has changed since its replay isn't adopted, until it's changed back"
    with scenarios {
  with_eggs = `{"policy":{"noise_grams":8},"products":{"eggs":{"min_grams":600,"max_grams":700}}}`
  (other, is_deleted_first) = (each(any_noise, with_eggs), each(false, true))
  with_server(() => {
    _ = open_store("bondi")
    path = "/stores/bondi/drafts/a"
    save_draft("a", noise_of_8)
    adoption = "{path}/adopt?version={replayed_version("a")}"
    if is_deleted_first { expect analyst().delete(path).status() == 204 }
    save_draft("a", other)

    earlier = (adoptable(), shown(path))
    refused = engineer().post(adoption, "")
    expect refused.status() == 409 and refused.text_at("error") == "draft_changed"
    expect (adoptable(), shown(path)) == earlier

    save_draft("a", noise_of_8)
    kill()
    start([])
    expect analyst().post(adoption, "").status() == 403
    expect engineer().post(adoption, "").int_at("policy.noise_grams") == 8
    expect engineer().post(adoption, "").status() == 404
  })
}

test "nobody but an engineer may adopt a draft, even one that names nothing" with scenarios {
  draft = each(policy_and_products, `{}`)
  with_server(() => {
    (lane, _) = open_strict_stores()
    save_draft("a", draft)
    earlier = adoptable()
    others = [anonymous(), lane, analyst()]
    adoption = "/stores/bondi/drafts/a/adopt?version={replayed_version("a")}"
    expect others.map(other => other.post(adoption, "").status()) == [401, 403, 403]
    expect adoptable() == earlier
  })
}

test "drafts that are adopted at once all take effect, and each only once" with scenarios {
  with_server(() => {
    _ = open_strict_stores()
    save_draft("a", policy_and_products)
    save_draft("b", together)
    names = ["a", "a", "b"]
    versions = names.map(name => replayed_version(name))
    statuses =
      simulate(only: [], () => tasks.map_index(3, i => adopt(names[i], versions[i]).status()))
    expect statuses[..2].sorted() == [200, 404] and statuses[2] == 200

    policy = analyst().get("/stores/bondi")
    expect policy.int_at("noise_grams") == 10 and policy.int_at("limits.skips") == 5
  })
}

test "values that are saved during an adoption stay a draft" with scenarios {
  with_server(() => {
    _ = open_store("bondi")
    save_draft("a", noise_of_8)
    (path, version) = ("/stores/bondi/drafts/a", replayed_version("a"))
    statuses = simulate(only: [], () => tasks.map_index(2, i => match i {
      0 => adopt("a", version).status()
      else => analyst().put(path, any_noise).status()
    }))

    noise = analyst().get("/stores/bondi").int_at("noise_grams")
    expect (statuses[0], noise) is (200, 8) | (409, 5)
    expect analyst().get(path).int_at("policy.noise_grams") == 200_000
  })
}

test "a lane that asks during an adoption is judged by all of the draft or none" with scenarios {
  with_server(() => {
    (lane, _) = open_strict_stores()
    save_draft(
      "a",
      `{"policy":{"noise_grams":0},"products":{"milk":{"min_grams":1020,"max_grams":1068}}}`,
    )

    version = replayed_version("a")

    // With the noise, milk may weigh 1,068 g both before and after. Half of the draft would make
    // that 1,060 or 1,076.
    replies = simulate(only: [], () => tasks.map_index(3, i => match i {
      0 => adopt("a", version)
      1 => submit(lane, "fits", "milk 1068")
      else => submit(lane, "over", "milk 1069")
    }))

    expect replies[0].status() == 200
    expect replies[1..].map(reply => reply.text_at("decision")) == ["continue", "call_attendant"]
  })
}

test "whatever fails, a draft is adopted whole or not at all, and a retry works" with scenarios {
  set_time_limit(5m)
  with_server(() => {
    _ = open_strict_stores()
    save_draft("a", policy_and_products)
    earlier = adoptable()
    version = replayed_version("a")
    reply = simulate(() => adopt("a", version))
    if adoptable() == earlier {
      expect reply.end is not :status(200)
      expect adopt("a", version).status() == 200
    }

    expect analyst().get("/stores/bondi").int_at("noise_grams") == 10
    expect analyst().get("/products/milk").int_at("min_grams") == 900
    expect analyst().get("/products/eggs").int_at("min_grams") == 600
    expect adopt("a", version).status() == 404
  })
}

// A customer here is a store, whose only people are its lanes. The next two tests find each route
// by themselves. If one of them can't make a request work, send that route one here.
fn set_up_store(name: Str) -> Customer {
  (lane, spare) = (open_store(name), new_lane(name, "2"))
  add_labeled(lane, "{name}-first", "milk 3000 =3000 bread 3700 pay", store: name)
  for draft in ["heavier", "adopted"] { save_draft(draft, heavier_milk, name) }
  version = analyst().get("/stores/{name}/drafts/adopted/replay").text_at("version")
  expect adopt("adopted", version, name).status() == 200
  Customer {
    people: [lane],
    staff: [engineer(), analyst()],
    staff_only: [
      "/products/*",
      "/stores",
      "/stores/:store",
      "/stores/:store/lanes/*",
      "/stores/:store/drafts/*",
      "/stores/:store/sessions",
      "GET /stores/:store/sessions/:id",
      "/stores/:store/sessions/:id/label",
    ],
    refused: [
      (analyst(), "PUT DELETE /products/*"),
      (analyst(), "PUT /stores/:store"),
      (analyst(), "/stores/:store/lanes/*"),
      (analyst(), "POST /stores/:store/drafts/:name/adopt"),
    ],
    leavers: [(spare, engineer().new_request("DELETE", "/stores/{name}/lanes/2/key", ""))],
  }
}

test "each route keeps stores apart, and lanes out of the staff's routes" with scenarios {
  set_time_limit(5m)
  access_test.run(with_server, set_up_store)
}

test "no sequence of requests breaks a rule" (seed: request_search.Seed) with scenarios {
  request_search.run(with_server, seed, set_up_store)
}
