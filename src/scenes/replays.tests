// Analysts replay labeled sessions under a draft. src/replay.tests has how calls are counted.
import tasks
import server/scenarios
import /src/main { with_server }
import ./helpers {
  add_labeled, analyst, engineer, open_lenient_store, open_store, replay_counts, replayed_version,
  save_draft, saved_session, submit, unlabel,
}

test "what a draft leaves out is whatever is stored at the time of the replay" with scenarios {
  with_server(() => {
    lane = open_store("bondi")
    add_labeled(lane, "a", "card pay")
    save_draft("wider", `{"products":{"card":{"min_grams":3,"max_grams":14}}}`)
    expect replay_counts("wider") == (0, 0)
    expect engineer().put("/products/card", `{"min_grams":4,"max_grams":12}`).status() == 200
    expect replay_counts("wider") == (1, 1)

    add_labeled(lane, "b", "milk 1075 pay")
    save_draft("lifting", `{"policy":{"accepts":["bag_lifted"]}}`)
    expect replay_counts("lifting") == (2, 2)
    expect engineer().put("/stores/bondi", `{"accepts":[],"noise_grams":20}`).status() == 200
    expect replay_counts("lifting") == (1, 1)
  })
}

test "a draft may try another limit on skips" with scenarios {
  with_server(() => {
    lane = open_store("bondi")
    policy = `{"accepts":[],"limits":{"voids":1,"skips":1}}`
    expect engineer().put("/stores/bondi", policy).status() == 200
    words = "milk skip:milk bread skip:bread pay"
    expect submit(lane, "a", words).text_at("reason") == "too_many_skips"
    add_labeled(lane, "a", words)

    save_draft("more", `{"policy":{"limits":{"skips":2}}}`)
    save_draft("same", `{}`)
    expect replay_counts("more") == (1, 0) and replay_counts("same") == (1, 1)
  })
}

test "a replay compares interruptions in the store's labeled sessions, and changes nothing"
    with scenarios {
  with_server(() => {
    (lane, other_lane) = (open_store("bondi"), open_store("manly"))
    add_labeled(lane, "a", "milk 1040 1120 pay")
    add_labeled(lane, "b", "milk 1100 pay")
    add_labeled(lane, "c", "milk 1040 1140 =1140 3000", "needed_attendant")
    add_labeled(lane, "d", "bread 700 800 pay", "needed_attendant")
    add_labeled(lane, "e", "milk 1040 pay")
    expect submit(lane, "unlabeled", "9000").status() == 200
    add_labeled(other_lane, "a", "9000", store: "manly")

    path = "/stores/bondi/drafts/bags"
    expect analyst().get("{path}/replay").status() == 404
    save_draft("bags", `{"policy":{"accepts":["late_own_bag"]}}`)
    replayed = analyst().get("{path}/replay")
    expect replayed.int_at("sessions") == 5 and replayed.int_at("changed.size") == 4
    expect replayed.json_at("live") == `{"interruptions":5,"honest_interrupted":2,"missed":0}`
    expect replayed.json_at("draft") == `{"interruptions":1,"honest_interrupted":0,"missed":1}`
    expect replayed.json_at("changed.2")
      == `{"id":"c","label":"needed_attendant","live":2,"draft":1}`

    first = analyst().get("{path}/replay?limit=3")
    rest = analyst().get("{path}/replay?from={first.text_at("next")}")
    expect first.int_at("sessions") == 3 and rest.int_at("sessions") == 2
    for page in [first, rest] {
      expect page.text_at("version") == replayed.text_at("version")
    }

    expect saved_session("a").text_at("decision") == "call_attendant"
    expect submit(lane, "f", "milk 1040 1120").text_at("decision") == "call_attendant"
  })
}

test "a page of a replay has 1 to 10,000 sessions" with scenarios {
  with_server(() => {
    _ = open_lenient_store()
    save_draft("a", `{}`)
    path = "/stores/bondi/drafts/a/replay"
    statuses = [0, 10_000, 10_001].map(limit => analyst().get("{path}?limit={limit}").status())
    expect statuses == [400, 200, 400]
  })
}

test "deleting a product interrupts its sessions in a replay, but not their decisions"
    with scenarios {
  with_server(() => {
    add_labeled(open_lenient_store(), "a", "milk bread 1740")
    save_draft("strict", `{"policy":{"accepts":[]}}`)
    version = replayed_version("strict")
    expect replay_counts("strict") == (0, 1)

    expect engineer().delete("/products/bread").status() == 204
    expect replay_counts("strict") == (1, 1)
    replayed = analyst().get("/stores/bondi/drafts/strict/replay")
    expect replayed.json_at("changed") == "[]" and replayed.text_at("version") == version
    expect saved_session("a").text_at("decision") == "continue"
  })
}

// Engineers may hold these from an earlier release, so they mustn't change.
test "a replay gives a draft the same version under any name, at any store" with scenarios {
  with_server(() => {
    _ = (open_lenient_store(), open_store("manly"))
    for (store, name) in [("bondi", "a"), ("bondi", "b"), ("manly", "a")] {
      save_draft(name, `{"policy":{"accepts":[]}}`, store)
      expect replayed_version(name, store) == "RZzPn4bLg2SHY7rRxisqKUl2daHFspkQnI1iMHshN7Y"

      draft = `{"policy":{"noise_grams":8,"limits":{"voids":1}},`
        + `"products":{"milk":{"min_grams":900,"max_grams":1060}}}`
      save_draft(name, draft, store)
      expect replayed_version(name, store) == "sCqJx7RqWkXW1ivrbV2QnwTdpyN_tGOIxHtCkRjAQrk"
    }
  })
}

test "a replay counts the data at one moment, whatever changes while it runs" with scenarios {
  with_server(() => {
    lane = open_store("bondi")
    add_labeled(lane, "a", "milk 1040")
    save_draft("same", `{}`)

    // The session never has a call while it's labeled.
    (replayed, _) = simulate(
      only: [],
      () => tasks.all(
        () => engineer().get("/stores/bondi/drafts/same/replay"),
        () => {
          unlabel("a")
          expect submit(lane, "a", "milk 1040 9000").status() == 200
        },
      ),
    )

    expect replayed.json_at("live") == `{"interruptions":0,"honest_interrupted":0,"missed":0}`
  })
}
