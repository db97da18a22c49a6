// A lane signs in with its key, and gets verdicts.
import server/scenarios
import /src/main { with_server }
import ./helpers { analyst, engineer, new_lane, open_lenient_store, open_store, submit }

test "a lane gets its answer with the best account" with scenarios {
  with_server(() => {
    reply = open_store("bondi").put(
      "/stores/bondi/sessions/a",
      """
        \{"events": [
          \{"type": "scan", "product": "milk"},
          \{"type": "scan", "product": "bread"},
          \{"type": "reading", "grams": 2500, "settled": false},
          \{"type": "reading", "grams": 1741, "settled": true},
          \{"type": "pay"}
        ]}
        """,
    )

    expect reply.body
      == `{"decision":"continue","reason":null,"account":[{"event":3,"grams":1741,`
        + `"items":[{"event":0,"product":"milk"},{"event":1,"product":"bread"}],"own_bag":false,`
        + `"put_back":[],"explanations":["bagged_together"]}],"left_to_bag":[],"unexplained":null}`
  })
}

test "a lane is judged by the tolerances that are stored now" with scenarios {
  with_server(() => {
    lane = open_store("bondi")
    expect submit(lane, "a", "milk").text_at("decision") == "wait"
    expect submit(lane, "a", "milk 1100").text_at("decision") == "call_attendant"
    expect engineer().put("/products/milk", `{"min_grams":1020,"max_grams":1100}`).status() == 200
    expect submit(lane, "a", "milk 1100").text_at("decision") == "continue"
  })
}

test "a reading is whole grams, and says whether it has settled" with scenarios {
  with_server(() => {
    lane = open_store("bondi")
    for reading in [`"grams":1.5,"settled":true`, `"grams":200001,"settled":true`, `"grams":1`] {
      body = `{"events":[{"type":"reading",` + reading + `}]}`
      expect lane.put("/stores/bondi/sessions/a", body).status() == 400
    }

    expect submit(lane, "a", "0 ".repeat(2_001)).status() == 400
  })
}

test "a submission may be 512 KiB, and no more" with scenarios {
  with_server(() => {
    (lane, path) = (open_lenient_store(), "/stores/bondi/sessions/a")
    expect lane.put(path, `{"events":[]}`.pad_end(524_288)).text_at("decision") == "continue"

    refused = lane.put(path, `{"events":[]}`.pad_end(524_289))
    expect refused.status() == 413 and refused.text_at("error") == "too_large"
  })
}

test "a lane's key works only for a lane's routes, at its own store, until it's revoked"
    with scenarios {
  with_server(() => {
    (lane, stranger) = (open_store("bondi"), open_store("bondi-north"))
    expect submit(stranger, "a", "").status() == 403
    expect submit(engineer(), "a", "").status() == 403
    expect lane.get("/products").status() == 403
    expect analyst().post("/stores/bondi/lanes/2/key", "").status() == 403
    expect engineer().post("/stores/nowhere/lanes/1/key", "").status() == 404
    expect engineer().get("/stores/bondi/lanes").json_at("lanes") == `["1"]`

    expect engineer().post("/stores/bondi/lanes/1/key", "").text_at("error") == "has_key"
    expect lane.get("/stores/bondi/whoami").text_at("lane") == "1"
    expect engineer().delete("/stores/bondi/lanes/1/key").status() == 204
    expect submit(lane, "a", "").status() == 401

    expect submit(new_lane("bondi", "1"), "a", "").status() == 200
    expect submit(lane, "a", "").status() == 401
  })
}
