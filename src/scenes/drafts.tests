// Analysts keep drafts.
import server/scenarios { kill, start }
import /src/main { with_server }
import ./helpers { analyst, engineer, heavier_milk, label, open_lenient_store, open_store, submit }

test "an analyst keeps drafts, which no lane is judged by" with scenarios {
  with_server(() => {
    path = "/stores/bondi/drafts/heavier"
    expect analyst().put(path, heavier_milk).status() == 404
    lane = open_store("bondi")
    expect lane.put(path, heavier_milk).status() == 403
    expect analyst().put(path, heavier_milk.replace("1100", "1000")).status() == 400
    expect analyst().put(path, heavier_milk).status() == 200
    expect analyst().get(path).body == heavier_milk
    expect analyst().get("/stores/bondi/drafts").json_at("drafts") == `["heavier"]`
    expect submit(lane, "a", "milk 1100").text_at("decision") == "call_attendant"
    expect analyst().delete(path).status() == 204
    expect analyst().get(path).status() == 404
  })
}

test "a draft is read back with only what it names, even after a crash" with scenarios {
  with_server(() => {
    _ = open_store("bondi")
    bodies = [
      `{"policy":{"accepts":["bag_lifted"]},"products":{}}`,
      `{"policy":{"noise_grams":5,"limits":{"own_bags":0}},"products":{}}`,
      `{"policy":{"limits":{"voids":0,"skips":20},"my_bags_grams":0},"products":{}}`,
      `{"policy":{"accepts":[]},"products":{"card":{"min_grams":3,"max_grams":14}}}`,
    ]

    for i, body in bodies {
      expect analyst().put("/stores/bondi/drafts/d{i}", body).body == body
    }

    kill()
    start([])
    for i, body in bodies {
      expect analyst().get("/stores/bondi/drafts/d{i}").body == body
    }
  })
}

test "a draft's ranges need both ends, and its values are those that could be stored"
    with scenarios {
  with_server(() => {
    _ = open_store("bondi")
    for body in [
      `{"policy":{"own_bag":{"max_grams":300}}}`,
      `{"policy":{"own_bag":{"min_grams":30}}}`,
      `{"policy":{"own_bag":{}}}`,
      `{"policy":{"own_bag":{"min_grams":31,"max_grams":30}}}`,
      `{"products":{"milk":{"max_grams":1100}}}`,
      `{"products":{"milk":{"exempt":true}}}`,
      `{"policy":{"limits":{"recent_scans":7}}}`,
      `{"policy":{"limits":{"skips":21}}}`,
      `{"policy":{"my_bags_grams":5001}}`,
      `{"policy":{"noise_grams":null}}`,
      `{"policy":{"noise":5}}`,
    ] {
      expect analyst().put("/stores/bondi/drafts/a", body).status() == 400
    }

    // An engineer's own policy still takes the defaults.
    saved = engineer().put("/stores/bondi", `{"accepts":[],"own_bag":{"max_grams":300}}`)
    expect saved.int_at("own_bag.min_grams") == 20
  })
}

test "the code of a draft's product may have 64 letters, and no more" with scenarios {
  with_server(() => {
    _ = open_lenient_store()
    drafts = [64, 65].map(size => heavier_milk.replace("milk", "m".repeat(size)))
    expect drafts.map(body => analyst().put("/stores/bondi/drafts/a", body).status()) == [200, 400]
  })
}

test "whoever saves, replays or deletes a draft, a lane is told the same" with scenarios {
  is_engineer = each(false, true)
  with_server(() => {
    (lane, staff) = (open_store("bondi"), if is_engineer { engineer() } else { analyst() })
    shops = ["milk 1100", "milk 1040 1120", "milk bread 1740", "caviar 50"]
    told = List.filled_by(shops.size, i => submit(lane, "s{i}", shops[i]).body)
    for i in 0..shops.size { expect label("s{i}", "honest").status() == 204 }

    path = "/stores/bondi/drafts/bondi"
    draft = `{"policy":{"accepts":["late_own_bag"]},"products":{`
      + `"milk":{"min_grams":1020,"max_grams":1100},"caviar":{"min_grams":50,"max_grams":50}}}`
    for step in 0..3 {
      match step {
        0 => expect staff.put(path, draft).status() == 200
        1 => expect staff.get("{path}/replay").int_at("changed.size") == shops.size
        else => expect staff.delete(path).status() == 204
      }

      for i, words in shops { expect submit(lane, "s{i}", words).body == told[i] }
    }
  })
}
