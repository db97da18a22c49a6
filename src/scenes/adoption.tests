// Engineers adopt drafts.
import tasks
import server/scenarios { Reply, anonymous, kill, start }
import /src/main { with_server }
import ./helpers {
  add_labeled, adopt, analyst, engineer, open_store, open_strict_stores, replay_counts,
  replayed_version, save_draft, shown, submit,
}

const together = `{"policy":{"accepts":["bagged_together"],"limits":{"skips":5}}}`

const policy_and_products = `{"policy":{"noise_grams":10},"products":{`
  + `"milk":{"min_grams":900,"max_grams":1060},"eggs":{"min_grams":600,"max_grams":700}}}`

const noise_of_8 = `{"policy":{"noise_grams":8}}`
const any_noise = `{"policy":{"noise_grams":200000}}`

fn replay_and_adopt(name: Str) -> Reply { adopt(name, replayed_version(name)) }

// All that adopting a draft of bondi's may change.
fn adoptable() -> List<Text> {
  ["/stores/bondi", "/products", "/stores/bondi/drafts"].map(path => shown(path))
}

test "an adopted policy keeps what the draft leaves out, and survives a crash" with scenarios {
  with_server(() => {
    _ = open_strict_stores()
    save_draft("a", together)
    policy = `{"accepts":["bagged_together"],"noise_grams":8,`
      + `"own_bag":{"min_grams":20,"max_grams":150},"limits":{"recent_scans":6,"items_together":3,`
      + `"recent_drops":2,"own_bags":2,"voids":3,"skips":5},"my_bags_grams":1000}`
    adopted = replay_and_adopt("a")
    expect adopted.status() == 200 and adopted.body == `{"policy":` + policy + `,"products":{}}`
    expect shown("/stores/bondi") == policy
    kill()
    start([])
    expect shown("/stores/bondi") == policy
  })
}

test "a shop that's under way is judged by an adopted policy, at that store alone" with scenarios {
  with_server(() => {
    (bondi, manly) = open_strict_stores()
    words = "milk bread 1740"
    call = submit(bondi, "a", words)
    expect call.text_at("reason") == "unexplained_addition"
      and call.int_at("unexplained.event") == 2

    save_draft("a", together)
    expect replay_and_adopt("a").status() == 200
    expect submit(bondi, "a", words).text_at("decision") == "continue"
    expect submit(manly, "a", words, "manly").body == call.body
  })
}

test "once a draft is adopted, its counts are the live ones, and no session has changed"
    with scenarios {
  with_server(() => {
    (lane, _) = open_strict_stores()
    add_labeled(lane, "a", "milk bread 1740")
    session = shown("/stores/bondi/sessions/a")
    save_draft("a", together)
    expect replay_counts("a") == (1, 0)

    expect replay_and_adopt("a").status() == 200
    save_draft("same", `{}`)
    expect replay_counts("same") == (0, 0)
    expect analyst().get("/stores/bondi/drafts/same/replay").int_at("sessions") == 1
    expect shown("/stores/bondi/sessions/a") == session
  })
}

test "adopted products, even new ones, reach every store" with scenarios {
  with_server(() => {
    (bondi, manly) = open_strict_stores()
    untouched = ["/products/bread", "/stores/bondi", "/stores/manly"]
    earlier = untouched.map(path => shown(path))
    draft = `{"products":{"card":{"min_grams":2,"max_grams":20},`
      + `"milk":{"min_grams":900,"max_grams":1060},"eggs":{"min_grams":600,"max_grams":700}}}`
    save_draft("a", draft)

    adopted = replay_and_adopt("a")
    expect adopted.json_at("products")
      == `{"card":{"min_grams":2,"max_grams":20,"exempt":true},`
        + `"milk":{"min_grams":900,"max_grams":1060,"exempt":false},`
        + `"eggs":{"min_grams":600,"max_grams":700,"exempt":false}}`
    for code in ["card", "milk", "eggs"] {
      expect shown("/products/{code}") == adopted.json_at("products.{code}")
    }

    expect untouched.map(path => shown(path)) == earlier
    words = "milk 950 eggs 1600 pay"
    expect submit(bondi, "a", words).text_at("decision") == "continue"
    expect submit(manly, "a", words, "manly").text_at("decision") == "continue"
  })
}

test "a draft is adopted over the policy that's stored at that moment" with scenarios {
  with_server(() => {
    _ = open_strict_stores()
    save_draft("a", `{"policy":{"noise_grams":10}}`)
    expect engineer().put("/stores/bondi", `{"accepts":["rebagged"]}`).status() == 200
    adopted = replay_and_adopt("a")
    expect adopted.json_at("policy.accepts") == `["rebagged"]`
    expect adopted.int_at("policy.noise_grams") == 10
    expect adopted.int_at("policy.limits.own_bags") == 4
  })
}

test "adopting a draft deletes just that one, even if it names nothing" with scenarios {
  with_server(() => {
    _ = open_strict_stores()
    for store in ["bondi", "manly"] { save_draft("same", `{}`, store) }
    save_draft("other", together)
    policy = shown("/stores/bondi")
    version = replayed_version("same")
    adopted = adopt("same", version)
    expect adopted.status() == 200 and adopted.body == `{"policy":` + policy + `,"products":{}}`

    expect engineer().get("/stores/bondi/drafts/same").status() == 404
    expect engineer().get("/stores/bondi/drafts/same/replay").status() == 404
    expect adopt("same", version).status() == 404
    expect shown("/stores/bondi/drafts") == `{"drafts":["other"]}`
    expect shown("/stores/manly/drafts") == `{"drafts":["same"]}`
  })
}

test "adopting at an unknown store, or a draft that it hasn't got, changes nothing" with scenarios {
  with_server(() => {
    _ = open_strict_stores()
    save_draft("a", policy_and_products)
    earlier = (adoptable(), shown("/stores"), shown("/stores/manly"))
    version = replayed_version("a")
    for store in ["nowhere", "manly"] { expect adopt("a", version, store).status() == 404 }
    expect adopt("b", version).status() == 404
    expect (adoptable(), shown("/stores"), shown("/stores/manly")) == earlier
    expect shown("/stores/bondi/drafts/a") == policy_and_products
  })
}

test "a draft isn't adopted without a version" with scenarios {
  with_server(() => {
    _ = open_store("bondi")
    save_draft("a", any_noise)
    earlier = adoptable()
    for path in ["a/adopt", "a/adopt?version=", "unknown/adopt"] {
      expect engineer().post("/stores/bondi/drafts/{path}", "").status() == 400
    }

    expect adoptable() == earlier
  })
}

test "a draft that has changed since its replay isn't adopted, until it's changed back"
    with scenarios {
  with_eggs = `{"policy":{"noise_grams":8},"products":{"eggs":{"min_grams":600,"max_grams":700}}}`
  (other, is_deleted_first) = (each(any_noise, with_eggs), each(false, true))
  with_server(() => {
    _ = open_store("bondi")
    path = "/stores/bondi/drafts/a"
    save_draft("a", noise_of_8)
    adoption = "{path}/adopt?version={replayed_version("a")}"
    if is_deleted_first { expect analyst().delete(path).status() == 204 }
    save_draft("a", other)

    earlier = (adoptable(), shown(path))
    refused = engineer().post(adoption, "")
    expect refused.status() == 409 and refused.text_at("error") == "draft_changed"
    expect (adoptable(), shown(path)) == earlier

    save_draft("a", noise_of_8)
    kill()
    start([])
    expect analyst().post(adoption, "").status() == 403
    expect engineer().post(adoption, "").int_at("policy.noise_grams") == 8
    expect engineer().post(adoption, "").status() == 404
  })
}

test "nobody but an engineer may adopt a draft, even one that names nothing" with scenarios {
  draft = each(policy_and_products, `{}`)
  with_server(() => {
    (lane, _) = open_strict_stores()
    save_draft("a", draft)
    earlier = adoptable()
    others = [anonymous(), lane, analyst()]
    adoption = "/stores/bondi/drafts/a/adopt?version={replayed_version("a")}"
    expect others.map(other => other.post(adoption, "").status()) == [401, 403, 403]
    expect adoptable() == earlier
  })
}

test "drafts that are adopted at once all take effect, and each only once" with scenarios {
  with_server(() => {
    _ = open_strict_stores()
    save_draft("a", policy_and_products)
    save_draft("b", together)
    names = ["a", "a", "b"]
    versions = names.map(name => replayed_version(name))
    statuses =
      simulate(only: [], () => tasks.map_index(3, i => adopt(names[i], versions[i]).status()))
    expect statuses[..2].sorted() == [200, 404] and statuses[2] == 200

    policy = analyst().get("/stores/bondi")
    expect policy.int_at("noise_grams") == 10 and policy.int_at("limits.skips") == 5
  })
}

test "values that are saved during an adoption stay a draft" with scenarios {
  with_server(() => {
    _ = open_store("bondi")
    save_draft("a", noise_of_8)
    (path, version) = ("/stores/bondi/drafts/a", replayed_version("a"))
    statuses = simulate(only: [], () => tasks.map_index(2, i => match i {
      0 => adopt("a", version).status()
      else => analyst().put(path, any_noise).status()
    }))

    noise = analyst().get("/stores/bondi").int_at("noise_grams")
    expect (statuses[0], noise) is (200, 8) | (409, 5)
    expect analyst().get(path).int_at("policy.noise_grams") == 200_000
  })
}

test "a lane that asks during an adoption is judged by all of the draft or none" with scenarios {
  with_server(() => {
    (lane, _) = open_strict_stores()
    save_draft(
      "a",
      `{"policy":{"noise_grams":0},"products":{"milk":{"min_grams":1020,"max_grams":1068}}}`,
    )

    version = replayed_version("a")

    // With the noise, milk may weigh 1,068 g both before and after. Half of the draft would make
    // that 1,060 or 1,076.
    replies = simulate(only: [], () => tasks.map_index(3, i => match i {
      0 => adopt("a", version)
      1 => submit(lane, "fits", "milk 1068")
      else => submit(lane, "over", "milk 1069")
    }))

    expect replies[0].status() == 200
    expect replies[1..].map(reply => reply.text_at("decision")) == ["continue", "call_attendant"]
  })
}

test "whatever fails, a draft is adopted whole or not at all, and a retry works" with scenarios {
  set_time_limit(5m)
  with_server(() => {
    _ = open_strict_stores()
    save_draft("a", policy_and_products)
    earlier = adoptable()
    version = replayed_version("a")
    reply = simulate(() => adopt("a", version))
    if adoptable() == earlier {
      expect reply.end is not :status(200)
      expect adopt("a", version).status() == 200
    }

    expect analyst().get("/stores/bondi").int_at("noise_grams") == 10
    expect analyst().get("/products/milk").int_at("min_grams") == 900
    expect analyst().get("/products/eggs").int_at("min_grams") == 600
    expect adopt("a", version).status() == 404
  })
}
