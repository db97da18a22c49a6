// These tests run the real server on a simulated network, disk and clock.
import server/scenarios { TestClient, anonymous, as_user, kill, start }

const staff_settings = [
  "ENGINEER_TOKENS=erin:[REDACTED]",
  "ANALYST_TOKENS=anna:[REDACTED]",
]

fn with_server(scene: fn()) { scenarios.run(main, settings: staff_settings, scene) }

fn engineer() -> TestClient {
  as_user("erin").with_header("authorization", "Bearer [REDACTED]")
}

fn analyst() -> TestClient {
  as_user("anna").with_header("authorization", "Bearer [REDACTED]")
}

const milk = `{"min_grams":1020,"max_grams":1060,"exempt":false}`

test "an engineer keeps a product's range, which survives a crash" with scenarios {
  with_server(() => {
    expect engineer().put("/products/milk", milk).status() == 200
    kill()
    start([])
    expect analyst().get("/products/milk").body == milk
    expect analyst().get("/products").text_at("products.0.code") == "milk"
    expect engineer().delete("/products/milk").status() == 204
    expect engineer().delete("/products/milk").status() == 404
    expect analyst().get("/products/milk").status() == 404
  })
}

test "only an engineer changes a product" with scenarios {
  with_server(() => {
    expect anonymous().put("/products/milk", milk).status() == 401
    expect analyst().put("/products/milk", milk).status() == 403
    expect analyst().delete("/products/milk").status() == 403
  })
}

test "a range is whole grams, in order" with scenarios {
  with_server(() => {
    for body in [
      `{"min_grams":10.5,"max_grams":20}`,
      `{"min_grams":21,"max_grams":20}`,
      `{"min_grams":-1,"max_grams":20}`,
      `{"min_grams":10,"max_grams":200001}`,
    ] {
      expect engineer().put("/products/milk", body).status() == 400
    }
  })
}

test "an engineer says which explanations a store accepts" with scenarios {
  with_server(() => {
    policy = `{"accepts":["bag_lifted"],"limits":{"own_bags":2}}`
    expect analyst().put("/stores/bondi", policy).status() == 403
    expect analyst().get("/stores/bondi").status() == 404
    expect engineer().put("/stores/bondi", policy).status() == 200

    saved = analyst().get("/stores/bondi")
    expect saved.json_at("accepts") == `["bag_lifted"]`
    expect saved.int_at("limits.own_bags") == 2 and saved.int_at("limits.recent_scans") == 6
    expect analyst().get("/stores").json_at("stores") == `["bondi"]`
  })
}

test "a policy that the search couldn't honor is refused" with scenarios {
  with_server(() => {
    for body in [
      `{}`,
      `{"accepts":["magic"]}`,
      `{"accepts":[],"limits":{"recent_scans":7}}`,
      `{"accepts":[],"own_bag":{"min_grams":200}}`,
    ] {
      expect engineer().put("/stores/bondi", body).status() == 400
    }
  })
}
