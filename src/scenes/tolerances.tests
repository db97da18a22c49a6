// Engineers keep products' ranges and stores' policies.
import server/scenarios { anonymous, kill, start }
import /src/main { with_server }
import ./helpers { analyst, engineer, milk, open_lenient_store, shown }

test "an engineer keeps a product's range, which survives a crash" with scenarios {
  with_server(() => {
    expect engineer().put("/products/milk", milk).status() == 200
    kill()
    start([])
    expect analyst().get("/products/milk").body == milk
    expect analyst().get("/products").text_at("products.0.code") == "milk"
    expect engineer().delete("/products/milk").status() == 204
    expect engineer().delete("/products/milk").status() == 404
    expect analyst().get("/products/milk").status() == 404
  })
}

test "a list comes in pages of 1 to 1,000 rows" with scenarios {
  with_server(() => {
    _ = open_lenient_store()
    first = analyst().get("/products?limit=2")
    expect first.int_at("products.size") == 2
    expect [0, 1].map(at => first.text_at("products.{at}.code")) == ["bread", "chocolate"]
    expect shown("/products?limit=2&from={first.text_at("next")}")
      == `{"products":[{"code":"milk","min_grams":1020,"max_grams":1060,"exempt":false}]}`

    statuses = [0, 1_000, 1_001].map(limit => analyst().get("/products?limit={limit}").status())
    expect statuses == [400, 200, 400]
  })
}

test "only an engineer changes a product" with scenarios {
  with_server(() => {
    expect anonymous().put("/products/milk", milk).status() == 401
    expect analyst().put("/products/milk", milk).status() == 403
    expect analyst().delete("/products/milk").status() == 403
  })
}

test "a range is whole grams, in order" with scenarios {
  with_server(() => {
    for body in [
      `{"min_grams":10.5,"max_grams":20}`,
      `{"min_grams":21,"max_grams":20}`,
      `{"min_grams":-1,"max_grams":20}`,
      `{"min_grams":10,"max_grams":200001}`,
    ] {
      expect engineer().put("/products/milk", body).status() == 400
    }
  })
}

test "an engineer says which explanations a store accepts" with scenarios {
  with_server(() => {
    policy = `{"accepts":["bag_lifted"],"limits":{"own_bags":2}}`
    expect analyst().put("/stores/bondi", policy).status() == 403
    expect analyst().get("/stores/bondi").status() == 404
    expect engineer().put("/stores/bondi", policy).status() == 200

    saved = analyst().get("/stores/bondi")
    expect saved.json_at("accepts") == `["bag_lifted"]`
    expect saved.int_at("limits.own_bags") == 2 and saved.int_at("limits.recent_scans") == 6
    expect saved.int_at("limits.voids") == 3 and saved.int_at("limits.skips") == 3
    expect saved.int_at("my_bags_grams") == 1_000
    expect analyst().get("/stores").json_at("stores") == `["bondi"]`
  })
}

test "a policy that the search couldn't honor is refused" with scenarios {
  with_server(() => {
    for body in [
      `{}`,
      `{"accepts":["magic"]}`,
      `{"accepts":[],"limits":{"recent_scans":7}}`,
      `{"accepts":[],"own_bag":{"min_grams":200}}`,
      `{"accepts":[],"limits":{"voids":21}}`,
      `{"accepts":[],"limits":{"skips":-1}}`,
      `{"accepts":[],"my_bags_grams":5001}`,
    ] {
      expect engineer().put("/stores/bondi", body).status() == 400
    }
  })
}
