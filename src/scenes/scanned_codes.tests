// A scanner may read any text, such as a QR code's.
import json
import server/scenarios { TestClient }
import /src/main { with_server }
import /src/shop
import ./helpers {
  analyst, engineer, events_body, heavier_milk, label, milk, open_store, replay_counts, save_draft,
  saved_session, submit,
}

// Expects a shopper and an analyst to be told just what they would if the code were caviar's, which
// has no stored range.
fn expect_like_any_unknown_product(lane: TestClient, code: Str) {
  for i, (words, outcome) in [
    ("milk 1040 caviar", "unknown_product"),
    ("milk 1040 caviar ~900", "scale_unsettled"),
    ("milk 1040 caviar void:caviar =1040 bread 1740 pay", "continue"),
    ("caviar =0 skip:caviar pay", "continue"),
  ] {
    body = events_body(words).replace(`"caviar"`, json.quote(code))
    told = lane.put("/stores/bondi/sessions/s{i}", body)
    expect told.body == submit(lane, "caviar{i}", words).body and told.contains(outcome)
    expect json.parse(saved_session("s{i}").body).at("events").tree()
      == json.parse(body).at("events").tree()
    expect label("s{i}", "honest").status() == 204
  }

  save_draft("a", heavier_milk)
  expect replay_counts("a") == (4, 4)
}

test "a pack's QR code is an unknown product, and is kept as it was sent" with scenarios {
  with_server(() => {
    sent = `[{"type":"scan","product":"milk"},{"type":"reading","grams":1040,"settled":true},`
      + `{"type":"scan","product":"(01)09312345678907/lot?A 1"}]`
    call = open_store("bondi").put("/stores/bondi/sessions/a", "\{\"events\":{sent}}")
    expect call.status() == 200
    expect call.text_at("decision") == "call_attendant"
    expect call.text_at("reason") == "unknown_product" and call.int_at("unexplained.event") == 2
    expect saved_session("a").json_at("events") == sent

    expect label("a", "honest").status() == 204
    save_draft("same", `{}`)
    expect replay_counts("same") == (1, 1)
  })
}

test "whatever a scanner reads is judged and kept" (code: Text) with scenarios {
  if code.is_empty() or shop.staples.has(code) { return }
  with_server(() => expect_like_any_unknown_product(open_store("bondi"), code))
}

test "a code is unknown if it's nearly a product's, or too long for a table's key" with scenarios {
  code = each(
    " ",
    "milk ",
    "milk\u{0}",
    "https://example.com/01/09312345678907?lot=é",
    "9".repeat(200_000),
  )
  with_server(() => expect_like_any_unknown_product(open_store("bondi"), code))
}

test "a scanned code can't be empty, and a product's still has to be a name" with scenarios {
  with_server(() => {
    empty = events_body("milk").replace("milk", "")
    expect open_store("bondi").put("/stores/bondi/sessions/a", empty).status() == 400

    code = "(01)09312345678907/lot?A 1"
    expect analyst().put("/stores/bondi/drafts/a", heavier_milk.replace("milk", code)).status()
      == 400
    expect engineer().put("/products/(01)09312345678907", milk).status() == 404
  })
}
