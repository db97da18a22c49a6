// None of these is a default.
const stored = `{"accepts":["rebagged"],"noise_grams":20,"own_bag":{"min_grams":1,"max_grams":2},`
  + `"limits":{"recent_scans":3,"items_together":4,"recent_drops":1,"own_bags":5,`
  + `"voids":7,"skips":8},"my_bags_grams":900}`

fn under(draft: Str) -> Text {
  json.encode(json.decode<DraftPolicy>(draft).applied_to(json.decode<Policy>(stored)))
}

test "a draft changes just the part of a policy that it names" {
  expect under(each(`{}`, `{"limits":{}}`, stored)) == stored
  expect under(`{"accepts":[]}`) == stored.replace(`"rebagged"`, "")
  expect under(`{"noise_grams":0}`) == stored.replace("20", "0")
  expect under(`{"own_bag":{"min_grams":7,"max_grams":9}}`)
    == stored.replace(`1,"max_grams":2`, `7,"max_grams":9`)
  expect under(`{"limits":{"recent_scans":6}}`) == stored.replace(`scans":3`, `scans":6`)
  expect under(`{"limits":{"items_together":2}}`) == stored.replace(`together":4`, `together":2`)
  expect under(`{"limits":{"recent_drops":0}}`) == stored.replace(`drops":1`, `drops":0`)
  expect under(`{"limits":{"own_bags":0}}`) == stored.replace(`bags":5`, `bags":0`)
  expect under(`{"limits":{"voids":0}}`) == stored.replace(`voids":7`, `voids":0`)
  expect under(`{"limits":{"skips":20}}`) == stored.replace(`skips":8`, `skips":20`)
  expect under(`{"my_bags_grams":5000}`) == stored.replace("900", "5000")
}

test "a draft's product is exempt as it says, or else as it's stored" {
  (is_stored_exempt, exempt) = (each(false, true), each(false, true))
  card = Product { min_grams: 4, max_grams: 12, exempt: is_stored_exempt }
  wider = DraftProduct { min_grams: 3, max_grams: 14 }
  expect wider.applied_to(card) == Product { min_grams: 3, max_grams: 14, exempt: is_stored_exempt }
  expect not wider.applied_to(none).exempt
  expect DraftProduct { ..wider, exempt }.applied_to(card).exempt == exempt
  expect DraftProduct { ..wider, exempt }.applied_to(none).exempt == exempt
}

test "a draft that the first version saved shows every value that it did" (saved: DraftV1) {
  var shown = json.encode(saved.policy)

  // That version didn't have these fields.
  if saved.policy is some(policy) {
    shown = shown
      .replace(",\"voids\":{policy.limits.voids},\"skips\":{policy.limits.skips}", "")
      .replace(",\"my_bags_grams\":{policy.my_bags_grams}", "")
  }

  draft = saved.upgraded()
  expect json.encode(draft.policy) == shown
  expect json.encode(draft.products) == json.encode(saved.products)
}
