// None of these is a default.
const stored = `{"accepts":["rebagged"],"noise_grams":20,"own_bag":{"min_grams":1,"max_grams":2},`
  + `"limits":{"recent_scans":3,"items_together":4,"recent_drops":1,"own_bags":5,`
  + `"voids":7,"skips":8},"my_bags_grams":900}`

fn under(draft: Str) -> Text {
  json.encode(json.decode<DraftPolicy>(draft).applied_to(json.decode<Policy>(stored)))
}

test "a draft changes just the part of a policy that it names" {
  expect under(each(`{}`, `{"limits":{}}`, stored)) == stored
  expect under(`{"accepts":[]}`) == stored.replace(`"rebagged"`, "")
  expect under(`{"noise_grams":0}`) == stored.replace("20", "0")
  expect under(`{"own_bag":{"min_grams":7,"max_grams":9}}`)
    == stored.replace(`1,"max_grams":2`, `7,"max_grams":9`)
  expect under(`{"limits":{"recent_scans":6}}`) == stored.replace(`scans":3`, `scans":6`)
  expect under(`{"limits":{"items_together":2}}`) == stored.replace(`together":4`, `together":2`)
  expect under(`{"limits":{"recent_drops":0}}`) == stored.replace(`drops":1`, `drops":0`)
  expect under(`{"limits":{"own_bags":0}}`) == stored.replace(`bags":5`, `bags":0`)
  expect under(`{"limits":{"voids":0}}`) == stored.replace(`voids":7`, `voids":0`)
  expect under(`{"limits":{"skips":20}}`) == stored.replace(`skips":8`, `skips":20`)
  expect under(`{"my_bags_grams":5000}`) == stored.replace("900", "5000")
}

test "a draft's product is exempt as it says, or else as it's stored" {
  (is_stored_exempt, exempt) = (each(false, true), each(false, true))
  card = Product { min_grams: 4, max_grams: 12, exempt: is_stored_exempt }
  wider = DraftProduct { min_grams: 3, max_grams: 14 }
  expect wider.applied_to(card) == Product { min_grams: 3, max_grams: 14, exempt: is_stored_exempt }
  expect not wider.applied_to(none).exempt
  expect DraftProduct { ..wider, exempt }.applied_to(card).exempt == exempt
  expect DraftProduct { ..wider, exempt }.applied_to(none).exempt == exempt
}

fn version_of(draft: Str) -> Text { json.decode<Draft>(draft).version() }

test "the same values have the same version, however they're written" {
  expect version_of(each(`{"policy":{}}`, `{"policy":{"limits":{}},"products":{}}`))
    == version_of(`{}`)
  expect version_of(`{"policy":{"accepts":["bag_lifted","rebagged","bag_lifted"]}}`)
    == version_of(`{"policy":{"accepts":["rebagged","bag_lifted"]}}`)

  (a, b) = (`"a":{"min_grams":1,"max_grams":2}`, `"b":{"min_grams":3,"max_grams":4}`)
  expect version_of("\{\"products\":\{{a},{b}}}") == version_of("\{\"products\":\{{b},{a}}}")
}

test "changing any one value, or naming one more, gives another version" {
  whole = `{"policy":` + stored + `,"products":{"p1":{"min_grams":10,"max_grams":30}}}`
  var drafts: List<Text> = [
    whole,
    `{}`,
    `{"policy":{"accepts":[]}}`,
    `{"policy":{"noise_grams":5}}`,
  ]
  drafts.push(whole.replace("rebagged", "bag_lifted"))
  for exempt in [false, true] { drafts.push(whole.replace("30", "30,\"exempt\":{exempt}")) }
  for at, byte in whole.bytes {
    if byte is '1'..='9' {
      drafts.push("{whole[..at]}{(byte - '0') % 9 + 1}{whole[at + 1..]}")
    }
  }

  expect drafts.size == 20 and Set.of(drafts.map(draft => version_of(draft))).size == 20
}

test "a version is safe in a URL, and covers all that adopting stores" (
  draft: Draft,
  live: Policy,
) {
  expect draft.version().size == 43 and Name.of(draft.version()) is not none

  (hashed, adopted) = (draft.normalized().policy_over(live), draft.policy_over(live))
  expect draft.normalized().products == draft.products
  expect Set.of(hashed.accepts) == Set.of(adopted.accepts)
  expect Policy { ..hashed, accepts: adopted.accepts } == adopted
}

test "a draft that the first version saved shows every value that it did" (saved: DraftV1) {
  var shown = json.encode(saved.policy)

  // That version didn't have these fields.
  if saved.policy is some(policy) {
    shown = shown
      .replace(",\"voids\":{policy.limits.voids},\"skips\":{policy.limits.skips}", "")
      .replace(",\"my_bags_grams\":{policy.my_bags_grams}", "")
  }

  draft = saved.upgraded()
  expect json.encode(draft.policy) == shown
  expect json.encode(draft.products) == json.encode(saved.products)
}
