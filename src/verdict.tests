// Sessions that are written by hand. src/generated_sessions.tests has the made-up ones.
import ./model
import ./shop { session }
import ./tolerances { Explanation, SearchLimits }

const strict = Policy { accepts: [] }
const lenient = Policy { accepts: Explanation.all }
const rebagging = Policy { accepts: [:rebagged] }
const lifting = Policy { accepts: [:bag_lifted] }
const late_bags = Policy { accepts: [:late_own_bag], limits: SearchLimits { own_bags: 2 } }
const no_late_bags = Policy { accepts: [:rebagged, :bag_lifted] }
const two_scans = Policy { ..strict, limits: SearchLimits { recent_scans: 2 } }
const one_press = Policy { ..strict, limits: SearchLimits { voids: 1, skips: 1 } }

const first_milk = Scanned { event: 0, product: "milk" }

// Judges a session, and expects the model to agree with every part of the verdict.
pub fn judge_as_in_model(events: [Event], policy: Policy, catalog: Catalog) -> Verdict {
  verdict = judge(events, policy, catalog)
  best = model.answer(events, policy, catalog)
  expect (verdict.decision, verdict.reason) == (best.decision, best.reason)
  expect verdict.unexplained == best.unexplained
  expect model.follow(verdict.account, events, policy, catalog) == (best, verdict.left_to_bag)
  expect verdict.account.sum(entry => entry.explanations.size) == best.score.0
  verdict
}

fn verdict_on(words: Str, policy: Policy) -> Verdict {
  judge_as_in_model(session(words), policy, shop.catalog)
}

// Returns "continue", "wait" with its reason, or "call" with its reason and what's unexplained.
fn told(words: Str, policy: Policy) -> Text {
  verdict = verdict_on(words, policy)
  match (verdict.decision, verdict.reason, verdict.unexplained) {
    (:go_on, none, none) => "continue"
    (:wait, some(reason), _) => "wait {reason.name}"
    (:call_attendant, some(reason), some(at)) => "call {reason.name} at {at.event}"
      + if at.grams is some(grams) { ", {grams} g" } else { "" }
    else => panic("the verdict's parts don't go together")
  }
}

test "a shopper who bags what they scan continues" {
  expect told("", strict) == "continue"
  expect told("milk ~600 1040 bread 1740 pay", strict) == "continue"
}

test "a range holds to the gram, with the scale's noise on each side" {
  expect told("milk {each(1015, 1065)}", strict) == "continue"

  grams = each(1014, 1066)
  expect told("milk {grams}", strict) == "call unexplained_addition at 1, {grams} g"
}

test "an item that isn't bagged waits, until the shopper pays or scans on too far" {
  expect told("milk bread 700", two_scans) == "wait item_not_bagged"
  expect told("milk bread 700 pay", two_scans) == "call item_not_bagged at 3"
  expect told("milk bread 700 beans", two_scans) == "call item_not_bagged at 3"
  expect verdict_on("milk bread 700 beans", two_scans).left_to_bag == [first_milk]
}

test "an exempt item needn't register, but only explains its own weight, once" {
  expect told("card pay", strict) == "continue"
  expect told("card 10 pay", strict) == "continue"
  expect told("card milk 1075", strict) == "continue"
  expect told("card 500", strict) == "call unexplained_addition at 1, 500 g"
  expect told("card 10 20", strict) == "call unexplained_addition at 2, 10 g"
}

test "items are bagged together up to the store's limit" {
  expect told("milk bread beans 2230", lenient) == "continue"
  expect told("milk bread beans soup 2740", lenient) == "call unexplained_addition at 4, 2740 g"
}

test "an unsettled reading never brings a call" {
  expect told("milk ~9000", strict) == "wait scale_unsettled"
  expect told("milk ~9000 1040", strict) == "continue"
  expect told("milk ~900 pay", strict) == "wait scale_unsettled"
  expect told("milk 1040 ~900 pay 0", rebagging) == "wait item_not_bagged"
  expect told("milk 9000 ~9000", strict) == "wait scale_unsettled"
}

test "a shopper who is quicker than the scale, or whose item settles twice, gets a call" {
  expect told("milk 1030 1040", lenient) == "call unexplained_addition at 2, 10 g"
  expect told("milk ~1040 void:milk 1040", lenient) == "call unexplained_addition at 3, 1040 g"
  expect told("my_bags ~300 milk 300", lenient) == "call unexplained_addition at 3, 300 g"
}

test "a session doesn't end when the shopper pays" {
  expect told("milk 1040 pay 0", lenient) == "continue"
  expect told("milk 1040 pay 0", strict) == "call unexplained_removal at 3, -1040 g"
}

test "a removal or a product with no range brings a call" {
  expect told("milk 1040 0", strict) == "call unexplained_removal at 2, -1040 g"
  expect told("caviar", lenient) == "call unknown_product at 0"
}

test "a call comes with the best account up to what's unexplained" {
  verdict = verdict_on("milk bread 1740 beans 4000", lenient)
  items = [first_milk, Scanned { event: 1, product: "bread" }]
  expect verdict.account
    == [Entry { event: 2, grams: 1740, items, explanations: [:bagged_together] }]
  expect verdict.left_to_bag == [Scanned { event: 3, product: "beans" }]
  expect verdict.unexplained == Unexplained { event: 4, grams: 2260 }
}

test "an item explains a second addition only if it was taken out in between" {
  expect told("milk 1040 0", rebagging) == "wait item_not_bagged"
  expect told("milk 1040 0 1040 pay", rebagging) == "continue"
  expect told("milk 1040 0 1040 2080", rebagging) == "call unexplained_addition at 4, 1040 g"
  expect told("milk 1040 2080", lenient) == "call unexplained_addition at 2, 1040 g"

  account = verdict_on("milk 1040 0 1040", lenient).account
  expect account.all(entry => entry.items == [first_milk])
  expect account.map(entry => entry.grams) == [1040, -1040, 1040]
  expect account[1].explanations == [:rebagged]
}

test "only an item that's on the scale can be taken out, and one at a time" {
  expect told("milk bread 1040 340", rebagging) == "call unexplained_removal at 3, -700 g"
  expect told("milk 1040 bread 1740 0", rebagging) == "call unexplained_removal at 4, -1740 g"
}

test "an item hasn't been taken out while the scale holds more than the rest could weigh" {
  expect told("roast 1500 1000 2500 pay", rebagging) == "call unexplained_removal at 2, -500 g"
  expect told("roast 1500 1000 2500 2000", rebagging) == "call unexplained_removal at 2, -500 g"
  expect told("roast 1500 5 1500 pay", rebagging) == "continue"
  expect told("roast 1500 6 1500 pay", rebagging) == "call unexplained_removal at 2, -1494 g"
}

test "taking things out and putting them back makes no room for goods that weren't scanned" {
  expect told("roast 1500 1000 2500 pay", lenient) == "call unexplained_addition at 3, 1500 g"
  expect told("roast 1500 1000 0 1500 2000 pay", no_late_bags)
    == "call unexplained_addition at 5, 500 g"

  // Each time, the bag comes back heavier by the noise.
  expect told("roast 1505 0 1510 pay", lifting) == "continue"
  expect told("roast 1505 0 1510 0 1515 pay", lifting) == "call unexplained_addition at 5, 1515 g"
}

test "an item may weigh anything in its range, each time that it goes in or comes out" {
  expect told("roast 500 0 1500 pay", rebagging) == "continue"
}

test "a bag that stays out leaves room on the whole scale" {
  expect told("rice 5030 0 roast 1500 1000 2500 pay", lenient) == "continue"
}

test "a product that's lighter than the noise can't be bagged alone, unless it's exempt" {
  expect told("stamp 2 pay", lenient) == "call item_not_bagged at 2"
  expect told("exempt_stamp 2 pay", lenient) == "continue"
}

test "an own bag is fine before the first scan, and afterward only where that's accepted" {
  expect told("80 milk 1120", strict) == "continue"
  expect told("milk 1040 1120", strict) == "call unexplained_addition at 2, 80 g"
  expect told("milk 1040 1120", late_bags) == "continue"
}

test "an own bag may come with an item in it" {
  [entry] = verdict_on("milk 1140", late_bags).account else panic("there's one change")
  expect entry.own_bag and entry.items.size == 1 and entry.explanations == [:late_own_bag]
}

test "own bags are limited in weight and in number" {
  expect told("500", late_bags) == "call unexplained_addition at 0, 500 g"
  expect told("milk 1040 1195", late_bags) == "continue"
  expect told("milk 1040 1196", late_bags) == "call unexplained_addition at 2, 156 g"
  expect told("80 milk 1120 1200", late_bags) == "continue"
  expect told("80 milk 1120 1200 1280", late_bags) == "call unexplained_addition at 4, 80 g"
}

test "own bags go down one at a time" {
  expect told("milk 1040 1160 1280", lenient) == "continue"
  expect told("milk 1040 1280", lenient) == "call unexplained_addition at 2, 240 g"
}

test "the best account doesn't use an explanation that it can do without" {
  expect verdict_on("milk 1065", lenient).account[0].explanations.is_empty()
}

const three_bagged = "milk 1040 bread 1740 beans 2230"

test "a lifted bag may hold any of the items, and may stay out" {
  expect told("{three_bagged} {each(0, 490, 700, 1040, 1530)} pay", lifting) == "continue"
  expect told("{three_bagged} 700", rebagging) == "call unexplained_removal at 6, -1530 g"
}

test "a lifted bag comes back whole, and only once" {
  expect told("{three_bagged} 700 2230", lifting) == "continue"
  expect told("{three_bagged} 700 1740", lifting) == "call unexplained_addition at 7, 1040 g"
  expect told("{three_bagged} 700 2230 3760", lifting) == "call unexplained_addition at 8, 1530 g"
}

test "a lifted bag may come back with a new item in it" {
  back = verdict_on("{three_bagged} 700 soup 2740", lifting).account[4]
  expect back.put_back == [6] and back.items == [Scanned { event: 7, product: "soup" }]
  expect back.explanations == [:bag_lifted]
}

test "only the latest drops' bags can come back" {
  expect told("{three_bagged} 1190 490 2230", lifting) == "continue"
  expect told("{three_bagged} 1190 490 0 700", lifting) == "continue"
  expect told("{three_bagged} 1190 490 0 1040", lifting) == "call unexplained_addition at 9, 1040 g"
}

test "what's lifted and what's left both have to add up" {
  expect told("milk 1040 740", lenient) == "call unexplained_removal at 2, -300 g"
  expect told("milk 1040 0 -1040", lenient) == "call unexplained_removal at 3, -1040 g"

  // With a late own bag, which could have come in with the milk, 550 g would add up.
  expect told("milk 1040 beans 1530 1040 550", no_late_bags)
    == "call unexplained_removal at 5, -490 g"
}

test "one item may count both in a lifted bag and in what's left, even if it was never bagged" {
  expect told("milk 1040 soup 520", lifting) == "wait item_not_bagged"
}

test "a lifted bag may be the shopper's own, if they put one down" {
  expect told("100 milk 1140 0 1140", lifting) == "continue"
  expect told("milk 1040 940", lifting) == "call unexplained_removal at 2, -100 g"
}

test "a call stands until an attendant clears it, and the account then starts again" {
  expect told("milk 3000 1040", lenient) == "call unexplained_addition at 1, 3000 g"
  expect told("milk 3000 =3000", strict) == "continue"
  expect verdict_on("milk 3000 =3000 bread 3700", strict).account.map(entry => entry.event) == [4]
  expect told("milk 3000 =3000 1234", lifting) == "continue"
}

test "an attendant's visit doesn't free a scan that may be bagged, or make an own bag early" {
  expect told("milk 3000 =3000 4040", lenient) == "call unexplained_addition at 3, 1040 g"
  expect told("milk bread 1040 pay =1040 1740", lenient) == "call unexplained_addition at 5, 700 g"
  expect told("milk 3000 =3000 3080", strict) == "call unexplained_addition at 3, 80 g"
}

test "an item that's still in hand outlasts a visit, and goes in once or not at all" {
  verdict = verdict_on("milk 300 =300 1340 pay", strict)
  items = [first_milk]
  expect verdict.decision is :go_on
  expect verdict.account == [Entry { event: 3, grams: 1040, items, explanations: [] }]

  unbagged = verdict_on("milk 300 =300 pay", strict)
  expect unbagged.decision is :go_on and unbagged.left_to_bag.is_empty()
  expect told("milk 300 =300 1340 2380", strict) == "call unexplained_addition at 4, 1040 g"
  expect told("milk 300 =300 1314", strict) == "call unexplained_addition at 3, 1014 g"
  expect told("milk 300 =300 1366", strict) == "call unexplained_addition at 3, 1066 g"
}

test "an item is kept only if the rises since its scan add up to less than it could show" {
  expect told("milk 300 =1014 2054", strict) == "continue"
  expect told("milk 300 =1015 2055", strict) == "call unexplained_addition at 3, 1040 g"
  expect told("milk 500 1040 =1040 2080", strict) == "call unexplained_addition at 4, 1040 g"

  // Drops take nothing off, and neither noise nor a rise before the scan adds anything.
  expect told("milk 600 0 600 0 =0 1040", strict) == "call unexplained_addition at 6, 1040 g"
  expect told("milk 1014 =1019 2059", strict) == "continue"
  expect told("3000 milk =3000 4040", strict) == "continue"
}

test "kept items go in together with no explanation" {
  verdict = verdict_on("milk bread pay =0 1740 pay", strict)
  items = [first_milk, Scanned { event: 1, product: "bread" }]
  expect verdict.decision is :go_on
  expect verdict.account == [Entry { event: 4, grams: 1740, items, explanations: [] }]
}

test "a later visit tries a kept item again, with all the rises since its scan" {
  expect told("milk pay =0 300 =300 1340", strict) == "continue"
  expect told("milk pay =0 1040 =1040 2080", strict) == "call unexplained_addition at 5, 1040 g"
  expect told("milk 600 =600 1200 =1200 2240", strict) == "call unexplained_addition at 5, 1040 g"
}

test "only the latest items are kept, and they're the oldest in the new account" {
  expect told("milk bread beans =0 1040", two_scans) == "call unexplained_addition at 4, 1040 g"
  expect told("milk bread =0 beans 1040", two_scans) == "call unexplained_addition at 4, 1040 g"
  expect told("milk bread =0 beans 700 1190 pay", two_scans) == "continue"
  expect told("milk bread 700 =700 beans 1740 2230 pay", two_scans) == "continue"
}

test "a kept item may come out again, but a bag that was lifted before a visit is forgotten" {
  expect told("milk pay =0 1040 0 1040 pay", each(rebagging, lifting)) == "continue"
  expect told("milk 1040 0 =0 1040", lenient) == "call unexplained_addition at 4, 1040 g"
}

test "declared bags may weigh up to the store's limit in all, with no noise allowed" {
  expect told("my_bags 1000 milk 2040 pay", strict) == "continue"
  expect told("my_bags 1001", strict) == "call unexplained_addition at 1, 1001 g"
  expect told("my_bags 600 my_bags 1200", strict) == "call unexplained_addition at 3, 600 g"
  expect told("my_bags 600 my_bags 1000", strict) == "continue"
  expect told("my_bags 600 0 my_bags 500", lifting) == "call unexplained_addition at 4, 500 g"
  expect told("my_bags 600 =600 my_bags 1200", late_bags) == "continue"
}

test "declared bags are the next change, unless a scan or a visit comes first" {
  expect told("my_bags bread 700 pay", strict) == "continue"
  expect told("my_bags 3 ~900 pay 600", strict) == "continue"
  expect told("my_bags =0 600", lenient) == "call unexplained_addition at 2, 600 g"
  expect told("my_bags 300 600", strict) == "call unexplained_addition at 2, 300 g"
  expect told("milk 1040 my_bags 0 600", lenient) == "call unexplained_addition at 4, 600 g"

  // The rise is the bags and nothing else, though it fits the bread.
  expect told("bread my_bags 700", lenient) == "wait item_not_bagged"
  expect told("bread my_bags 700", strict) == "continue"
}

test "declared bags are late as own bags are, but aren't counted with them" {
  expect told("milk 1040 my_bags 1640 pay", strict) == "call unexplained_addition at 3, 600 g"

  late = verdict_on("milk 1040 my_bags 1640 pay", lenient)
  expect late.decision is :go_on
  expect late.account[1]
    == Entry { event: 3, grams: 600, own_bag: true, explanations: [:late_own_bag] }
  expect verdict_on("my_bags 600", lenient).account
    == [Entry { event: 1, grams: 600, own_bag: true, explanations: [] }]
  expect told("my_bags 100 200 300 my_bags 400", late_bags) == "continue"
}

test "any part of declared bags may be lifted" {
  expect told("my_bags 600 milk 1640 300 pay", lenient) == "continue"
  expect told("my_bags 600 300", strict) == "call unexplained_removal at 2, -300 g"
}

test "a skipped item goes in once or not at all" {
  expect told("milk skip:milk pay", strict) == "continue"
  expect told("milk skip:milk 1040 pay", strict) == "continue"
  expect told("milk skip:milk 1040 2080", strict) == "call unexplained_addition at 3, 1040 g"
  expect told("milk 1040 skip:milk 2080", strict) == "call unexplained_addition at 3, 1040 g"
  expect told("milk 1040 =1040 skip:milk 2080", strict) == "call unexplained_addition at 4, 1040 g"
}

test "a skipped item is treated as a kept one is" {
  expect told("milk bread skip:milk 1740 pay", strict) == "continue"
  expect told("milk skip:milk 1040 0 pay", rebagging) == "continue"
  expect told("milk skip:milk =0 1040 pay", strict) == "continue"
}

test "a skip is for the product's latest scan that isn't skipped" {
  expect verdict_on("milk milk skip:milk", strict).left_to_bag == [first_milk]
  expect told("milk milk skip:milk skip:milk pay", strict) == "continue"
}

test "skips are limited between two visits" {
  expect told("milk skip:milk =0 bread skip:bread pay", one_press) == "continue"
  expect told("milk skip:milk bread skip:bread pay", one_press) == "call too_many_skips at 3"
  expect told("caviar =0 skip:caviar milk skip:milk", one_press) == "call too_many_skips at 4"
  expect told("milk skip:milk bread ~5 skip:bread", one_press) == "wait scale_unsettled"
}

test "a voided item that's off the scale stays off" {
  verdict = verdict_on("milk milk 1040 void:milk pay", strict)
  expect verdict.decision is :go_on
  expect verdict.account == [Entry { event: 2, grams: 1040, items: [first_milk], explanations: [] }]
  expect told("milk void:milk 1040", strict) == "call unexplained_addition at 2, 1040 g"
  expect told("card void:card 8", strict) == "call unexplained_addition at 2, 8 g"

  // It keeps its place among the latest.
  expect told("milk bread void:bread beans", two_scans) == "call item_not_bagged at 3"
}

test "a voided item that weighs as much as an own bag needn't come out, if one may be late" {
  words = "chocolate 100 void:chocolate pay"
  expect told(words, lenient) == "continue"
  expect verdict_on(words, lenient).account
    == [Entry { event: 1, grams: 100, own_bag: true, explanations: [:late_own_bag] }]
  expect told(words, strict) == "call item_not_removed at 3"
}

test "a voided item that's on the scale has to be the next change" {
  waiting = verdict_on("milk 1040 void:milk", strict)
  expect waiting.decision is :wait and waiting.reason == :item_not_removed
  expect waiting.left_to_bag.is_empty()

  removed = verdict_on("milk 1040 void:milk 0 pay", strict)
  expect removed.decision is :go_on
  expect removed.account[1]
    == Entry { event: 3, grams: -1040, items: [first_milk], explanations: [] }
  expect told("milk 1040 void:milk pay", strict) == "call item_not_removed at 3"
  expect told("milk 1040 bread void:milk void:bread", strict) == "call item_not_removed at 4"
  expect told("milk 1040 void:milk bread", strict) == "wait item_not_removed"
  expect told("milk 1040 void:milk bread 1740", strict) == "call unexplained_addition at 4, 700 g"
  expect told("milk 1040 void:milk my_bags 1640", lenient)
    == "call unexplained_addition at 4, 600 g"
  expect told("milk 1040 void:milk 0 1040", lenient) == "call unexplained_addition at 4, 1040 g"
}

test "paying while the scale is moving lets a voided item come out" {
  expect told("milk 1040 void:milk ~500 pay 0", strict) == "continue"
  expect told("milk 1040 void:milk ~500 pay 1040", strict) == "call item_not_removed at 4"
  expect told("milk 1040 void:milk ~500 pay 500", strict) == "call unexplained_removal at 5, -540 g"
  expect told("milk 1040 bread void:milk ~500 pay 0", strict) == "call item_not_bagged at 5"

  // Without the unsettled reading, this payment would have come before the void.
  expect told("milk 1040 ~500 pay void:milk 1040", strict) == "wait item_not_removed"
  expect told("milk bread ~500 pay void:milk 0", strict) == "call item_not_bagged at 3"
}

test "a voided item may be an old one, and may have been lifted out already" {
  policy = Policy { ..lifting, limits: SearchLimits { recent_scans: 1 } }
  start = "milk 1040 bread 1740"
  expect told("{start} void:milk 700 pay", policy) == "continue"
  expect told("{start} 700 void:milk pay", policy) == "continue"
  expect told("{start} 700 void:milk 1740", policy) == "call unexplained_addition at 6, 1040 g"
  expect told("{start} void:milk 1040", policy) == "call unexplained_removal at 5, -700 g"

  // Only the latest drop counts, while it could come back, and for one item.
  expect told("=2000 milk 3040 bread 3740 2700 2000 void:milk", policy) == "wait item_not_removed"
  expect told("milk 1040 milk 2080 1040 void:milk void:milk", policy) == "wait item_not_removed"
  no_drops = Policy { ..lifting, limits: SearchLimits { recent_drops: 0 } }
  expect told("=2000 milk 3040 2000 void:milk", no_drops) == "wait item_not_removed"

  // None of that matters if the scale is empty.
  expect told("{start} 700 0 void:milk", policy) == "continue"
  expect told("milk 1040 0 void:milk", no_drops) == "continue"
}

test "a voided item is off a scale that holds too little for it" {
  words = "milk 1040 bread 1740 0 void:milk {each("", "pay", "void:bread pay")}"
  expect told(words, lenient) == "continue"
  expect verdict_on(words, lenient).account.map(entry => entry.grams) == [1040, 700, -1740]
}

test "what the scale holds is counted from 0, or from the lowest that any visit has left" {
  for start in ["milk 1040 =1014", "milk 1040 =1014 1019", "=-500 milk 540 =514"] {
    expect told("{start} void:milk", lenient) == "continue"
  }

  for start in [
    "milk 1040 =1015",
    "milk 1040 =1015 1010",
    "=-500 milk 540",
    "=-500 milk 540 =540",
  ] {
    expect told("{start} void:milk", lenient) == "wait item_not_removed"
  }
}

// Skipped water leaves so much room on the whole scale that only a bag's own rule can keep it off.
fn told_after_water(words: Str, policy: Policy) -> Text { told("water skip:water {words}", policy) }

test "a bag that's out can't come back if a voided item may be in it" {
  expect told_after_water("milk 1040 bread 1740 0 void:milk 1740", lenient)
    == "call unexplained_addition at 8, 1740 g"

  two_bags = "milk 1040 bread 1740 700 0 void:milk"
  expect told_after_water("{two_bags} 700 pay", lifting) == "continue"
  expect told_after_water("{two_bags} 1040", lifting) == "call unexplained_addition at 9, 1040 g"
  expect told_after_water("milk 1040 =1014 0 void:milk 1014", lifting) == "continue"
  expect told_after_water("milk 1040 =1015 0 void:milk 1015", lifting)
    == "call unexplained_addition at 7, 1015 g"

  one_scan = Policy { ..lifting, limits: SearchLimits { recent_scans: 1 } }
  expect told_after_water("bread 700 0 void:water 700 pay", one_scan) == "continue"
}

test "a voided item keeps no other bag out if it's exempt, was never bagged or was the last drop" {
  expect told_after_water("card 8 bread 708 0 void:card 708", lifting) == "continue"
  expect told_after_water("milk 1040 0 bread void:bread 1040", lifting) == "continue"
  expect told_after_water("milk 1040 bread 1740 700 0 void:bread 1040", lifting) == "continue"
}

test "a scale that holds too little for a voided item still has to fit without it" {
  // Both halves of the drop add up as the soup, which was never bagged.
  expect told("milk 1040 soup 520 void:milk", lifting) == "call item_not_removed at 4"
}

test "the whole scale has to fit without a voided item" {
  expect told("roast 1500 void:roast 1000", lenient) == "call unexplained_removal at 3, -500 g"
  expect told("roast 1500 1000 void:roast", lenient) == "call item_not_removed at 3"
  expect told("roast {each("=0", "skip:roast")} 1500 1000 void:roast", lenient)
    == "call item_not_removed at 4"
}

test "a voided item stays out of the whole scale after later rises" {
  expect told("roast void:roast roast 1500 void:roast 1000", strict)
    == "call unexplained_removal at 5, -500 g"
}

test "a voided item that was part of what an attendant left leaves room on the whole scale" {
  words = "milk 1040 =1040 void:milk 0 roast 1500 void:roast 1000 pay"
  expect told(words, strict) == "continue"
}

test "a voided exempt product may be the next change, but needn't" {
  expect told("card 8 void:card {each("pay", "0 pay", "pay 0", "milk 1048")}", strict) == "continue"
  expect told("card 8 void:card milk 1048 1040", strict) == "call unexplained_removal at 5, -8 g"
  expect told("card 8 milk void:card void:milk 0", strict) == "call unexplained_removal at 5, -8 g"
  expect told("card 8 0 void:card 8", lifting) == "call unexplained_addition at 4, 8 g"
  expect told("milk skip:milk 1040 void:milk pay", strict) == "call item_not_removed at 4"
}

test "a visit forgets a voided item, and a void reaches back past a visit" {
  expect told("milk 1040 void:milk =1040 pay", strict) == "continue"
  expect told("milk 1040 =1040 void:milk 0 pay", strict) == "continue"
  expect told("milk 300 void:milk =300 1340", strict) == "call unexplained_addition at 4, 1040 g"
  expect told("milk 300 =300 1340 void:milk pay", strict) == "call item_not_removed at 5"
}

test "the best account leaves nothing to remove, even if it leaves something to bag" {
  expect told("beans soup 500 void:{each("beans", "soup")}", strict) == "continue"
  expect told("beans soup bread 490 void:beans", strict) == "wait item_not_bagged"
  expect told("beans soup bread 490 void:beans pay", strict) == "call item_not_bagged at 5"
}

test "voids are limited between two visits, ahead of any other reason" {
  expect told("milk void:milk milk void:milk", one_press) == "call too_many_voids at 3"
  expect told("milk void:milk =0 milk void:milk pay", one_press) == "continue"

  words = "caviar =0 milk 1040 void:milk void:caviar"
  expect told(words, one_press) == "call too_many_voids at 5"
  expect told(words, strict) == "call unknown_product at 5"
}
