# Bagging Scale Explanations

A supermarket's self-checkout weighs what goes into the bagging area, and stops the shopper if the weight doesn't match their scans. Most mismatches are innocent: someone bags two things at once, lifts out a full bag or puts down their own bag late. This HTTP service looks for such an explanation before it calls an attendant.

- A **lane**, which is one checkout, sends its scans and scale readings. It's told to continue, wait or call an attendant, and gets the best **account** of what the shopper did.
- **Engineers** keep the tolerances. Those are each product's weight range, and each store's **policy** on which explanations it accepts.
- **Analysts** label past sessions and replay them under a **draft** of other tolerances, to see how many interruptions it would bring. An engineer can then adopt the draft.

## Run it
Build and start the server. Each list of tokens is `name:token,…`, and a real token should be long and random.

```sh
stet build
export ENGINEER_TOKENS=erin:example-engineer-token ANALYST_TOKENS=anna:example-analyst-token
tmp/main
```

It listens on `HOST` and `PORT` (127.0.0.1 and 8080), and keeps its data in the folder `DATA` (data). Run this in another bash shell, with curl 7.82 or later:

```sh
send() { curl -sS -X "$2" "localhost:8080$3" -H "Authorization: Bearer $1" ${4:+--json "$4"}; echo; }
erin=example-engineer-token anna=example-analyst-token

# An engineer sets up two products, a store and a lane.
send $erin PUT /products/milk '{"min_grams":1020,"max_grams":1060}'
send $erin PUT /products/bread '{"min_grams":680,"max_grams":720}'
send $erin PUT /stores/bondi '{"accepts":["bagged_together","bag_lifted"]}'
lane=$(send $erin POST /stores/bondi/lanes/1/key | sed 's/.*"key":"\([^"]*\)".*/\1/')

# A shopper bags both at once.
send $lane PUT /stores/bondi/sessions/a1 '{"events":[
  {"type":"scan","product":"milk"},
  {"type":"scan","product":"bread"},
  {"type":"reading","grams":1740,"settled":true}]}'

# An analyst labels that session, and tries a stricter store.
send $anna PUT /stores/bondi/sessions/a1/label '{"label":"honest"}'
send $anna PUT /stores/bondi/drafts/strict '{"policy":{"accepts":[]}}'
send $anna GET /stores/bondi/drafts/strict/replay
```

Each `send` prints its reply. The lane is told to continue, because the milk and the bread were bagged together:

```json
{"decision":"continue","reason":null,"account":[{"event":2,"grams":1740,"items":[{"event":0,"product":"milk"},{"event":1,"product":"bread"}],"own_bag":false,"put_back":[],"explanations":["bagged_together"]}],"left_to_bag":[],"unexplained":null}
```

The last reply tells the analyst that the draft would have interrupted this honest shopper:

```json
{"sessions":1,"live":{"interruptions":0,"honest_interrupted":0,"missed":0},"draft":{"interruptions":1,"honest_interrupted":1,"missed":0},"changed":[{"id":"a1","label":"honest","live":0,"draft":1}],"version":"RZzPn4bLg2SHY7rRxisqKUl2daHFspkQnI1iMHshN7Y"}
```

## Routes
| Route | Who | What |
|-|-|-|
| `PUT`, `DELETE /products/:code` | engineer | `{min_grams, max_grams, exempt}`, for every store |
| `PUT /stores/:store` | engineer | The store's policy, below |
| `POST`, `DELETE /stores/:store/lanes/:lane/key` | engineer | Issues or revokes a lane's key, which is shown once |
| `GET /stores/:store/lanes` | engineer | The lanes that have keys |
| `PUT /stores/:store/sessions/:id` | lane | `{events}`, with all of the session so far |
| `GET /stores/:store/whoami` | lane | Tries its key |
| `GET /products[/:code]`, `/stores[/:store]`, `/stores/:store/sessions[/:id]`, `/stores/:store/drafts[/:name]` | analyst | What's stored |
| `PUT`, `DELETE /stores/:store/sessions/:id/label` | analyst | `{label}`: `honest` or `needed_attendant` |
| `PUT`, `DELETE /stores/:store/drafts/:name` | analyst | `{policy, products}`, which are both optional. `products` has ranges by code. See Drafts and replays, below |
| `GET /stores/:store/drafts/:name/replay` | analyst | Interruptions in the store's labeled sessions, as stored and under the draft, with the draft's `version` |
| `POST /stores/:store/drafts/:name/adopt?version=` | engineer | Stores the draft's values, and deletes it. Its products change for every store |
| `GET /healthz` | anyone | |

An engineer may do whatever an analyst may. A list or a replay takes `?limit=`, and if there's more, its reply has a `next` to pass as `?from=`.

A policy needs only `accepts`. These are the defaults for the rest:

```json
{"accepts": ["bagged_together", "rebagged", "bag_lifted", "late_own_bag"],
 "noise_grams": 5,
 "own_bag": {"min_grams": 20, "max_grams": 150},
 "limits": {"recent_scans": 6, "items_together": 3, "recent_drops": 2, "own_bags": 4,
            "voids": 3, "skips": 3},
 "my_bags_grams": 1000}
```

The limits may be 1 to 6, 2 to 6, 0 to 2, 0 to 8, 0 to 20 and 0 to 20, in that order, and `my_bags_grams` 0 to 5,000.

An event's `type` is `scan`, `void` or `skip` (with `product`), `reading` (with `grams` and `settled`), `my_bags`, `pay`, or `cleared` (an attendant's **visit**, with the `grams` that they left). A `product` may be any text that isn't empty, and is stored and shown as sent. One that no product could have, such as a QR code's URL, is an unknown product like any other. A reading is the whole weight on the scale, which starts at 0. Replies name an event by its position, from 0. A void or a skip with no scan to go with it gets 400, and nothing is stored.

## How a session is judged
A settled reading is a change if it's more than `noise_grams` from the weight after the last change. An account explains every change:

- **A rise** is any of the `recent_scans` latest items that are off the scale, any lifted bags that come back, and at most one bag of the shopper's own. It has to be within their ranges added up, give or take the noise.
  - Two or more items that aren't exempt are `bagged_together`, up to `items_together`.
  - An own bag is a `late_own_bag` once the scanning has begun. There can be `own_bags` of them, early or late.
- **A drop** is one of those latest items, taken out to be `rebagged`, or else a `bag_lifted`. That bag may stay out, or come back whole while it's among the `recent_drops` latest drops. Either way, what came off and what's left both have to add up from scanned items and own bags.
- **The whole scale** can't show more after a change than the account's things could weigh. Those are the scanned items that aren't still to be bagged, the own bags and what an attendant left.
- **An item** has to be bagged before `pay`, and before it stops being one of the latest. An exempt one needn't register, but if it does, it has to weigh what its range says.

| `decision` | `reason` | When |
|-|-|-|
| `wait` | `scale_unsettled` | The latest reading is unsettled, whatever else is so. |
| `continue` | | An account that the store accepts leaves nothing to remove or to bag. |
| `wait` | `item_not_bagged` | There are such accounts with nothing to remove, but each leaves something to bag. The shopper may scan on. |
| `wait` | `item_not_removed` | There are such accounts, but in each a voided item has to come out. |
| `call_attendant` | `unexplained_addition`, `unexplained_removal`, `item_not_bagged`, `item_not_removed`, `unknown_product`, `too_many_voids`, `too_many_skips` | There's no such account. `unexplained` is the first event that none gets past. |

The best account leaves nothing to remove if it can, then nothing to bag, then uses the fewest explanations, and then is closest to the middles of the ranges.

A call stands until `cleared`, where the account starts again with just the items that seem to be still in hand:
- Each of the `recent_scans` latest items is **kept** if it isn't voided, and the rises since its scan, explained or not, add up to less than its `min_grams` less the noise. A visit's grams make a rise just as a settled reading would, and drops take nothing off.
- Kept items are the first items of the new account, in order, off the scale, and named by their original events. Each is treated as an exempt item is, and a later visit tries it again by the same rule.
- The other items explain nothing, and a lifted bag is forgotten.

### Voids, skips and declared bags
**A `void`** cancels the product's latest scan that isn't already voided. The item keeps its place among the latest, but can't be bagged, rebagged or kept. In each account, the first of these that applies holds:
1. It's among the latest, and off the scale. Nothing more is due.
2. The latest drop is a lifted bag that could still come back, and fits the item's range. That was the item, and the bag can't come back.
3. Its product isn't exempt, and the scale holds less than its `min_grams` less the noise. It's off, with no entry, and no bag that's then out can come back if it weighs at least that much. What the scale holds is its weight after the latest change or visit, counted up from 0, or from the lowest that any visit has left if that's lower.
4. It counts as on the scale, and the next change has to be a drop that fits its range. That entry names the item, and has no explanation. Until then or a visit, `pay` or another void is a call for `item_not_removed`, but a `pay` while the scale is moving still lets the item come out.

Once the item is off, the whole scale has to fit without it, though it still counts in adding up a drop. A product that's exempt may come out in the same way, but needn't, and still counts in the whole scale. Voiding an unknown product is a call.

**A `skip`** is for the product's latest scan that's neither voided nor skipped. If that's among the latest, it's then treated as a kept item is, so it may still be bagged. More than `voids` voids or `skips` skips since the last visit is a call.

**After `my_bags`,** the next change is those bags and nothing else, if all of these hold:
- It's a rise, with no scan or visit in between, and no voided item has to come out.
- With the bags declared since the last visit, it's at most `my_bags_grams`, with no noise allowed.
- If an own bag would be late, the store accepts `late_own_bag`, which the entry then lists.

Its entry has `own_bag` true, but it doesn't count towards `own_bags`. In drops and the whole scale, its weight counts as what an attendant left does.

### Limits to know about
In these sessions, a product is a scan, a number is a settled reading, `~` marks an unsettled one and `=` a visit. Milk is 1,020 to 1,060 g, bread 680 to 720, chocolate 95 to 105, a roast 500 to 1,500, rice 5,000 to 5,060 and water 9,900 to 10,100. The store accepts everything.
- Voided items come out one at a time, so voiding a second before the first is out is a call.
- A voided item that weighs as much as an own bag needn't come out: `chocolate 100 void:chocolate pay` continues where `late_own_bag` is accepted.
- A voided item that's no longer among the latest may be asked for though it was never bagged, and one that left in a lifted bag may be too, if the scale still holds enough for it.
- Anything light enough passes as own or declared bags, even a voided item or one that was never scanned. So `milk 1040 my_bags 2040 2195 2350 2505 2660 pay` continues.
- Pressing `my_bags` by mistake can bring a call, as in `bread my_bags 700 pay`.
- Putting back part of a lifted bag is a call.
- A shopper who is quicker than the scale gets a call once it settles, as in `milk ~1040 void:milk 1040` and `my_bags ~300 milk 300`. So does one whose item settles in two steps, as in `milk 1030 1040`.
- A session doesn't end at `pay`. If the lane goes on sending readings, taking the shopping away can be a call.
- A skipped item or a bag that stays out leaves room on the whole scale, in which part of a voided item's weight can stay: `water skip:water roast 1500 void:roast 1000 pay` continues.
- Voiding an item that a visit didn't keep takes nothing off what the attendant left, so it leaves room on the whole scale once it's out: `milk 1040 =1040 void:milk 0 roast 1500 void:roast 1000 pay` continues.
- A bag put back after a visit can bring a second call. So can bagging an item that wasn't kept, or voiding the unknown product that the attendant came for.
- An item can be kept though it's already on the scale, if something heavy came off as it went in. The scale only shows the difference.
- Each submission is judged afresh by what's stored now, so an engineer's change can bring or end a call in the middle of a shop. It can also free a scan: `bread 700 =700 1470 pay` continues with two loaves, if bread becomes 750 to 800 g before the visit.
- In a full trolley, nearly any drop passes as a lifted bag.
- An item may weigh anything in its range each time that it moves, and a bag that stays out leaves room on the whole scale. So `rice 5030 0 roast 1500 1000 2500 pay` continues. Engineers should keep ranges narrow.
- A lane should send only the first reading of each wobble, to stay within 2,000 events. A longer session gets 400 and no verdict, as does one with a reading of over 200,000 g, even if that's unsettled.

## Drafts and replays
A draft tries only what it names, and shows only that when it's read back. Whatever its policy leaves out, even `accepts` or one of the `limits`, comes from the store's policy at the time of the replay. A product that leaves out `exempt` has the stored product's, or false if none is stored. A range, a product's or `own_bag`, needs both ends, or the answer is 400.

A replay counts the calls that a lane would get if it asked after every event, with at most one between two recorded visits. A session is `missed` if it needed an attendant and got no call.

A replay skips the visits that the draft would have saved. Under the draft, a recorded `cleared` counts as a settled reading of its grams if both of these hold:
- Since the previous recorded visit, or the start, the stored tolerances brought a call and the draft brought none.
- Its grams are within the draft's noise of the latest settled reading or visit before it, or of 0 if there's none.

Any other visit starts the account again, and the `live` counts skip no visit.

A page of a replay counts the data as it was at one moment, even if sessions, labels, tolerances or the draft change while it runs. It may take up to 10 minutes, and lanes are answered meanwhile.

A replay has these limits:
- Since `live` skips no visit, a draft's count isn't always the live count once it's adopted.
- It can favor the worse draft. It counts each recorded visit that a draft saves, but only one new call between two visits.
- Any call keeps a session from counting as `missed`, even one about something else.
- It uses today's products, so deleting one can hide a draft's harm. Each session that scanned it is then interrupted on both sides, and may drop out of `changed`.
- A label stays when its session grows, so it may not describe the events that came later.
- A mistyped code in a draft, such as `Milk` for `milk`, replays as harmless, and adopting it creates a new product.
- A mistyped `?from=` gets the first page again, so adding up the pages would count its sessions twice.

### Adopting a draft
Every page of a replay has a `version`, which depends only on the draft's values. An engineer adopts the draft with a `POST` that has no body, and passes that as `?version=`. It changes what lanes are told, so an analyst gets 403. A missing or empty version gets 400, and one that isn't the stored draft's gets 409 `draft_changed`. Either way, nothing changes.

**The version doesn't cover the stored policy or products.** If those have changed since the replay, whatever the draft leaves out may not be what was replayed.

These happen together or not at all:
- The store's policy becomes the one that a replay of the draft would use at that moment.
- Each product that the draft names is stored as that replay would use it, even one that wasn't stored before. **Products are shared, so this reaches every store, though the replay covered only one.**
- The draft is deleted, so adopting it again gets 404.

The reply is `{policy, products}`, with the whole policy, and just the named products by code. A draft that names nothing can be adopted too. An unknown store or draft gets 404, and nothing changes. No route shows the values that an adoption replaced, so read them first if you may want them back.

## When the server is in trouble
- While it can't save, as when its disk is full, lanes get 507 or 503 and no verdict.
- The costliest sessions take a few seconds each to judge. If dozens come at once, some get 503 after 30 s.
- If the journal in its data folder has been cut short, it logs that and starts with what's left.
- A second server on the same data folder refuses to start.

## What's proved, and what's only tested
`stet prove --thorough` checks the proofs, and `stet test --thorough --scripts` runs the tests.

### Verdicts
These are proved of every verdict, for any events, policy and products. The claims are in src/verdict.stet.
- **A moving scale brings no call.** While the latest reading is unsettled, with no visit since, the decision is `wait`. That reading's weight plays no part in later decisions.
- **No explanation is missed.** Once the scale has settled, the shopper continues exactly when the store accepts an account that leaves nothing to remove or to bag. An attendant is called exactly when the store accepts no account at all.
- **No weight goes unexplained.** When a shopper continues, the account in the reply is such an account, with an entry for every change. The entries add up to what the scale has gained since the last visit or the start, give or take the noise.
- **The scale holds no more than it should.** When a shopper continues, that gain is no more than their items and bags could weigh. Each item and own bag may be out by the noise, and the whole by twice that.
  - The items are those kept at that visit or scanned since, even if they were skipped or lifted out. A voided one only counts if its product is exempt.
  - The bags are the account's own bags, and at most `my_bags_grams` of declared ones.
- **Nothing is counted twice.** In the reply's account, one scan never explains two additions unless the item is taken out in between. A bag only comes back after it was lifted, and only once.
- **A visit doesn't free a scan.** If an item explains an addition in a reply before a visit, it explains no addition after that visit, and no drop unless it's voided. That's for replies under the same policy and products.
- **No item is invented.** Each item in the account was scanned, as that product, before the change that it explains. A voided item explains no later addition.
- **A shopper is only asked to remove what could be there.** They only wait for `item_not_removed` while the scale holds at least that item's `min_grams` less the noise.
- **The shopper is told what's left to bag.** Unless something is unexplained, `left_to_bag` has just the items that the account leaves to bag.

Those proofs have these limits:
- They're about accounts and weights, and can't tell what's really on the scale. An item counts as taken out after any drop within its range, even one that's smaller than its rise. See Limits to know about, above.
- "Accepts" means the rules under How a session is judged. They're written out again in src/accepted.stet and src/reported.stet, which call none of the code that they check.
- What's said of the scale's gain, and of items that are counted twice or invented, is stated separately in src/harms.stet, so a mistake in "accepts" can't hide a breach. It still relies on src/reported.stet for which scans were voided, which items were kept, which rises were declared bags and what the scale holds. That a bag stays out if a voided item may be in it is only proved as part of "accepts".
- They only cover judging that finishes.

The rest is only tested:
- Tests check that the reply has the best account, the right `reason` and the right `unexplained` event, and how far a call's account goes and what it leaves to bag. They compare these with a plain model, on generated baskets and trolleys of up to about 200 items, with generated products and every limit up to its ceiling.
- To show that the rules aren't too strict, tests generate shoppers who only do what their store accepts, with things that are heavy enough to register. All of them have to get to pay.
- Tests check that an unsettled reading brings no later call by making a payment wait.
- Tests check that a void or a skip with no scan is refused. Judging one would panic, so the proofs say nothing of it.
- Tests check that judging doesn't panic or run out of time or memory, at the ends of every range and on five of the costliest sessions that we could make.

### Replays
These are proved of a replay that finishes. The claims are in src/replay.stet.
- If a draft names nothing, or only values that are already stored, each session has the same count under both. The totals are then the same, and no session is listed as changed.
- The values that a replay prepares for a draft are those that the draft names, and the stored ones wherever it names none. That goes for the policy and for each product that the session scans.

The rest is only tested:
- Tests compare a replay's counts, and the visits that it skips, with the plain model.
- Tests check that a replay fetches the right stored values, that its `draft` counts come from the values that it prepared, and that listing the same `accepts` in another order changes no count.
- Tests check that a page counts the data at one moment, and outlasts a compaction of the store's files. All that's proved is that no session is judged during a read of those files.
- Tests check that a replay gives the version of the draft that it tried, and that other values give another version. That last part also relies on SHA-256.
- A test checks that a draft saved by an earlier release still shows all that it did.

### Adoptions
These are proved of an adoption that finishes, if the storage library works as it says. The claims are on `State.adopt`, in src/state.stet.
- It stores each value that the draft names at that moment, keeps those that the draft leaves out, and returns just what it stored. It deletes the draft, and changes nothing else.
- It fails exactly when the store or the draft is unknown, or the draft's version isn't the one given, and then changes nothing. The request can still fail for other reasons, such as a full disk.

Only tests check that the route passes on the draft in its path and the version in its query, and that a crash or another request never finds a draft partly adopted.

### Stored data and access
These are proved of every route and job, if the storage library works as it says. The rules in src/state_rules.stet are also checked on every write.
- A lane's verdict is the one on the events that it sent, under its own store's policy and the stored products. No draft goes into it.
- A lane only gets a verdict once the stored session begins with all the events that it sent. A submission only conflicts with a stored session if that's another lane's, or their events contradict each other.
- A session's events only grow, and it stays with the lane that began it.
- A session is only removed when it has no label, and 30 days have passed on the server's clock since both its `submitted_at` and the loss of any label. That leaves out labels that an earlier release took off, since it didn't record when.
- A change to a draft changes no product or policy, unless it adopts that draft whole: it deletes the draft, stores both its policy and its products, and changes no others.

These are checked on every write, and it's proved that no route or job leaves the check out:
- Only an engineer changes products, policies and keys, and only an analyst or an engineer changes labels and drafts.
- Only a session's own lane begins it, or changes more than its label.

The rest is only tested:
- Tests check that a token or a key signs in the right person or lane, that lanes' names are told apart, and that each route refuses the wrong callers.
- Tests check that requests are read and replies are written as this page says.
- Tests check that an answered session survives a crash, that a later submission renews its `submitted_at`, and that an expired one does get deleted.

### The slow test
A replay that runs while the store compacts its files takes minutes to test, so `stet test` leaves it out. After `stet build`, run:

```sh
DATA=$(mktemp -d) PROGRAM=tmp/main PORT=8081 URL=http://127.0.0.1:8081 stet run slow/long_replays.stet
```
