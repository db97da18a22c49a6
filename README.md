# Bagging Scale Explanations

An HTTP service that matches self-checkout scans to weight changes under stored tolerances. A lane sends its scans and scale readings, and is told to continue, wait or call an attendant, with the best account of what the shopper did. Engineers keep the tolerances, and analysts replay labeled sessions to see what a draft would change.

## Run it
Build it with `stet build`. Each list of tokens is `name:token,…`, and a real token should be long and random.

```sh
export ENGINEER_TOKENS=erin:example-engineer-token ANALYST_TOKENS=anna:example-analyst-token
tmp/main
```

It listens on `HOST` and `PORT` (127.0.0.1 and 8080), and keeps its data in the folder `DATA` (data). In another shell:

```sh
send() { curl -sS -X "$2" "localhost:8080$3" -H "Authorization: Bearer $1" ${4:+--json "$4"}; echo; }
erin=example-engineer-token anna=example-analyst-token

# An engineer sets up two products, a store and a lane.
send $erin PUT /products/milk '{"min_grams":1020,"max_grams":1060}'
send $erin PUT /products/bread '{"min_grams":680,"max_grams":720}'
send $erin PUT /stores/bondi '{"accepts":["bagged_together","bag_lifted"]}'
lane=$(send $erin POST /stores/bondi/lanes/1/key | sed 's/.*"key":"\([^"]*\)".*/\1/')

# A shopper bags both at once.
send $lane PUT /stores/bondi/sessions/a1 '{"events":[
  {"type":"scan","product":"milk"},
  {"type":"scan","product":"bread"},
  {"type":"reading","grams":1740,"settled":true}]}'

# An analyst labels that session, and tries a stricter store.
send $anna PUT /stores/bondi/sessions/a1/label '{"label":"honest"}'
send $anna PUT /stores/bondi/drafts/strict '{"policy":{"accepts":[]}}'
send $anna GET /stores/bondi/drafts/strict/replay
```

The lane and the analyst are told:

```json
{"decision":"continue","reason":null,"account":[{"event":2,"grams":1740,"items":[{"event":0,"product":"milk"},{"event":1,"product":"bread"}],"own_bag":false,"put_back":[],"explanations":["bagged_together"]}],"left_to_bag":[],"unexplained":null}
{"sessions":1,"live":{"interruptions":0,"honest_interrupted":0,"missed":0},"draft":{"interruptions":1,"honest_interrupted":1,"missed":0},"changed":[{"id":"a1","label":"honest","live":0,"draft":1}]}
```

## Routes
| Route | Who | What |
|-|-|-|
| `PUT`, `DELETE /products/:code` | engineer | `{min_grams, max_grams, exempt}`, for every store |
| `PUT /stores/:store` | engineer | The store's policy, below |
| `POST`, `DELETE /stores/:store/lanes/:lane/key` | engineer | Issues or revokes a lane's key, which is shown once |
| `GET /stores/:store/lanes` | engineer | The lanes that have keys |
| `PUT /stores/:store/sessions/:id` | lane | `{events}`, with all of the session so far |
| `GET /stores/:store/whoami` | lane | Tries its key |
| `GET /products[/:code]`, `/stores[/:store]`, `/stores/:store/sessions[/:id]`, `/stores/:store/drafts[/:name]` | analyst | What's stored |
| `PUT`, `DELETE /stores/:store/sessions/:id/label` | analyst | `{label}`: `honest` or `needed_attendant` |
| `PUT`, `DELETE /stores/:store/drafts/:name` | analyst | `{policy, products}`, which are both optional. `products` has ranges by code |
| `GET /stores/:store/drafts/:name/replay` | analyst | Interruptions in the store's labeled sessions, as stored and under the draft |
| `GET /healthz` | anyone | |

An engineer may do whatever an analyst may. A list or a replay takes `?limit=`, and if there's more, its reply has a `next` to pass as `?from=`.

A policy needs only `accepts`. These are the defaults for the rest:

```json
{"accepts": ["bagged_together", "rebagged", "bag_lifted", "late_own_bag"],
 "noise_grams": 5,
 "own_bag": {"min_grams": 20, "max_grams": 150},
 "limits": {"recent_scans": 6, "items_together": 3, "recent_drops": 2, "own_bags": 4}}
```

The limits may be 1 to 6, 2 to 6, 0 to 2 and 0 to 8, in that order.

An event's `type` is `scan` (with `product`), `reading` (with `grams` and `settled`), `pay`, or `cleared` (with the `grams` that an attendant left). A reading is the whole weight on the scale, which starts at 0. Replies name an event by its position, from 0.

## How a session is judged
A settled reading is a change if it's more than `noise_grams` from the weight after the last change. An account explains every change:

- **A rise** is any of the `recent_scans` latest items that are off the scale, any lifted bags that come back, and at most one bag of the shopper's own. It has to be within their ranges added up, give or take the noise.
  - Two or more items that aren't exempt are `bagged_together`, up to `items_together`.
  - An own bag is a `late_own_bag` once the scanning has begun. There can be `own_bags` of them, early or late.
- **A drop** is one of those latest items, taken out to be `rebagged`, or else a `bag_lifted`. That bag may stay out, or come back whole while it's among the `recent_drops` latest drops. Either way, what came off and what's left both have to add up from scanned items and own bags.
- **An item** has to be bagged before `pay`, and before it stops being one of the latest. An exempt one needn't register, but if it does, it has to weigh what its range says.

| `decision` | `reason` | When |
|-|-|-|
| `wait` | `scale_unsettled` | The latest reading is unsettled, whatever else is so. |
| `continue` | | An account that the store accepts leaves nothing to bag. |
| `wait` | `item_not_bagged` | There are such accounts, but each leaves something to bag. The shopper may scan on. |
| `call_attendant` | `unexplained_addition`, `unexplained_removal`, `item_not_bagged`, `unknown_product` | There's no such account. `unexplained` is the first event that none gets past. |

A call stands until `cleared`, where the account starts again. The best account leaves nothing to bag if it can, then uses the fewest explanations, and then is closest to the middles of the ranges.

## What's proved, and what's only tested
The numbers are those of the rules in NOTES.md.

**Proved,** of the functions that judge a session, whenever they return:
- (1) In the account that the search returns, an item never explains two additions unless it's taken out in between. Items are counted there by the order of their scans. Naming them in the reply is only tested.
- (2) While the latest reading is unsettled, with no attendant's visit since, the decision is `wait`. An unsettled reading's weight is never kept.
- (3, 4) Otherwise the decision is `continue` exactly when some accepted account gets past every step (a scan, a change or `pay`) and leaves nothing to bag, and `call_attendant` exactly when none gets past them all. So the search misses nothing within the limits.

**Only tested:**
- (3, 4) How events become steps, which accounts are accepted, and what counts as left to bag. The proofs take those from src/timeline.stet and src/moves.stet. Tests compare the decisions with a plain model of the section above, on generated sessions, and try ranges to the gram.
- That the account is the best of those that fit, the reasons, and a replay's counts.
- (5) That drafts and replays don't affect lanes.
- The routes: that a lane is judged by what's stored, that each route refuses the wrong callers, and that an answered session survives a crash.

**Checked on every write,** and tested: (5) only an engineer changes products, policies and keys, and (6) a session's events only grow, only by the lane that began it, and it's only removed once it has expired.
