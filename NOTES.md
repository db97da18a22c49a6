# Notes

## Open questions about the spec
None.

## Rules that must always hold
1. An item that I scanned once never explains two separate additions, unless I took it out in between, and never one before an attendant's visit and another after it. A bag only comes back after I lifted it, and only once.
2. A reading that hasn't settled never gets an attendant called on me.
3. If an explanation that my store accepts fits within its search limits, I continue.
4. I only continue if every change in weight has an explanation that my store accepts, to the gram, and the scale holds no more than my things could weigh. Those are my scanned items, my own or declared bags, and all that an attendant left. An item that I voided only counts if its product is exempt.
5. A draft or a replay never changes what a lane is told. Only an engineer does.
6. What a lane has reported is never rewritten, even by a retry, and no other lane, of any store, adds to it or takes it over. It's never deleted while it has a label, or within 30 days of its last submission or of losing its label.
7. An item that I voided explains no later addition.
8. A draft that names nothing, or only values that are already stored, changes no count in a replay.
9. I only adopt a draft if it has the very values that the replay I name tried. What's stored is then what a replay would have tried at that moment, and no value that the draft leaves out changes.
10. When I adopt a draft, the policy and the products change together or not at all, and the draft is deleted with them.

## Other rules

### Judging
- The search limits describe an account, and aren't a budget of time, so the search never gives up.
- A swap before the scale settles is a call, unless the weight happens to fit something else. So are two undeclared own bags at once that weigh more than one could.
- A product that's lighter than the noise isn't exempt until an engineer says so. Until then, bagging it alone and paying brings a call.
- After a drop, what came off and what's left each add up by themselves, so one item may count in both, even before it's bagged. Each item or own bag may be out by the noise, and any part of what an attendant left may be lifted. Items that would weigh over 400,000 grams together aren't tried.
- In the most that the whole scale may show after a change, each item and own bag may be out by the noise, and so may the whole. An exempt item always counts, since it may be there unnoticed. So does a kept or skipped one, until it's voided.
- A lifted bag is known only by its weight, so its entry lists `bag_lifted` and names no items, even if it turns out to be a voided item.
- `pay` waits for the scale to settle, so the last item may still be landing. A scan before then calls it off, but a void, a skip or `my_bags` doesn't. It isn't a call for an item that was voided after it, or an unsettled reading would have brought that call (rule 2). If the scale settles on a drop that doesn't fit a voided item, the call is for that drop.
- If one account has only something to remove, and another only something to bag, the call at `pay` is for `item_not_bagged`.
- At a void, `too_many_voids` comes first, then `unknown_product`, and then `item_not_removed`. That last is also the reason if the scale holds too little for the item, but more than the other things could weigh.
- A void or a skip may be for a scan from before a visit. Skipping an unknown product, or an item that isn't among the latest, only counts towards `skips`. Skipping an item that's on the scale leaves it there.
- A voided exempt item may only come out as the next change, before another void or a visit.
- `my_bags` is used up by the next change, even one that's judged as if it hadn't been pressed. Only rises that were taken for declared bags count towards `my_bags_grams`.
- After a visit, own bags are counted from 0, and each is late.

### Lanes and sessions
- A lane only reaches its own store.
- A lane's key has to be revoked before another is issued, or the answer is 409 `has_key`.
- A submission that changes a session's earlier events gets 409 `events_changed`, and one from another lane of the store gets 409 `session_taken`. One that's just the start of what's stored is answered, and changes nothing.
- A session is deleted as soon as rule 6 allows. If it lost its label before removals were dated, only its last submission counts.
- Removing a label leaves `submitted_at` alone, and changes nothing if there's no label.

### Drafts and replays
- A draft that was saved when drafts still took the defaults names all of those values, but not `voids`, `skips` or `my_bags_grams`. Adopting it stores all that it names.
- A draft's version doesn't depend on the order of its products or of `accepts`, a repeat in `accepts`, or an empty `policy` or `limits`. Naming a value that's already stored does change it.
- Adopting with no version gets 400 even if there's no such draft.
- A visit that a replay skips is no visit for rule 1, so an item that was taken out before it may go back after it.

### Sizes
- A name, or the code of a stored or a draft's product, is 1 to 64 letters, digits, hyphens or underscores. A weight is at most 200,000 grams, and a body 512 KiB.
- A page of a list has 100 rows, or up to 1,000. A page of a replay has up to 10,000 sessions, and the counts of pages add up.
