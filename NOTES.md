# Notes

## Open questions about the spec
None.

## Rules that must always hold
1. An item that I scanned once never explains two separate additions, unless I took it out in between. A bag only comes back after I lifted it, and only once.
2. A reading that hasn't settled never gets an attendant called on me.
3. If an explanation that my store accepts fits within its search limits, I continue.
4. I only continue if every change in weight has an explanation that my store accepts, to the gram, and the scale holds no more than my scanned items and my own or declared bags could weigh.
5. A draft or a replay never changes what a lane is told. Only an engineer does.
6. What a lane has reported is never rewritten, even by a retry. No other lane, of any store, adds to it or takes it over, and it's only deleted once it has expired.
7. An item that I scanned once never explains one addition before an attendant's visit and another after it.
8. A draft that names nothing, or only values that are already stored, changes no count in a replay.
9. An item that I voided explains no later addition. Unless its product is exempt, I only continue if my other things could weigh all that's on the scale. All that an attendant left counts among my other things.
10. What I adopt is what a replay would have tried at that moment, and no value that the draft leaves out changes.
11. When I adopt a draft, the policy and the products change together or not at all, and the draft is deleted with them.
12. A draft is only adopted if it has the very values that the replay I name tried.
13. A session is never deleted within 30 days of losing its label.

## Other rules
- While the scale is moving, even a call that an earlier reading has earned waits. It comes once the scale settles.
- The search limits describe an account, and aren't a budget of time, so the search never gives up.
- Each submission is judged by what's stored now, so an engineer's change can bring or end a call in the middle of a shop. A replay uses today's products too, so deleting one interrupts each session that scanned it.
- There are just four explanations. Two undeclared own bags at once that weigh more than one could, part of a lifted bag put back, and a swap before the scale settles are calls, unless the weight happens to fit something else.
- An item may weigh anything in its range each time that it moves.
- A product that's lighter than the noise isn't exempt until an engineer says so, which goes for every store. Until then, bagging it alone and paying brings a call.
- After a drop, what came off and what's left each add up by themselves, so one item may count in both, even before it's bagged.
- `pay` waits for the scale to settle, so the last item may still be landing. A scan before then calls it off, but a void, a skip or `my_bags` doesn't.
- A `pay` that's waiting isn't a call for an item that was voided after it, or an unsettled reading would have brought that call (rule 2). If the scale settles on a drop that doesn't fit a voided item, the call is for that drop.
- If one account has only something to remove, and another only something to bag, a wait or a call at `pay` is for `item_not_bagged`.
- At a void, `too_many_voids` comes first, then `unknown_product`, and then `item_not_removed`.
- A void or a skip may be for a scan from before a visit. Skipping an unknown product, or an item that isn't among the latest, only counts towards `skips`. Skipping an item that's on the scale leaves it there.
- Voiding an item that a visit didn't keep takes nothing off what the attendant left. It has to come out if the scale holds enough for it, but then leaves room on the whole scale, as a bag that stays out does. So `milk 1040 =1040 void:milk 0 roast 1500 void:roast 1000 pay` continues.
- If the scale holds too little for a voided item, but more than the other things could weigh, the void is a call for `item_not_removed`.
- A voided exempt item may only come out as the next change, before another void or a visit.
- A lifted bag that turns out to be a voided item keeps its entry, which lists `bag_lifted` and names no items.
- `my_bags` is used up by the next change, even one that's judged as if it hadn't been pressed. Only rises that were taken for declared bags count towards `my_bags_grams`.
- In adding up a drop, each item or own bag may be out by the noise, and any part of what an attendant left may be lifted. Items that would weigh over 400,000 grams together aren't tried.
- In the most that the whole scale may show, each item and own bag may be out by the noise, and so may the whole. An exempt item always counts, since it may be there unnoticed. So does a kept or skipped one, until it's voided.
- A lifted bag is known only by its weight, so its entry in an account names no items.
- At `cleared`, each of the account's `recent_scans` latest items is kept if it isn't voided, and the rises since its scan add up to less than its `min_grams` less the noise. Every rise counts, explained or not, and so does one that a visit's grams make. Drops take nothing off.
- Kept items are the first items of the new account, off the scale, and each is treated as an exempt one. A later visit tries it again, with all the rises since its scan. An item that wasn't kept explains nothing, and takes no place among the latest.
- After `cleared`, a lifted bag is forgotten, own bags are counted from 0, and each is late.
- A lane only reaches its own store.
- A submission that changes a session's earlier events gets 409 `events_changed`, and one from another lane of the store gets 409 `session_taken`. One that's just the start of what's stored is answered, and changes nothing.
- A lane's key has to be revoked before another is issued, or the answer is 409 `has_key`.
- A session with no label is deleted 30 days after its last submission or the removal of its label, whichever is later. A labeled one is kept. Removing a label leaves `submitted_at` alone, and changes nothing if there's no label.
- A session that lost its label before removals were dated expires 30 days after its last submission.
- What a draft leaves out of its policy, or a product's `exempt`, comes from what's stored at the time of the replay. `exempt` is false if no such product is stored. A range in a draft needs both ends, and reading a draft back shows only what it names.
- A draft that was saved when drafts still took the defaults names all of those values, but not `voids`, `skips` or `my_bags_grams`. Adopting it stores all that it names.
- A draft's version doesn't depend on its name or store, the order of its products or of `accepts`, a repeat in `accepts`, or an empty `policy` or `limits`. Naming a value that's already stored does change it.
- Adopting with no version gets 400 even if there's no such draft.
- Under a draft, a replay takes a recorded visit for a settled reading of its grams if, since the previous recorded visit, the stored tolerances brought a call and the draft brought none, and those grams are within the draft's noise of the latest settled reading or visit, or else of 0. The `live` counts skip no visit.
- A skipped visit is no visit, so an item that was taken out before it may go back after it, and what the scale holds is never counted up from its grams. If its own reading brings a call, that call stands until the next recorded visit, which isn't skipped.
- A replay counts at most one interruption between two recorded visits by an attendant. It counts a session as `missed` if it needed an attendant and got no call.
- A name, or the code of a stored or a draft's product, is 1 to 64 letters, digits, hyphens or underscores. A weight is at most 200,000 grams, a session 2,000 events and a body 512 KiB. A longer session gets 400 and no verdict.
- A page of a list has 100 rows, or up to 1,000. A page of a replay has up to 10,000 sessions, and the counts of pages add up.
