# Notes

## Open questions about the spec
- **Does an unsettled reading hold back a call that an earlier, settled one has earned?** Here it does: while the scale is moving, the answer is always `wait`. The call comes once it settles.
- **What are the search limits?** Here they describe an account, such as how many items go in together, and aren't a budget of time. So the search never gives up, and an engineer can tell what will fit.
- **Who may do what?** The spec names engineers, analysts and lanes. Here only engineers change what lanes are judged by, and a lane only reaches its own store.
- **How long are sessions kept?** The spec doesn't say. Here a session with no label is deleted 30 days after it was last submitted, and a labeled one is kept.
- **Should a session keep the tolerances that it began with?** Here it doesn't. Each submission is judged by what's stored now, so an engineer's change can bring or end a call in the middle of a shop. A replay uses today's products too, so deleting one makes each labeled session that scanned it count as interrupted.
- **Should an item have to weigh the same each time that it moves?** Here it needn't. A roast of 500 to 1,500 g can go in as 500, come out and go back as 1,500. The whole scale is held to what all the scanned items could weigh, so in a full trolley, or once a bag stays out, one item can use the room that the others leave. Closing that would make the search remember a weight for each item that's out.
- **Should a product that's lighter than the noise be exempt by itself?** Here it isn't. Bagged alone it never registers, so paying brings a call, until an engineer marks it `exempt`. That goes for every store, though each has its own noise.
- **Should an attendant's visit forget what's off the scale?** Here it does. A shopper who then bags an item that they'd scanned, or puts back a bag that they'd lifted, gets a second call. Remembering would spare them, but the attendant may have put that item on the scale already, and it could then explain two additions.
- **Should a replay skip a visit that the draft wouldn't have called for?** Here it doesn't. If a shopper lifted a bag, was visited and put it back, a draft that accepts lifted bags is still charged one interruption. So a replay can understate what a looser draft saves. Skipping the visit would mean guessing what the shopper would have done without it.
- **Should a draft's policy take what it leaves out from the store's?** Here it takes the defaults, just as if an engineer had saved it. So in a store with 20 g of noise, a draft of `{"accepts": […]}` also tries 5 g, and the replay counts both changes.
- **Are the explanations wide enough?** Whatever the stored limits, it's a call if two own bags go down together and weigh more than one could, if part of a lifted bag comes back, or if one thing is swapped for another before the scale settles, unless the weight happens to fit something else. Each could be a new explanation.
- **How closely should a lifted bag be checked?** Here what came off and what's left each add up by themselves, so one item may count in both, even before it's bagged. In a full trolley nearly any drop passes. To be exact, the search would have to know what's in each bag.
- **Are 2,000 events enough?** They are for 200 items with seven unsettled readings each. A lane that sends more gets 400 and no verdict for the rest of that session, so it has to send just the first reading of each wobble. A higher limit needs a search that uses less memory.

## Rules that must always hold
1. An item that I scanned once never explains two separate additions, unless I took it out in between. A bag only comes back after I lifted it, and only once.
2. A reading that hasn't settled never gets an attendant called on me.
3. If an explanation that my store accepts fits within its search limits, I continue.
4. I only continue if every change in weight has an explanation that my store accepts, to the gram, and the scale holds no more than my scanned items and own bags could weigh.
5. A draft or a replay never changes what a lane is told. Only an engineer does.
6. What a lane has reported is never rewritten, even by a retry. No other lane, of any store, adds to it or takes it over, and it's only deleted once it has expired.

## Other rules
- `pay` waits for the scale to settle, so the last item may still be landing. A scan before then calls it off.
- In adding up a drop, each item or own bag may be out by the noise, and any part of what an attendant left may be lifted. Items that would weigh over 400,000 grams together aren't tried.
- In the most that the whole scale may show, each item and own bag may be out by the noise, and so may the whole. An exempt item always counts, since it may be there unnoticed.
- A lifted bag is known only by its weight, so its entry in an account names no items.
- After `cleared`, earlier scans explain nothing, own bags are counted from 0, and each is late.
- A submission that changes a session's earlier events gets 409 `events_changed`, and one from another lane of the store gets 409 `session_taken`. One that's just the start of what's stored is answered, and changes nothing.
- A lane's key has to be revoked before another is issued, or the answer is 409 `has_key`.
- Taking the label off a session that's more than 30 days old deletes it.
- A replay counts at most one interruption between two recorded visits by an attendant. It counts a session as `missed` if it needed an attendant and got no call.
- A name or a code is 1 to 64 letters, digits, hyphens or underscores. A weight is at most 200,000 grams, a session 2,000 events and a body 512 KiB.
- A page of a list has 100 rows, or up to 1,000. A page of a replay has up to 10,000 sessions, and the counts of pages add up.
