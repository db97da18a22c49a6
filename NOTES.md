# Notes

## Open questions about the spec
- **Does an unsettled reading hold back a call that an earlier, settled one has earned?** Here it does: while the scale is moving, the answer is always `wait`. The call comes once it settles.
- **What are the search limits?** Here they describe an account, such as how many items go in together, and aren't a budget of time. So the search never gives up, and an engineer can tell what will fit.
- **Who may do what?** The spec names engineers, analysts and lanes. Here only engineers change what lanes are judged by, and a lane only reaches its own store.

## Rules that must always hold
1. An item that I scanned once never explains two separate additions, unless I took it out in between.
2. A reading that hasn't settled never gets an attendant called on me.
3. If an explanation that my store accepts fits within its search limits, I continue.
4. I only continue if every change in weight has an explanation that my store accepts, to the gram.
5. A draft or a replay never changes what a lane is told. Only an engineer does.
6. What a lane has reported is never rewritten, by a retry or by another store's lane.
