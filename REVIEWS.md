# Reviews

## 2027-01-08, at c8a9513
**No bug was found.** All of this was tried on the built server:
- About 70 sessions by hand at a strict and a loose store: the ends of ranges, and voids, skips, declared bags, visits and payments that meet. Also odd JSON and names, every list a row at a time, and the routes as seven kinds of caller.
- 4,000 random sessions under 40 policies. No unsettled reading brought a call, and a replay's `live` count matched a lane that asked after every event. For sessions with no visit, a draft's counts became the live ones once it was adopted.
- Repeats, races between lanes and between adoptions, and 30 kills around an adoption of 13,000 products. Data from two earlier versions was read correctly. A second server on the same data refuses to start. With its journal cut in half, the server logs that and starts with what's left.
- The largest inputs. The costliest 2,000-event session took about 3 s. Replaying 10,000 trolleys of 200 items took 60 to 80 s, and lanes were still answered within 50 ms.

### For the owner to decide
None of these breaks a written rule, and README.md or NOTES.md names most of them, but each was seen and could hurt someone. In a session, a word is a scan, a number is a settled reading and `=` is an attendant's visit. The store accepts everything, with the default limits, unless it says otherwise. Milk is 1,020 to 1,060 g, bread 680 to 720, steak 480 to 520, a roast 500 to 1,500, rice 5,000 to 5,060 and water 9,900 to 10,100.

**Drafts and replays**
1. An engineer can adopt values that they never saw. After they had replayed the draft `{}`, an analyst saved `noise_grams` of 200,000 under the same name. Adopting stored that, and `50000 pay` continued. The engineer can't say which version they mean, and no route shows the old values afterwards.
2. Adopting changes products at every store, though the replay covered one. A draft from before drafts named only their own values also stores the defaults: one took a store's noise from 8 to 5, and ended a card's exemption everywhere.
3. A long replay can fail. After 10,050 sessions of 200 items were stored and labeled in under a minute, the next replay got 503 "the request was interrupted", on both tries (after 37 s and 22 s). The store's log says that it ended the read. All 11 later replays worked, even with lanes busy. README.md doesn't tell analysts to retry.
4. A draft's count isn't always the live count after it's adopted, since `live` skips no visit. With `milk 1040 0 =0 1040 =1040 pay` at a store that accepts nothing, a draft that accepts `rebagged` shows 2 falling to 0. Once it's adopted, `live` is 1.
5. Deleting a product hides a draft's harm. A session that counted 0 live and 1 under a draft then counts 1 and 1, and leaves `changed`.

**Unpaid weight that gets `continue`**

6. `steak 500 void:steak 0 my_bags 500 pay`: the voided steak goes back as declared bags. With own bags too, `milk 1040 my_bags 2040 2195 2350 2505 2660 pay` has 1,620 g that was never scanned.
7. A skipped item, a bag that stays out, or a void after a visit leaves room for 1 kg of a voided roast. The first and last of these pass even at a store that accepts nothing:
   - `water skip:water roast 1500 void:roast 1000 pay`
   - `rice 5030 0 roast 1500 void:roast 1000 pay`
   - `milk 1040 =1040 void:milk 0 roast 1500 void:roast 1000 pay`
8. One scan can cover two things. `rice 5030 0 roast 1500 1000 2500 pay` ends with 2.5 kg for one roast, and `rice 5030 milk 1040 =1040 2080 pay` with two milks. So does `bread 700 =700 1470 pay` with two loaves, if an engineer makes bread 750 to 800 g before the visit.

**Honest shoppers who are stopped**

9. A shopper is told to remove a voided item that isn't on the scale, and `pay` is then a call. That happens in `milk 1040 bread 1740 0 void:milk`, where the scale is empty, and when skipped water is voided six scans later.
10. `milk 1040 bread 1740 void:milk void:bread` is a call, as is putting back part of a bag (`milk 1040 bread 1740 0 1040`). So is pressing `my_bags` by mistake (`bread my_bags 700 pay`), which a store that accepts nothing lets through.
11. A visit can lead straight to a second call: `milk 1040 bread 4000 =1040 1740`, `milk 1040 0 3000 =0 1040`, and voiding the unknown product that the attendant came for.
12. A session gets 400, with no verdict and no call, once it has 2,001 events, a scanned code such as a QR code's URL, or even an unsettled reading over 200,000 g. That lasts as long as the lane sends those events.

## 2027-01-08, at 295f7d5
**No bug was found.** This review looked where the one above didn't, again on the built server:
- Expiry, on 40,000 sessions that a scratch build had dated almost 30 days back, with a kill and 1,000 labels while they were expiring. Just the labeled and the resubmitted ones stayed.
- Replays with visits. For 3,000 random sessions under 60 pairs of policies, with 493 skipped visits, both counts matched lanes that asked after every event.
- Load: eight replays at once, and replays while lanes sent 100 to 1,000 submissions a second. Each of those was answered within 0.25 s. So were small sessions beside 48 of the costliest at once, though 38 of those got 503 after 30 s.
- Writes that fail for lack of room, a data folder that's reached by a link or replaced while in use, and a damaged journal or table. The link worked, and each fault gave an error. No answered session was lost to the failed writes.
- Idempotency keys across callers and after a key is revoked, odd paths, cursors from other lists, odd lists of tokens, and about 60 more sessions by hand.

### For the owner to decide
None of these breaks a written rule. They're written as above, and `~` marks an unsettled reading. Chocolate is 95 to 105 g.

**Replays and labels**

13. The 503 in gap 3 needs no bulk load. Of 59 replays of 10,000 ordinary sessions, four got it, each about 70 s after the server started, and one of them with only one submission since then. Each retry worked.
14. A replay can favor the worse draft, since it counts each recorded visit that a draft saves, but only one new call between two visits. At a store that accepts just `rebagged`, take `milk bread 1740 =1740 milk bread 3480 =3480 pay` and `milk 1040 0 1040 bread 1740 1040 1740 steak 2240 1740 2240 pay`. A draft that accepts just `bagged_together` shows 2 interruptions falling to 1, though it accepts none of the three rebaggings.
15. Any call keeps a session from counting as `missed`, even one about something else. At a store that accepts nothing, `milk bread 1740 =1740 1840 =1740 pay` needed an attendant for the 100 g. A draft that accepts `late_own_bag` lets that through, and `missed` stays 0.
16. Taking the label off a session that's over 30 days old deletes it at once, with no warning. An analyst who took off a wrong label, and set the right one 2 s later, got 404.
17. A label stays when its session grows. `milk 1040 pay` was labeled `honest`, and still was once the lane had added `9000`.
18. A mistyped code in a draft, such as `Milk` for `milk`, replays as harmless, and adopting it creates a new product. A mistyped `?from=` gets the first page again with 200, so adding up a replay's pages would count those sessions twice.

**Shoppers**

19. A voided item that weighs as much as an own bag needn't come out at all: `chocolate 100 void:chocolate pay` continues.
20. An honest shopper who is quicker than the scale gets a call once it settles, as in `milk ~1040 void:milk 1040` and `my_bags ~300 milk 300`. So does one whose item settles in two steps, as in `milk 1030 1040`.
21. A session doesn't end at `pay`. If the lane goes on sending readings, taking the shopping away (`milk 1040 pay 0`) is a call at a store that accepts nothing.
22. While the server can't save, as when it has no room, lanes get 507 or 503 and no verdict.
