# Reviews

## 2027-01-08, at 436c600
**No bug found.**

### What I tried
All of it was over HTTP, against the running server and Postgres.
- 4,800 random reports, merges, separations, withdrawals, settlements, reopenings, dismissals and undos, around the ends of months. After each, I compared a month's totals, each boat's totals, both lists of pairs and the doubtful and flagged trips with a separate model of the rules. They always agreed.
- The edges of days, counts, names and nested groups, odd text, misspelt fields, and 23 ways to write `boat_id`.
- A stranger and the council on the recorder's routes, and a recorder on the admin's. All were refused.
- Merges, withdrawals, settlements, names and repeated keys racing on two servers, and five kills during 1,200 retried writes. Nothing was lost or done twice.
- Deleting, updating and truncating reports or settlements in SQL. The database refused.
- A log of 97,000 reports from 40 boats, where a month took 0.1 s and its boats added up to it. Then a month of 9,600 unmerged reports, and one of 52 of the largest trips. The slowest read took 1.5 s.

### For the owner to decide
None of these breaks a written rule, but each could hurt a user. The worst is first.
1. **Correcting a report drops its trip's settlement, with no warning.** Merge a boat total of 20 with a share of 5, and settle it at 30. Correct the share to 6 as README.md says: separate, withdraw, enter it again and merge. The month falls from 30 to 20, and the new trip has no doubts and no settlements. Merging a settled trip does leave a doubt, `settled_part`. Should separating one leave a doubt too?
2. **One catch can be counted twice, with no suggestion.** README.md names these gaps.
   - A boat total of 20 told under both Ta'u and Tau gives 40, with no mark at all. One told under the right year and a wrong one is counted in both.
   - A share of 5 told two days after its total of 20, or the next day on another ground, gives 25. The only sign is `shares_only`.
   - "Mata" with an invisible left-to-right mark (U+200E), as pasted text can have, is accepted as a second fisher. Mata's share of 5, told under both names, is then 10 even when merged.
3. **A misspelt `boat_id` gives the whole village's fish.** `GET /totals/2026-12?boat=1`, and `?boatId=1`, gave 200 and all 37 fish, where the boat had 25. The only sign is that the reply has no `boat_id`. An empty one is refused to prevent this very mistake. Should an unknown name be too?
4. **Overruling the shares leaves no mark.** Merge a total of 20 reef fish with a share of 12 parrotfish, and settle it at 20 tuna with `overrule`. The council sees `count` 20, `reported_count` 20 and no disagreements, though the parrotfish are gone. Nor does the entry in `settlements` say that it overruled anyone.
5. **A settled catch is easily replaced by a smaller one.** README.md gives both rules. A trip reported at 20 and settled at 30 goes back to 20, with no doubt, if it's settled again with only a `ground_id`. A share of 4 that's settled at 30 counts 9 once a late share of 5 is merged in, though that one is marked `settled_part`.

The two open questions in NOTES.md still stand, and the program does as they say. Both depart from the ticket's words: the council gets 403 for a boat's month, and that month can list a ground that only a settlement puts the boat on.

## 2027-01-09, at a519e40
**No bug found.**

### What I tried
I looked where the last review didn't, again over HTTP against the built server and Postgres.
- Upgrading a database that the first build (ff47edc) had filled by 400 random steps, with clashing names and days from before 1950. Trips, flags and totals were the same. Nine dismissed pairs were suggested again, as that migration intends.
- `pg_dump` and `pg_restore`. Trips, totals and suggestions were the same, and deleting a settlement was still refused.
- Cutting the database's connections 388 times during 1,008 retried writes, also just as a commit was confirmed. Nothing was lost or done twice.
- Reading totals and suggestions while a trip was merged and separated 300 times. Each of some 2,000 replies showed one state or the other.
- Repeating an `Idempotency-Key` after its write was undone, with another body, on another trip, from another account, with a new token, and with a reply of 1.5 MB.
- Paging through trips, suggestions and registers at four sizes, bad cursors and filters, odd settlement bodies, and README.md's examples as written.
- Six years of 12 boats' daily trips: 79,000 reports, all merged, with 26,000 dismissals and 2,600 settlements. Then a merge across ten years, and a new month. No read took over 0.7 s. With 40 unmerged reports a day under one boat for a year, the slowest took 3.1 s.

### For the owner to decide
None of these breaks a written rule, and the last review's five gaps are still open. The worst is first.
1. **A fish that's registered in the wrong group stays there for good.** Register snapper without a `group_id`. Registering it again within reef fish gets 409 `name_taken`. From then on, an honest share of 5 snapper beside a total of 20 reef fish is flagged `shares_exceed_total`, and the council sees no snapper. Settling it as told needs `overrule`. NOTES.md has the rule, but README.md doesn't warn that groups must be registered before their species. Should a fish that no report names yet be movable?
2. **A report's number, used as a trip's, withdraws another report for good.** The two numbers are equal until the first merge, and README.md says to "withdraw the report". Report 11 was in trip 13, and `POST /trips/11/withdraw` withdrew another day's settled trip of 15 fish. The reply is an empty 204, so it doesn't show what went. It can't be undone: the report has to be entered and settled again.
3. **One mistaken dismissal can hide a pair that nobody dismissed.** A boat has a total of 20, and shares of 5 and 6. Dismiss the two shares' pair, and both are still suggested with the total. Merge the 5 with it, and the 6 is no longer suggested. The month has 26 and no `open_suggestions`, and the merge gives no warning. The 6 does keep its `shares_only`, and the pair is in `?dismissed=true`.
4. **Settling just a trip's day ends its `shares_only` doubt too.** Merge shares of 4 and 5 that are told a day apart, and settle it with only a `day`. The council sees a settled 9, with no sign that nobody gave the boat's total.
5. **A line that's entered twice is counted twice.** A report with 20 reef fish on each of two lines counts 40, with no mark. Should one `fish_id` on two lines be refused?
6. **Changing a leaked `ADMIN_TOKEN` doesn't shut out whoever had it.** An admin account made with the old token still worked, and could make more. Accounts aren't listed, so the only cure is to give each account number a new token in turn.
7. **A build from before settlements still starts on today's database, and ignores them.** Under c4c2e74, a month of 1,423 fish read 666, with only a line in the log about missing migrations. Should an older build refuse to start?
