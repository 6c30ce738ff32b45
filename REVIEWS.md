# Reviews

## 2027-01-08, at 436c600
**No bug found.**

### What I tried
All of it was over HTTP, against the running server and Postgres.
- 4,800 random reports, merges, separations, withdrawals, settlements, reopenings, dismissals and undos, around the ends of months. After each, I compared a month's totals, each boat's totals, both lists of pairs and the doubtful and flagged trips with a separate model of the rules. They always agreed.
- The edges of days, counts, names and nested groups, odd text, misspelt fields, and 23 ways to write `boat_id`.
- A stranger and the council on the recorder's routes, and a recorder on the admin's. All were refused.
- Merges, withdrawals, settlements, names and repeated keys racing on two servers, and five kills during 1,200 retried writes. Nothing was lost or done twice.
- Deleting, updating and truncating reports or settlements in SQL. The database refused.
- A log of 97,000 reports from 40 boats, where a month took 0.1 s and its boats added up to it. Then a month of 9,600 unmerged reports, and one of 52 of the largest trips. The slowest read took 1.5 s.

### For the owner to decide
None of these breaks a written rule, but each could hurt a user. The worst is first.
1. **Correcting a report drops its trip's settlement, with no warning.** Merge a boat total of 20 with a share of 5, and settle it at 30. Correct the share to 6 as README.md says: separate, withdraw, enter it again and merge. The month falls from 30 to 20, and the new trip has no doubts and no settlements. Merging a settled trip does leave a doubt, `settled_part`. Should separating one leave a doubt too?
2. **One catch can be counted twice, with no suggestion.** README.md names these gaps.
   - A boat total of 20 told under both Ta'u and Tau gives 40, with no mark at all. One told under the right year and a wrong one is counted in both.
   - A share of 5 told two days after its total of 20, or the next day on another ground, gives 25. The only sign is `shares_only`.
   - "Mata" with an invisible left-to-right mark (U+200E), as pasted text can have, is accepted as a second fisher. Mata's share of 5, told under both names, is then 10 even when merged.
3. **A misspelt `boat_id` gives the whole village's fish.** `GET /totals/2026-12?boat=1`, and `?boatId=1`, gave 200 and all 37 fish, where the boat had 25. The only sign is that the reply has no `boat_id`. An empty one is refused to prevent this very mistake. Should an unknown name be too?
4. **Overruling the shares leaves no mark.** Merge a total of 20 reef fish with a share of 12 parrotfish, and settle it at 20 tuna with `overrule`. The council sees `count` 20, `reported_count` 20 and no disagreements, though the parrotfish are gone. Nor does the entry in `settlements` say that it overruled anyone.
5. **A settled catch is easily replaced by a smaller one.** README.md gives both rules. A trip reported at 20 and settled at 30 goes back to 20, with no doubt, if it's settled again with only a `ground_id`. A share of 4 that's settled at 30 counts 9 once a late share of 5 is merged in, though that one is marked `settled_part`.

The two open questions in NOTES.md still stand, and the program does as they say. Both depart from the ticket's words: the council gets 403 for a boat's month, and that month can list a ground that only a settlement puts the boat on.
