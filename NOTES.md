# Notes

## Open questions
- Should an empty filter on a list be refused, as an empty `boat_id` on a month's totals is? For now `GET /trips?boat_id=` and `GET /suggestions?month=` filter nothing.

## Rules that must always hold
1. My share is never added on top of our boat's total, or of a settled catch.
2. With no boat total and no settlement, each crew member's share is counted once, however often they told it.
3. If our shares come to more than the boat's total, or than a catch that's being settled, the recorder is told.
4. My report stays just as it was entered, and is never deleted.
5. My report belongs to exactly one trip, and only a recorder's confirmation merges it with others.
6. Separating a merged trip brings back the earlier trips, their settlements and their counts exactly.
7. The council's totals count each trip once, in one month and on one ground, and mark it if its reports disagree: as disputed, or else as settled.
8. The council isn't shown which fisher or boat made a catch, or the reason for a settlement.
9. Every pair of current trips that match is in exactly one list, the suggestions or the dismissed ones.
10. Dismissing a pair, or taking that back, never changes a report, a trip or a count of fish.
11. No new name is accepted that counts as the same as one in its register.
12. Wherever a counted trip is settled, the council is told so, and what its reports alone would count.
13. Settling never changes a report, and reopening brings back the reports' own count and doubts exactly.
14. What a settlement recorded is never changed or deleted.
15. All the boats' totals for a month add up to the month's own, ground by ground and fish by fish.
16. A settled catch stops being counted only when I reopen the trip, give another catch, or merge it, which leaves a doubt.
17. A withdrawal takes out the report that I named, and no other.
18. A request that's refused changes nothing.

## Other rules
- When shares exceed an unsettled trip's boat total, the boat total is counted. The excess is flagged and shown to the council, but isn't counted.
- A boat total is the whole catch. So a share that names a fish it has no room for, such as 3 snapper beside a total of 10 tuna, is an excess too.
- Of two boat totals, the larger is counted, or the one entered first if they're equally large. Any difference is flagged. The same goes for a fisher who reports their share twice.
- Unless it's settled, a merged trip takes its day and ground from the boat total that's counted, or else from its largest share. A tie goes to the report that was entered first.
- Of boat totals that differ, or one fisher's shares that differ, only the counted one names any fish. Shares make a boat total's names more exact only if they all fit in it.
- A share that its teller contradicts still names the boat's fish. A total of 20 reef fish, beside a share told as 5 parrotfish and again as 5 snapper, is counted as 5 parrotfish and 15 reef fish, and flagged.
- Catches are counted in whole fish, and aren't weighed.
- Fishers don't use the service themselves. They tell a recorder, who enters the report.
- A report that hasn't been merged is counted as a trip of its own, even if it's only a share.
- A catch may be empty, and that still counts as a trip.
- A report's day can't be in the future. The service knows no time zone, so it goes by the earliest, UTC+14.
- A report from before 1950 that's already stored stays as it is, and can still be read, merged and withdrawn.
- A report or a settlement that's already stored with one fish on two lines stays as it is, and both lines are counted.
- Two trips are suggested only if they name one boat, and either the same day, or one ground a day apart.
- Only trips of the same boat can be merged, but they needn't have been suggested.
- A dismissal follows its two trips into later merges, and ends if either of those two is separated. It doesn't forbid a merge.
- A dismissal that's been taken back stays ended, even if it was about a part of a trip that's separated later. The pair can be dismissed again.
- A month's suggestions are the pairs in which either trip has a report from that month.
- A boat's month lists a ground that only a settlement puts it on, as the whole month does.
- An empty `boat_id` on a month's totals gets 400, so that the whole village's fish aren't taken for one boat's.
- The council gets 403 for a `boat_id` even if the query also has an unknown name.
- Separated trips are suggested again until they're dismissed.
- Suggestions go by the days and grounds that reports name, and not by the settled ones.
- A settlement may take its day from one report and its ground from another. Any other day or ground is `not_told`, even a future day or an unregistered ground.
- `overrule` only matters if the shares don't fit. Shares that fit still make the names more exact.
- A catch that's left out of a settlement is taken whole, from the present settlement or else the reports, even if it's more than one report may hold, or has a fish on two lines. An empty catch settles the trip at no fish.
- Settlements that were replaced or reopened count toward a trip's 20. A trip that has had 20 can still be reopened, and then stays unsettled.
- An entry in `settlements` shows the catch as the recorder gave it: 23 reef fish, while the trip counts 18 reef fish and 5 parrotfish. If none was given, it shows the catch of the settlement that it replaced, or else what the reports counted.
- A trip that's no longer current shows the settlement and the doubts that it had when it last was.
- Two fishers of the same name need something to tell them apart. A name is shown as it was typed, without the white space at its ends.
- Ids may skip numbers, as after a name that's refused as taken.
- Nothing is renamed or removed, and a fish never changes groups. Older names that count as one stay apart, each with its own id and spelling.
- Accounts aren't listed or removed. To shut someone out, give their account a new token and don't hand it on.
- A trip has at most 40 reports, a report 50 lines, and a line 1 to 1,000,000 fish. A fish is in at most 8 nested groups. A name has at most 100 characters, and a note or a reason 500.
- The database's rules needn't re-examine rows that were stored before them.
