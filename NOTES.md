# Notes

## Rules that must always hold
1. My share is never added on top of our boat's total, or of a settled catch.
2. With no boat total and no settlement, each crew member's share is counted once, however often they told it.
3. If our shares come to more than the boat's total, or than a catch that's being settled, the recorder is told.
4. My report stays just as it was entered, and so does a settlement. Neither is ever deleted.
5. My report belongs to exactly one trip, and only a recorder's confirmation merges it with others.
6. Separating a merged trip brings back the earlier trips, their settlements and their counts exactly.
7. The council's totals count each trip once, in one month and on one ground. They mark it as settled, with what its reports alone would count, or else as disputed if those disagree.
8. The council isn't shown which fisher or boat made a catch, or the reason for a settlement.
9. Every pair of current trips that match is in exactly one list, the suggestions or the dismissed ones.
10. Dismissing a pair, or taking that back, never changes a trip or a count of fish.
11. No new name is accepted that counts as the same as one in its register.
12. Reopening a trip brings back its reports' own count and doubts exactly.
13. All the boats' totals for a month add up to the month's own, ground by ground and fish by fish.
14. A settled catch stops being counted only when I reopen the trip, give another catch, or merge it, which leaves a doubt.
15. A withdrawal takes out the report that I named, and no other.
16. A request that's refused changes nothing.

## Other rules

### Reports and counts
- Catches are counted in whole fish, and aren't weighed. A report's or a settlement's may be empty, and the trip still counts as a trip.
- The service knows no time zone, so a day is in the future until it has begun at UTC+14.
- When the largest report decides a trip's count, day or ground, a tie goes to the one that was entered first.
- Of boat totals that differ, or one fisher's shares that differ, only the counted one names any fish. Shares make a boat total's or a settlement's names more exact only if they all fit in it. So a total of 20 reef fish, beside a share told as 5 parrotfish and again as 5 snapper, counts as 15 reef fish and 5 parrotfish.
- A trip that's no longer current shows the settlement and the doubts that it had when it last was.

### Suggestions
- Suggestions go by the days and grounds that reports name, and not by the settled ones. A month's are the pairs in which either trip has a report from that month.
- Trips needn't be suggested to be merged or dismissed, and a dismissal doesn't forbid a merge. Separated trips are suggested again until they're dismissed.
- A dismissal that's been taken back stays ended, even if it was about a part of a trip that's separated later. The pair can be dismissed again.

### Settlements
- A settlement may take its day from one report and its ground from another, and the month's totals and the boat's then list that ground. Any other day or ground is `not_told`, even a future day or an unregistered ground.
- `overrule` only matters if the shares don't fit.
- A catch that's left out of a settlement is taken whole, even if it's more than one report may hold, or has a fish on two lines.
- Settlements that were replaced or reopened count toward a trip's 20. A trip that has had 20 can still be reopened, and then stays unsettled.
- An entry in `settlements` shows the catch that was given or left out, before the shares name its fish: 23 reef fish, while the trip counts 18 reef fish and 5 parrotfish.

### Queries, registers and limits
- An empty filter on a list filters nothing. An empty `boat_id` on a month's totals gets 400, so that the whole village's fish aren't taken for one boat's.
- The council gets 403 for a `boat_id` even if the query also has an unknown name.
- Two fishers of the same name need something to tell them apart. A name is shown as it was typed, without the white space at its ends.
- No name or account is ever removed. Ids may skip numbers, as after a name that's refused as taken.
- A trip has at most 40 reports, a catch 50 lines, and a line 1 to 1,000,000 fish. A fish is in at most 8 nested groups. A name has at most 100 characters, and a note or a reason 500.
- What an older build stored is still used, even if it would be refused today. A report from before 1950 can be read, merged and withdrawn, both of one fish's lines are counted, and names that now count as one stay apart.
