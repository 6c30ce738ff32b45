# Notes

## Open questions
None.

## Rules that must always hold
1. My share is never added on top of our boat's total.
2. With no boat total, each crew member's share is counted once, however often they told it.
3. If our shares come to more than the boat's total, the recorder is told.
4. My report stays just as it was entered, and is never deleted.
5. My report belongs to exactly one trip, and only a recorder's confirmation merges it with others.
6. Separating a merged trip brings back the earlier trips and their counts exactly.
7. The council's totals count each trip once, in one month and on one ground, and mark it if its reports disagree.
8. The council isn't shown which fisher or boat made a catch.
9. Every pair of current trips that match is in exactly one list, the suggestions or the dismissed ones.
10. Dismissing a pair, or taking that back, never changes a report, a trip or a count of fish.
11. No new name is accepted that counts as the same as one in its register.

## Other rules
- When shares exceed the boat total, the boat total is counted. The excess is flagged and shown to the council, but isn't counted.
- A boat total is the whole catch. So a share that names a fish it has no room for, such as 3 snapper beside a total of 10 tuna, is an excess too.
- Of two boat totals, the larger is counted, or the one entered first if they're equally large. Any difference is flagged. The same goes for a fisher who reports their share twice.
- A merged trip takes its day and ground from the boat total that's counted, or else from its largest share. A tie goes to the report that was entered first.
- Of boat totals that differ, or one fisher's shares that differ, only the counted one names any fish. Shares make a boat total's names more exact only if they all fit in it.
- A share that its teller contradicts still names the boat's fish. A total of 20 reef fish, beside a share told as 5 parrotfish and again as 5 snapper, is counted as 5 parrotfish and 15 reef fish, and flagged.
- Catches are counted in whole fish, and aren't weighed.
- Fishers don't use the service themselves. They tell a recorder, who enters the report.
- A report that hasn't been merged is counted as a trip of its own, even if it's only a share.
- A catch may be empty, and that still counts as a trip.
- A report's day can't be in the future. The service knows no time zone, so it goes by the earliest, UTC+14.
- A report from before 1950 that's already stored stays as it is, and can still be read, merged and withdrawn.
- Two trips are suggested only if they name one boat, and either the same day, or one ground a day apart.
- Only trips of the same boat can be merged, but they needn't have been suggested.
- A dismissal follows its two trips into later merges, and ends if either of those two is separated. It doesn't forbid a merge.
- A dismissal that's been taken back stays ended, even if it was about a part of a trip that's separated later. The pair can be dismissed again.
- A month's suggestions are the pairs in which either trip has a report from that month.
- Separated trips are suggested again until they're dismissed.
- Two fishers of the same name need something to tell them apart. A name is shown as it was typed, without the white space at its ends.
- Nothing is renamed or removed, and a fish never changes groups. Older names that count as one stay apart, each with its own id and spelling.
- Accounts aren't listed or removed. To shut someone out, give their account a new token and don't hand it on.
- A trip has at most 40 reports, a report 50 lines, and a line 1 to 1,000,000 fish. A fish is in at most 8 nested groups. A name has at most 100 characters, and a note or a reason 500.
- The database's rules needn't re-examine rows that were stored before them.
