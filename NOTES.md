# Notes

## Open questions
The spec is silent on these. Each has the answer that the service gives today.
- **What is counted when shares exceed the boat total?** The boat total. The excess is flagged and shown to the council, but isn't counted.
- **What if a share names a fish that the boat total has no room for,** such as 3 snapper beside a total of 10 tuna? A boat total is taken to be the whole catch, so those 3 are an excess too.
- **Which of two boat totals is right?** The larger is counted, or the one entered first if they're equally large. Any difference is flagged. The same goes for a fisher who reports their share twice.
- **Are catches counted or weighed?** They're counted, in whole fish.
- **Do fishers use the service themselves?** No. They tell a recorder, who enters the report. The council sees totals, and not who caught what.

## Rules that must always hold
1. My share is never added on top of our boat's total.
2. With no boat total, each crew member's share is counted once, however often they told it.
3. If our shares come to more than the boat's total, the recorder is told.
4. My report stays just as it was entered, and is never deleted.
5. My report belongs to exactly one trip, and only a recorder's confirmation merges it with others.
6. Separating a merged trip brings back the earlier trips and their counts exactly.
7. The council's totals count each trip once, in one month and on one ground, and mark it if its reports disagree.
