# One Boat, Several Reports

A community catch log, as an HTTP service on Postgres. Several people from one boat may report the same outing: one gives the whole boat's catch, another only their share, and a third just says "reef fish". The service suggests which reports match, and merges those that the recorder confirms, so that each fish is counted once. Where a trip is in doubt, the recorder asks the crew and settles it. The council gets monthly totals by fishing ground, with disputed, doubtful and settled trips marked, and the recorder can tell a crew what its own boat landed.

## Running it
It needs Postgres 14 or later, and creates its tables in the database that `DATABASE_URL` names.

    stet build
    export ADMIN_TOKEN=$(openssl rand -hex 16)
    kit/bin/with-database tmp/main &

`with-database` starts a development database if `DATABASE_URL` isn't set. `HOST` and `PORT` default to 127.0.0.1 and 8080, and `HOSTS` lists the names that the server answers to. On an empty database, try this:

    api() { curl -s "127.0.0.1:8080$1" -H "Authorization: Bearer $ADMIN_TOKEN" ${2:+--json "$2"}; echo; }
    api /grounds '{"name": "North pass"}'
    api /boats '{"name": "Vaka Ura"}'
    api /fishers '{"name": "Teina"}'
    api /fishers '{"name": "Mata"}'
    api /fish '{"name": "reef fish"}'
    api /fish '{"name": "parrotfish", "group_id": 2}'
    api /reports '{"fisher_id": 1, "boat_id": 1, "ground_id": 1, "day": "2026-12-05",
                   "scope": "boat_total", "catch": [{"fish_id": 2, "count": 20}]}'
    api /reports '{"fisher_id": 2, "boat_id": 1, "ground_id": 1, "day": "2026-12-05",
                   "scope": "share", "catch": [{"fish_id": 3, "count": 5}]}'
    api /suggestions                      # 25 fish apart, and 20 if merged
    api /merges '{"trip_ids": [1, 2]}'    # trip 3: 5 parrotfish, and 15 more reef fish
    api /totals/2026-12                   # 20
    api /trips/3/separate '{}'
    api /totals/2026-12                   # 25 again
    api /boats '{"name": "Moana"}'
    api /fishers '{"name": "Pua"}'
    api /reports '{"fisher_id": 3, "boat_id": 2, "ground_id": 1, "day": "2026-12-05",
                   "scope": "boat_total", "catch": [{"fish_id": 2, "count": 12}]}'
    api /totals/2026-12                   # 37
    api '/totals/2026-12?boat_id=1'       # Vaka Ura's 25, and its open suggestion
    api '/totals/2026-12?boat_id=2'       # Moana's 12

## How a trip is counted
Until a trip is settled, a boat total is its count, and the shares are contained in it. Without one, different fishers' shares are added up. If the same fish are told twice, as two boat totals or one fisher's share, the larger figure is counted.

Fish are registered in nested groups, under fish 1, which is just "fish". A broad name in one report can contain exact names in another, but the lines of a single report are always different fish. So a report or a settlement that gives one `fish_id` on two lines gets 400 `repeated_fish`, though a group beside one of its own species is fine. Each report in a trip is shown as `counted`, or else as `disputed` if a disagreement about the catch names it, or else as `contained`, which means that all its fish are in the count.

| Disagreement | Means | Its `difference` is |
|-|-|-|
| `shares_exceed_total` | The shares together don't fit in the boat total, in number or in kind | The fish that don't fit, which aren't counted |
| `boat_totals_differ` | The boat totals can't all be the same catch | The fish that the smallest one lacks |
| `own_shares_differ` | The same, for one fisher's reports of their share | The same |
| `grounds_differ`, `days_differ` | The reports name different grounds or days | Left out |

## From doubt to settlement
A trip's `doubts` say why to ask its crew, and `GET /trips?doubtful=true` lists the trips that have any.

| Doubt | Means |
|-|-|
| `disagreement` | Its reports disagree |
| `shares_only` | It has no boat total. **The service doesn't know a crew's size, and never guesses at missing shares,** so the count may be short |
| `settled_part` | A trip that went into it, however many merges back, is settled. That settlement isn't counted while the trip is merged |

Going on from the example above, Mata tells of a share from another day, and nobody gives the boat's total:

    api /reports '{"fisher_id": 2, "boat_id": 1, "ground_id": 1, "day": "2026-11-10",
                   "scope": "share", "catch": [{"fish_id": 3, "count": 4}]}'
    api '/trips?doubtful=true'            # trip 5 comes first: 4 fish, and "shares_only"
    api /totals/2026-11                   # 4, with trip 5 in "doubtful"
    api /trips/5/settle '{"reason": "Asked the crew", "catch": [{"fish_id": 2, "count": 30}]}'
    api /trips/5                          # 4 parrotfish and 26 more reef fish, and no doubts
    api /totals/2026-11                   # 30, with trip 5 in "settled", and its "reported_count" of 4
    api /trips/5/reopen '{}'
    api /totals/2026-11                   # 4 again

- A settlement needs a `reason`, which the council never sees. While a trip is settled, a `catch`, `day` or `ground_id` that's left out stays as its present settlement recorded it. For an unsettled trip, reopened or not, it comes from the reports.
- The catch is counted as if it were the trip's only boat total. If the shares don't fit in it, in number or kind, it gets 409 `shares_dont_fit`, unless it has `"overrule": true`. That goes for a catch that's left out too, and `overrule` has to be sent each time.
- The day and the ground must each be named by one of the trip's reports, or it gets 400 `not_told`.
- Settling again replaces the last settlement. A trip takes 20, and then gets 409 `too_many_settlements`. Its `settlements` lists them all, oldest first, each with its `catch`, `day`, `ground_id`, `reason`, `recorded_by` and `recorded_at`.
- A trip that `is_settled` has the settled `count`, `catch`, `day` and `ground_id`, has no doubts and isn't flagged. Its `reported_count` and `disagreements` are still those of its reports, and each of those is shown as `settled`.
- Merging a settled trip makes an unsettled one, which is counted from its reports. Separating brings each part back with its own settlement.
- Separating or withdrawing a trip that is itself settled gets 409 `settled`, so reopen it first.

## Correcting a report
1. Find its trip, by `GET /trips?report_id=N`.
2. Reopen that trip if it's settled, and separate it if it's merged. Repeat that until the report is in an unsettled trip of its own.
3. Withdraw that trip, giving the report's `report_id`, and enter the right report. A trip's number often isn't its report's.
4. Merge the outing's trips again.
5. If you reopened a trip, settle the new one again, and give the crew's answer in full. The old trip's `settlements` still show it.

## When two names are the same
A register refuses a name that it already has, with 409 `name_taken`. In comparing them:
- Case doesn't count, and nor does whether an accented letter was typed as one character or two.
- The marks ' (U+0027), \` (U+0060), ʻ (U+02BB), ʼ (U+02BC), ‘ (U+2018) and ’ (U+2019) are one and the same.
- The invisible characters U+00AD, U+200B to U+200D, U+2060 and U+FEFF are ignored. Then any run of white space is one space, or none at either end. A name with nothing left gets 400.

A `reason` that would be blank as a name gets 400 too. Any other is kept as it was typed.

## What a recorder has to watch for
The service gives no warning of these.
- **A share told under another boat, two or more days off, or the next day on another ground isn't suggested.** It's counted on top of its boat total. Merge the two yourself, or if the boat is wrong, withdraw the share and enter it again.
- **A wrong but plausible year isn't noticed.** Only a day before 1950 or in the future is refused, so 2025 for 2026 puts the fish in the wrong year. Withdraw the report, and enter it again.
- **Names that differ in any other way are different names,** even by just a mark or a macron, as Ta'a and Taa do. Look in the register before you add one, since names can't be corrected or joined, and two boats' trips can't be merged.
- **Register a group before its species,** and give each species its `group_id`. A fish can't be moved or registered again. If snapper isn't within reef fish, an honest share of snapper beside a total of reef fish is flagged from then on.
- **A dismissal also covers what its trips are later merged into.** Dismiss two shares as different outings, and merge one with the boat's total, and the other is no longer suggested with that trip. Look in `GET /suggestions?dismissed=true`.
- **Accounts outlast a change of `ADMIN_TOKEN`,** including any that were made with a leaked one. They aren't listed, so to shut them out, an admin has to give each account number from 2 up a new token.

## Routes
Send a bearer token. The roles are `council`, `recorder` and `admin`, and each may also do what those before it may.

| Route | Role | What it does |
|-|-|-|
| `GET /totals/YYYY-MM` | council | Each ground's `count` and `catch`, its `disputed`, `doubtful` and `settled` trips, and trips that a report puts there but are `counted_elsewhere`. `disputed` and `has_disagreements` cover only unsettled trips. While there are `open_suggestions`, some fish may still be counted twice |
| `GET /totals/YYYY-MM?boat_id=N` | recorder | The same, as if the log held only that boat's trips, with the `boat_id` at its top. One that isn't a registered boat's number gets 400. **The council gets 403,** since it isn't shown which boat made a catch |
| `GET /grounds`, `/fish` | council | Lists a register |
| `GET /boats`, `/fishers` | recorder | Lists a register |
| `POST /grounds`, `/boats`, `/fishers`, `/fish` | recorder | Registers `{name}`. A fish may have a `group_id` |
| `POST /reports` | recorder | Enters a report as above, with an optional `note`. Returns its `id` and `trip_id`. A day before 1950-01-01 gets 400 `too_old` |
| `GET /reports/:id` | recorder | The original report |
| `GET /suggestions` | recorder | Pairs of one boat's trips, likeliest first: on the `same_day_and_ground`, on the `same_day`, or on one ground on the `next_day`. Each shows what they count apart, with any settlements, and what a merge would count. Takes `month`. **`?dismissed=true` lists instead the pairs that would be suggested but for a dismissal** |
| `POST /merges` | recorder | Merges `{trip_ids}` into a new trip, and returns it |
| `POST /dismissals` | recorder | Stops suggesting two `{trip_ids}` that were different outings, until either is separated |
| `POST /dismissals/undo` | recorder | Ends every dismissal that keeps two current `{trip_ids}` apart, including those about their parts. It's harmless if there's none |
| `GET /trips` | recorder | Current trips, newest first. **`?doubtful=true` lists those with doubts, and `?flagged=true` the unsettled ones with disagreements.** Also takes `boat_id`, `report_id` and `state` |
| `GET /trips/:id` | recorder | A trip's count, disagreements, doubts, reports and settlements. Its `state` is `current`, `merged`, `separated` or `withdrawn` |
| `POST /trips/:id/settle` | recorder | Settles a current trip, for a `{reason}` and an optional `catch`, `day`, `ground_id` and `overrule`. Returns the trip |
| `POST /trips/:id/reopen` | recorder | Ends a current trip's settlement. An unsettled trip gets 409 `not_settled` |
| `POST /trips/:id/separate` | recorder | Undoes the merge that made this trip, and returns the earlier `trip_ids` |
| `POST /trips/:id/withdraw` | recorder | Stops counting a trip of one report, for a `{report_id, reason}`. **It can't be undone.** It gets 409 `merged` if the trip has several reports, or else `wrong_report` if that isn't its one report, or else `settled` |
| `POST /accounts` | admin | Adds `{name, role}` |
| `POST /accounts/:id/token` | admin | Returns a new token, and ends the account's last one. Account 1 is refused, since its token is `ADMIN_TOKEN`: change that, and restart |
| `GET /healthz` | anyone | Says whether the server is ready |

A list has `items` and `next`, and takes `limit` and `after`. On a list or a month's totals, a query name that the route doesn't take gets 400 `unknown_name`, with that name as its `field`, as in a body. Send an `Idempotency-Key` header with a write, so that a retry can't do it twice. An error is `{error}`, with a `code` or a `field` where one helps.

## What's proved, and what's tested
The numbers are those of the rules in NOTES.md.

### Proved
The proofs cover the counting. Finding the right reports, trips and settlements in the database, saving them, and writing the reply are only tested. The proofs say what an answer is, and not that a request always gets one. And they take the trips as they stand: until a recorder merges a share with its boat total, the two are separate trips, and both are counted.

What's proved about kinds of fish supposes that each fish is in one group and those above it, which the database checks.

For what any reports of a trip count on their own:
- If there's a boat total, the number of fish counted is that of the largest boat total, whatever the shares say (1).
- If there's none, it's the sum of each fisher's largest share (2).
- If that sum is more than the number counted, the trip is flagged as `shares_exceed_total` (3).
- If the reports differ on the day, the ground or the size of the boat total, the trip has a disagreement (7).
- The day and ground are those of the largest boat total, or else of the largest share (7).

Kind by kind:
- The count has at least as many of each species and group as the largest boat total tells of.
- It also has as many as the fishers' largest shares together tell of, unless the trip is flagged because they exceed its boat total. So 3 snapper beside a total of 10 tuna are flagged (3).
- If the boat totals can't all be the same fish, or one fisher's shares can't, the trip has a disagreement (7).
- If nobody overstates, the count has no more of any kind than was really caught (1, 2).
- If everyone gives the right number, day and ground, and a right name however broad, the trip has no disagreement.

For a trip and its settlement, if it has one:
- A settled trip has the settled day, ground and number of fish, whatever the shares say, and no doubts (1).
- If the fishers' largest shares together don't fit in a settled catch, in number or in kind, they're never accepted as fitting (3). Refusing that settlement is only tested.
- The count has at least as many of each kind as the settlement tells of. If those shares are accepted, it has as many as they tell of too. If not, it's just the settled catch.
- The shares are accepted if the settled number is right, and neither the settlement nor any report overstates. Accepting them when a report does overstate, as when a boat total of 40 is settled at 30, is only tested.
- Settled or not, its `reported_count` and disagreements are those of its reports alone (7).
- An unsettled trip is counted from its reports alone (12). It has the doubt `disagreement` exactly when they disagree, and `shares_only` exactly when none is a boat total.

For a new trip:
- It's flagged exactly when its reports disagree (3).
- Only entering a report and merging use the code that makes a trip, and entering puts just one report in it (5).

For a month's totals (7), given the trips that were found. **Finding all of the month's trips, or just one boat's, is only tested,** and so is the rule that the boats add up to the month (13).
- Each ground that a report names in that month is listed once. It has the fish of exactly those trips that are counted there, kind by kind, and no trip that's counted in the month is left out.
- A ground's `disputed` has its unsettled trips that have a disagreement, and no others. `counted_elsewhere` has exactly the trips that a report puts there but that are counted somewhere else. `has_disagreements` says whether either list has an unsettled trip.
- `settled` has exactly its settled trips, each with its count, its `reported_count` and its disagreements (7). `doubtful` has exactly its trips that have doubts.

For what the council is shown (8):
- What a trip adds to the totals doesn't depend on its boat or its reports' notes. That the totals don't give away a fisher, or the reason for a settlement, is only tested.
- The council is always refused one boat's totals. Telling a caller's role from their token is only tested.

### Checked by the database at every commit
These are checked at run time, and aren't proved. They hold for any route or program that writes, unless it drops or disables the triggers. The rules on new reports, trips, settlements and fish weren't applied to rows that were stored before them.
- A report and its lines are never updated, deleted or added to. Nor is a fisher, boat, ground or fish ever changed or deleted, and a new fish is in one group and those above it (4).
- A new report's day isn't before 1950.
- A new report or settlement has no fish on two lines, unless it's a settlement that keeps the catch of the one before it.
- Each report is in exactly one trip that's current or withdrawn (5).
- A trip is never deleted, and its reports, boat and flag never change. Its boat is the one that all its reports name (5, 6).
- A trip whose shares outnumber its boat total can't be saved without its flag. The database doesn't work out an excess that's only in kind, or the other disagreements (3).
- A merged trip is made of whole earlier trips, which stay set aside until it's separated. The commit that separates it makes exactly those trips current again. A trip's count comes from its reports and its own settlement, and only a current trip is settled or reopened, so the earlier counts come back too (6).
- Only a trip of one report can be withdrawn, and a withdrawn or separated trip never comes back.
- A settlement is never updated or deleted (4). Its day and its ground are each named by one of its trip's reports, its fish are registered, and a trip has at most 20.
- A new trip is unsettled, and records whether a trip that went into it is settled. A settled trip is never separated or withdrawn, though an older build may have done that (14).

### Only tested
- Loading trips, handing their reports to the count, finding the months and grounds that those reports name, the lists of flagged and doubtful trips, which settlement is counted, its defaults and refusals, the doubt `settled_part`, the order of doubts and marks, suggestions, dismissals, `open_suggestions` and writing replies. src/model.tests compares them with a plain model after each random report, merge, separation, withdrawal, dismissal, undo, settlement and reopening. It also checks that a trip reads byte for byte the same once it's back from a merge. Another test checks that of the suggestions and totals, whatever was dismissed in between.
- Finding one boat's trips and pairs, and that the boats' totals add up to the month's, ground by ground and fish by fish (13). A generated test checks that after every step, and compares each boat's totals with the model of a log that has only its trips.
- That settling changes no report (4), and that reopening brings back the trip and the totals as they were (12).
- That a settled catch stays counted until it's reopened, replaced or merged (14), and that a refused settlement, reopening, merge, separation or withdrawal changes nothing (16). A generated test checks both after every step. Other refusals have only example tests.
- That a withdrawal takes out the report that's named, and no other (15). A generated test sends any trip's number with any report's.
- That blank reasons and a query's unknown names are refused, and that repeated lines which an older build stored count as before.
- That each matching pair is in just one of the two lists (9), and that a dismissal or an undo changes no report, trip or count (10). A generated test checks both after every step.
- The size of a `difference`, which reports a disagreement names, which of them are `counted`, and that a disputed trip has just the right disagreements. The same model covers these. Other generated tests check that a `contained` report fits in the count, and that the reports a disagreement names are enough to show it.
- That no new name counts as the same as one in its register (11), including those that an older build stored. A test types the same names in random ways, and another tries every mark, space and invisible character.
- That the council's replies are the same for another boat, another crew, other notes and another reason for a settlement (8). The counts do depend on whether two reports are from the same fisher or boat.
- Roles, tokens, limits, recorders who act at once, and retries after crashes.
- The largest trips, with 20 settlements each, and a busy month, which test/largest.py sends to the built server. slow/full_batch.sh does so with 101 of the largest trips, and has to be run by hand.
