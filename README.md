# One Boat, Several Reports

This is a community catch log, run as an HTTP service on Postgres. Several people from one boat may report the same outing to the village recorder. One gives the whole boat's catch, another only their share, and a third just says "reef fish". The service suggests which reports match, and merges those that the recorder confirms, so that each fish is counted once. Where a trip is in doubt, the recorder asks the crew and settles it. The council gets monthly totals by fishing ground, with the disagreements marked.

## Counting a trip once
Install Postgres 14 or later, and start the server in this folder. It makes a development database of its own.

    export ADMIN_TOKEN=$(openssl rand -hex 16)
    stet run &
    until curl -fs 127.0.0.1:8080/healthz; do sleep 1; done
    api() { curl -s "127.0.0.1:8080$1" -H "Authorization: Bearer $ADMIN_TOKEN" ${2:+--json "$2"}; echo; }

First register the names that reports will use. The numbers below are those of an empty database, where fish 1 is just "fish".

    api /grounds '{"name": "North pass"}'
    api /boats '{"name": "Vaka Ura"}'
    api /fishers '{"name": "Teina"}'
    api /fishers '{"name": "Mata"}'
    api /fish '{"name": "reef fish"}'
    api /fish '{"name": "parrotfish", "group_id": 2}'

Teina says that the boat caught 20 reef fish, and Mata took home 5 parrotfish. Each report counts as a trip of its own until the recorder merges them.

    api /reports '{"fisher_id": 1, "boat_id": 1, "ground_id": 1, "day": "2026-12-05",
                   "scope": "boat_total", "catch": [{"fish_id": 2, "count": 20}]}'
    api /reports '{"fisher_id": 2, "boat_id": 1, "ground_id": 1, "day": "2026-12-05",
                   "scope": "share", "catch": [{"fish_id": 3, "count": 5}]}'
    api /suggestions                      # 25 fish apart, and 20 if merged
    api /merges '{"trip_ids": [1, 2]}'    # trip 3: 5 parrotfish, and 15 more reef fish
    api /totals/2026-12                   # 20

If the crew later says that it was 23, the recorder settles the trip. Both steps can be undone.

    api /trips/3/settle '{"reason": "Asked the crew", "catch": [{"fish_id": 2, "count": 23}]}'
    api /totals/2026-12                   # 23, with trip 3 in "settled"
    api /trips/3/reopen '{}'
    api /trips/3/separate '{}'
    api /totals/2026-12                   # 25, with an open suggestion

For real use, set `DATABASE_URL`, and the server creates its tables there. `HOST` and `PORT` default to 127.0.0.1 and 8080, and `HOSTS` lists the names that the server answers to.

## Correcting a report
1. Find its trip, by `GET /trips?report_id=N`.
2. Reopen that trip if it's settled, and separate it if it's merged. Repeat that until the report is in an unsettled trip of its own.
3. Withdraw that trip, giving the report's `report_id`, and enter the right report. A trip's number often isn't its report's.
4. Merge the outing's trips again.
5. If you reopened a trip, settle the new one again, and give the crew's answer in full. The old trip's `settlements` still show it.

## What a recorder has to watch for
The service gives no warning of these.
- **A share told under another boat, two or more days off, or the next day on another ground isn't suggested.** It's counted on top of its boat total. Merge the two yourself, or if the boat is wrong, withdraw the share and enter it again.
- **A wrong but plausible year isn't noticed.** Only a day before 1950 or in the future is refused, so 2025 for 2026 puts the fish in the wrong year. Withdraw the report, and enter it again.
- **Ta'a and Taa are different names,** and so are two that differ by a macron. Look in the register before you add one, since names can't be corrected or joined, and two boats' trips can't be merged.
- **Register a group before its species,** and give each species its `group_id`. A fish can't be moved or registered again. If snapper isn't within reef fish, an honest share of snapper beside a total of reef fish is flagged from then on.
- **A dismissal also covers what its trips are later merged into.** Dismiss two shares as different outings, and merge one with the boat's total, and the other is no longer suggested with that trip. Look in `GET /suggestions?dismissed=true`.
- **Overruling the shares leaves no mark.** If you settle 20 reef fish as 20 tuna with `overrule`, a share of 12 parrotfish drops out of the count, and neither the settlement nor the totals say so. Say it in your reason.
- **Settling only a trip's day ends its `shares_only` doubt too.** The council then sees the sum of the shares as settled, so ask the crew for the boat's total first.
- **Accounts outlast a change of `ADMIN_TOKEN`,** including any that were made with a leaked one. They aren't listed, so to shut them out, an admin has to give each account number from 2 up a new token.
- **A build from before settlements starts on today's database, and ignores them.** Its totals are those of the reports alone, so don't go back to one.

## What's proved, and what's only tested
The numbers are those of the rules in NOTES.md.

### Proved
The proofs cover the counting, given the reports, trips and settlements that were found. They say what an answer is, and not that a request always gets one. Those about kinds of fish suppose that the groups form a tree, which the database checks.
- An unsettled trip counts as many fish as its largest boat total, whatever the shares say (1). With no boat total, it counts each fisher's largest share once (2). Its day and ground are those of the largest boat total, or else of the largest share.
- The count has every kind of fish that the largest boat total tells of. It has those of the fishers' largest shares too, or else the trip is flagged because they exceed that total (3). If nobody overstates, it has no more of any kind than was really caught.
- A trip has a disagreement if its reports differ on the day or the ground, or if its boat totals, or one fisher's shares, can't all be the same fish (7). It has none if everyone tells the whole truth, however broadly they name the fish.
- A settled trip has the settled day, ground and number of fish, with every kind that was settled, and no doubts (1). Shares that don't fit in that catch never pass as fitting (3), though refusing the settlement is only tested. They do fit if the number is right and nobody overstates. Its `reported_count` and disagreements are still those of its reports (7).
- An unsettled trip is counted from its reports alone (12). It has the doubt `disagreement` exactly when they disagree, and `shares_only` exactly when none is a boat total.
- Only entering a report and merging use the code that makes a trip. Entering puts just one report in it (5), and a new trip is flagged exactly when its reports disagree (3).
- A month lists once each ground that it counts a trip on, or that a report names in it. A ground has the fish of exactly the trips that are counted there, kind by kind. Its `disputed`, `doubtful`, `settled`, `counted_elsewhere` and `has_disagreements` tell of just the trips that they should (7).
- What a trip adds to the totals doesn't depend on its boat or its reports' notes, and the council's role is always refused one boat's totals (8).

### Checked by the database
These are checked at every commit, whichever program writes, unless it disables the triggers. A rule on new rows wasn't applied to older ones.
- Reports, settlements and registered names are never changed or deleted (4).
- Each report is in exactly one trip that's current or withdrawn (5). A trip is never deleted, and its reports, boat and flag never change. If its shares outnumber its boat total, it has to be flagged (3).
- A merged trip is made of whole earlier trips of one boat, and separating it brings back exactly those, with their settlements (6).
- Only a current trip is settled or reopened, and a settled one is never separated or withdrawn (14). Only a trip of one report is withdrawn, and it never comes back.

### Only tested
- Finding, saving and showing the right reports, trips and settlements is only tested. So are suggestions and dismissals (9, 10), one boat's totals (13), the doubt `settled_part`, and the details of a disagreement. Generated tests make a recorder's moves at random, and compare the service with a plain model after each.
- Other generated tests check that names aren't registered twice (11), that a settled catch stays counted (14), that a withdrawal takes the right report (15), and that a refused change to a trip changes nothing (16).
- Example tests cover the other refusals, roles and tokens, recorders who act at once, retries after a crash, and older builds' databases. One checks that the council's replies give away no fisher or reason (8).
- test/largest.py sends the largest trips and a busy month to the built server. slow/full_batch.sh sends more of them, and has to be run by hand.

## Reference

### Routes
Send a bearer token. The roles are `council`, `recorder` and `admin`, and each may also do what those before it may.

| Route | Role | What it does |
|-|-|-|
| `GET /totals/YYYY-MM` | council | Each ground's `count` and `catch`, its `disputed`, `doubtful` and `settled` trips, and trips that a report puts there but are `counted_elsewhere`. `disputed` and `has_disagreements` cover only unsettled trips. While there are `open_suggestions`, some fish may still be counted twice |
| `GET /totals/YYYY-MM?boat_id=N` | recorder | The same, as if the log held only that boat's trips, with the `boat_id` at its top. One that isn't a registered boat's number gets 400. **The council gets 403,** since it isn't shown which boat made a catch |
| `GET /grounds`, `/fish` | council | Lists a register |
| `GET /boats`, `/fishers` | recorder | Lists a register |
| `POST /grounds`, `/boats`, `/fishers`, `/fish` | recorder | Registers `{name}`. A fish may have a `group_id` |
| `POST /reports` | recorder | Enters a report as above, with an optional `note`. Returns its `id` and `trip_id`. A day before 1950-01-01 gets 400 `too_old` |
| `GET /reports/:id` | recorder | The original report |
| `GET /suggestions` | recorder | Pairs of one boat's trips, likeliest first: on the `same_day_and_ground`, on the `same_day`, or on one ground on the `next_day`. Each shows what they count apart, with any settlements, and what a merge would count. Takes `month`. **`?dismissed=true` lists instead the pairs that would be suggested but for a dismissal** |
| `POST /merges` | recorder | Merges one boat's `{trip_ids}` into a new trip, and returns it |
| `POST /dismissals` | recorder | Stops suggesting two `{trip_ids}` that were different outings, until either is separated |
| `POST /dismissals/undo` | recorder | Ends every dismissal that keeps two current `{trip_ids}` apart, including those about their parts. It's harmless if there's none |
| `GET /trips` | recorder | Current trips, newest first. **`?doubtful=true` lists those with doubts, and `?flagged=true` the unsettled ones with disagreements.** Also takes `boat_id`, `report_id` and `state` |
| `GET /trips/:id` | recorder | A trip's count, disagreements, doubts, reports and settlements. Its `state` is `current`, `merged`, `separated` or `withdrawn` |
| `POST /trips/:id/settle` | recorder | Settles a current trip, for a `{reason}` and an optional `catch`, `day`, `ground_id` and `overrule`. Returns the trip |
| `POST /trips/:id/reopen` | recorder | Ends a current trip's settlement. An unsettled trip gets 409 `not_settled` |
| `POST /trips/:id/separate` | recorder | Undoes the merge that made this trip, and returns the earlier `trip_ids` |
| `POST /trips/:id/withdraw` | recorder | Stops counting a trip of one report, for a `{report_id, reason}`. **It can't be undone.** It gets 409 `merged` if the trip has several reports, or else `wrong_report` if that isn't its one report, or else `settled` |
| `POST /accounts` | admin | Adds `{name, role}` |
| `POST /accounts/:id/token` | admin | Returns a new token, and ends the account's last one. Account 1 is refused, since its token is `ADMIN_TOKEN`: change that, and restart |
| `GET /healthz` | anyone | Says whether the server is ready |

A list has `items` and `next`, and takes `limit` and `after`. On a list or a month's totals, a query name that the route doesn't take gets 400 `unknown_name`, with that name as its `field`, as in a body. Send an `Idempotency-Key` header with a write, so that a retry can't do it twice. An error is `{error}`, with a `code` or a `field` where one helps.

### Counts and disagreements
A broad name in one report can contain exact names in another, but the lines of one catch are always different fish. So one `fish_id` on two lines gets 400 `repeated_fish`, though a group beside its own species is fine. If the same fish are told twice, as two boat totals or one fisher's share, the larger figure is counted. A trip shows each report as `counted`, or else as `disputed` if a disagreement about the catch names it, or else as `contained`.

| Disagreement | Means | Its `difference` is |
|-|-|-|
| `shares_exceed_total` | The shares together don't fit in the boat total, in number or in kind | The fish that don't fit, which aren't counted |
| `boat_totals_differ` | The boat totals can't all be the same catch | The fish that the smallest one lacks |
| `own_shares_differ` | One fisher's shares can't all be the same fish | The fish that the smallest one lacks |
| `grounds_differ`, `days_differ` | The reports name different grounds or days | Left out |

### Doubts and settlements
A trip's `doubts` say why to ask its crew. It has `disagreement` if its reports disagree. It has `shares_only` if nobody gave the boat's total, since the service never guesses at missing shares. It has `settled_part` if a trip that went into it is settled, however many merges back, since a merged trip starts out counted from its reports.
- A `catch`, `day` or `ground_id` that's left out of a settlement stays as the present one recorded it. For an unsettled trip, reopened or not, it comes from the reports.
- The catch is counted as if it were the trip's only boat total. If the shares don't fit in it, even when it's left out, the request gets 409 `shares_dont_fit` unless it has `"overrule": true`.
- The day and the ground must each be named by one of the trip's reports, or the request gets 400 `not_told`.
- Settling again replaces the last settlement. A trip takes 20, and then gets 409 `too_many_settlements`. Its `settlements` lists them oldest first, with who recorded each, when and why.
- A trip that `is_settled` isn't flagged, and shows each report as `settled`. Separating or withdrawing it gets 409 `settled`.

### Names and reasons
A register refuses a name that it already has, with 409 `name_taken`. Case doesn't count, and nor does whether an accented letter was typed as one character or two. The marks ' \` ʻ ʼ ‘ and ’ are all the same. The invisible characters U+00AD, U+200B to U+200D, U+2060 and U+FEFF are ignored, and then a run of white space is one space, or none at either end. A name or a `reason` with nothing left gets 400. Any other reason is kept as it was typed.
