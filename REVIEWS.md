# Reviews

## 2027-01-07, at 37433e5
One bug was found. No wrong train, out-of-date answer, panic or way past a role was.

### Bug: one pin, or one larger step, makes the shortlist refuse an ordinary plant
**Input.** The plant is the one that the shortlist's ticket calls ordinary (its case 8), and that test/largest.py builds. It has 100 units, A01 to A20 and so on to E20, each piped to every other. A unit's one capability is its letter in lower case, its least volume is 0, and unit number n holds at most (21 − n) × 1000 mL. Each recipe's steps need a, b, c, d and e, and then the same again, and are 500 mL unless the table says otherwise. Ask `shortlist?scale=1&limit=1`.

| Recipe | Add to the question | The right first chain (`capacity_ml`) |
|-|-|-|
| 15 steps | `pin=1:A01` | A01 B18 C18 D18 E18 A19 … E19 A20 … E20 (47000) |
| 15 steps, of which the first is 10,000 mL | nothing | A11 B18 C18 D18 E18 A19 … E19 A20 … E20 (37000) |
| 25 steps (`cycled` in test/largest.py) | `pin=25:E20` | A16 … E16 A17 … E17 and so on to E20 (75000) |

**The right answer** is 200 with that chain, and `more` true. NOTES.md says that "an ordinary plant with millions of equally short chains gets its shortlist within a second". Its exception is for steps that compete for the same few units, but here three or five steps choose among 20 units of their kind. Every step needs its own vessel, so the best chain has the smallest units that fit. The service gives the first two chains itself if the other units numbered under 18 are avoided. The third is its own first answer without the pin, and already keeps that pin.

**What it did.** Each got 422 `search_too_long` after about a second. With no pin and equal volumes, both recipes are answered in 0.01 s. The full list gets `too_many_trains`, so the user gets no train from either route. Pinning each step in turn to unit 01, 10 or 20 of its kind, at the default `limit`, 30 of 45 questions were refused on 15 steps, and all 75 on 25 steps. None was on 12 steps or fewer. Rule 11 allows a refusal where the full list is refused too, so no claim is broken.

### For the owner to decide
NOTES.md names each of these gaps, and each was seen.
1. **One outage can turn a small plant's shortlist into a refusal.** Take ten mixers and three filters, all piped to each other, and a recipe of mix, mix, mix, filter, three times over. It has a shortlist. Give one filter an outage, and both lists get 422 `search_too_long`. The true answer is that there's no train, but the scheduler isn't told so, and sees no `candidates`.
2. **Replacing a unit can silently remove a colleague's pipe.** One engineer reads A, a second adds B with a pipe to A, and the first saves A with a new volume and the connections that they read. That gets 204, and the pipe is gone. There's no ETag, and `If-Match` is ignored, so a careful client can't prevent it.
3. **A unit that's changed straight in the database stays in kept answers.** After B's `max_volume_ml` was set to 1 in SQL, `GET /units/B` showed that, while a 500 mL step was still given B. Saving a unit through the service ended it.

### What was tried
All of it was on the built program and Postgres.
- 4,000 drawn questions, with avoids, pins and outages, on 250 plants of up to eight units. Both lists and both sheets agreed with a brute-force model that was written for this review.
- Odd scales, pins, parameters, names, tags, page markers and outage times, from year 0000 to 9999. Tags and names that a spreadsheet would change or run, though no spreadsheet was run on them.
- Strangers, each role, and one `idempotency-key` that was repeated, and reused across routes and accounts.
- Four writers and eight readers across two copies for 40 seconds, and polling as an outage began and ended. No answer was out of date.
- Killing a copy while it saved recipes and starting it again, and cutting every database connection. Nothing was lost or half saved.
- 1,000 units with about 49,000 pipes, 24 callers at once for a 29 MB list, and 30 at once for different slow searches. The slowest waited 15 s, and none got a 5xx.
- 350 drawn recipes of up to 16 steps on mixed plants of 30 to 200 units. One shortlist was refused, where four steps competed for the same few units. Of 70 drawn recipes on the bug's plant, four were refused, all of 25 steps with mixed volumes.

## 2027-01-07, second review, at 7b8ebf3
The code is the same as above, so that review's bug and gaps still stand. One more bug was found, which breaks the same promise. No wrong train, out-of-date answer, lost data, panic or way past a role was.

### Bug: one two-purpose unit, or three missing pipes, makes the shortlist refuse an ordinary plant
**Input.** Start from the first review's plant of 100 units. Each recipe's steps need a, b, c, d and e, and then the same again, and all are 500 mL. Make one change to the plant, and ask `shortlist?scale=1&limit=1`, with no pin and nothing avoided.

| Change to the plant | Recipe | The right first chain (`capacity_ml`) |
|-|-|-|
| Add X01, which has a and b, holds 0 to 20,000 mL, and is piped to every unit | 12 steps | A19 B19 C19 D19 E19 A20 B20 C20 D20 E20 X01 (35000) |
| Remove A20's pipes to B18, B19 and B20, which leaves 4,947 of 4,950 | 25 steps (`cycled`) | A16 B16 C16 D16 E16 A17 B18 C17 D17 E17 A18 B19 C18 D18 E18 A19 B20 C19 D19 E19 A20 B17 C20 D20 E20 (75000) |

**The right answer** is 200 with that chain, and `more` true. NOTES.md says that "an ordinary plant with millions of equally short chains gets its shortlist within a second". Its exception is for steps that compete for the same few units, but here every step has at least 20 candidates, and a unit that both mixes and heats is in the tickets' own examples. The first chain saves one vessel by running two steps in X01, and otherwise has the smallest units. The service gives it itself if the units numbered under 18 are avoided. The second has the five smallest units of each kind, in the first order that the pipes allow, and the service accepts it if every step is pinned.

**What it did.** Each got 422 `search_too_long` in under a second, and the full list gets `too_many_trains`, so the user gets no train from either route. Without the change, both are answered in 0.03 s. So adding a vessel takes a recipe's shortlist away, and giving that vessel an outage brings it back. With X01, a 15-step recipe is also refused on just 31 units (numbers 15 to 20 of each kind), and where every unit is the same size. Up to 11 steps were answered. The missing pipes also stop a 20-step recipe, but not a 15-step one. Rule 11 allows these refusals, so no claim is broken.

### For the owner to decide
Each of these was seen. README.md or NOTES.md names the first two.
1. **A build from before outages puts a unit that's out of service in trains, even if it's started afterward.** With R-2 out of service on the outage ticket's plant, this build gave 3 trains, and the build at 7f6bbe4 gave all 21 from the same database. That build also starts on the upgraded database, and logs that it "serves anyway". README.md's advice to upgrade every copy first doesn't cover going back, or an old copy that restarts.
2. **Entering a unit's next outage ends the one that it's in.** R-2 was down, with 3 trains left. Giving it an outage for 2098 got 204, and at once there were 21 again. The ticket asks for one outage for each unit, but an engineer who plans ahead puts a reactor that's still down back in service, with no warning.
3. **Nobody can see which accounts exist.** No route lists, shows or deletes one, and its access can only be ended by replacing its token, by its id. An admin account that was added with one ADMIN_TOKEN could still add admins after that setting changed. So changing a leaked ADMIN_TOKEN may not shut its thief out.
4. **One long search makes `/healthz` fail.** On 316 units that are all piped to each other, one shortlist took 2.4 s, and 11 of 42 probes in that time got 503. That's the server library reporting a busy core, but a supervisor that restarts on a failed probe could restart a working copy.

### What was tried
All of it was on the built program and Postgres.
- The ordinary plant with equal sizes, three sizes, units of several purposes, pipes only between stages, and pipes removed at random, on recipes of up to 100 steps. One plant with half of its pipes refused a 20-step recipe too.
- 320 drawn recipes of 8 to 20 steps on plants of 12 to 28 units, each with up to three capabilities. No shortlist was refused.
- Restoring a backup under a running copy, and then deleting a unit. No answer from before the restore came back.
- Upgrading a database that the build before outages had filled, and running both builds on it. The older one's deletion of a unit showed at once in the newer one's answers.
- Another time zone, date style and default isolation level in the database, and a table that was locked for 35 s. The blocked delete got 503 after 30 s, and changed nothing.
- A caller who hung up while five others waited on the same search, and a token that was replaced while its request's body was half sent.
- Editing a unit every second during up to 14 of the slowest searches. Postgres ended some of the waiting transactions as idle, but no search or edit got a 5xx, and each edit was saved.
- A plant that grew from 5 to 995 units around 50 hubs, and paging through it. A new question took up to 2.7 s until the tables were analyzed, and about 0.3 s after that.
- Escaped, empty and overflowing parameters, HEAD, paths that resemble the outage's, tags such as NULL and 007, names with NUL or half a surrogate pair, repeated JSON fields, and a unit that lists one pipe 140,000 times.
