# Reviews

## 2027-01-07, at 37433e5
One bug was found. No wrong train, out-of-date answer, panic or way past a role was.

### Bug: one pin, or one larger step, makes the shortlist refuse an ordinary plant
**Input.** The plant is the one that the shortlist's ticket calls ordinary (its case 8), and that test/largest.py builds. It has 100 units, A01 to A20 and so on to E20, each piped to every other. A unit's one capability is its letter in lower case, its least volume is 0, and unit number n holds at most (21 − n) × 1000 mL. Each recipe's steps need a, b, c, d and e, and then the same again, and are 500 mL unless the table says otherwise. Ask `shortlist?scale=1&limit=1`.

| Recipe | Add to the question | The right first chain (`capacity_ml`) |
|-|-|-|
| 15 steps | `pin=1:A01` | A01 B18 C18 D18 E18 A19 … E19 A20 … E20 (47000) |
| 15 steps, of which the first is 10,000 mL | nothing | A11 B18 C18 D18 E18 A19 … E19 A20 … E20 (37000) |
| 25 steps (`cycled` in test/largest.py) | `pin=25:E20` | A16 … E16 A17 … E17 and so on to E20 (75000) |

**The right answer** is 200 with that chain, and `more` true. NOTES.md says that "an ordinary plant with millions of equally short chains gets its shortlist within a second". Its exception is for steps that compete for the same few units, but here three or five steps choose among 20 units of their kind. Every step needs its own vessel, so the best chain has the smallest units that fit. The service gives the first two chains itself if the other units numbered under 18 are avoided. The third is its own first answer without the pin, and already keeps that pin.

**What it did.** Each got 422 `search_too_long` after about a second. With no pin and equal volumes, both recipes are answered in 0.01 s. The full list gets `too_many_trains`, so the user gets no train from either route. Pinning each step in turn to unit 01, 10 or 20 of its kind, at the default `limit`, 30 of 45 questions were refused on 15 steps, and all 75 on 25 steps. None was on 12 steps or fewer. Rule 11 allows a refusal where the full list is refused too, so no claim is broken.

### For the owner to decide
NOTES.md names each of these gaps, and each was seen.
1. **One outage can turn a small plant's shortlist into a refusal.** Take ten mixers and three filters, all piped to each other, and a recipe of mix, mix, mix, filter, three times over. It has a shortlist. Give one filter an outage, and both lists get 422 `search_too_long`. The true answer is that there's no train, but the scheduler isn't told so, and sees no `candidates`.
2. **Replacing a unit can silently remove a colleague's pipe.** One engineer reads A, a second adds B with a pipe to A, and the first saves A with a new volume and the connections that they read. That gets 204, and the pipe is gone. There's no ETag, and `If-Match` is ignored, so a careful client can't prevent it.
3. **A unit that's changed straight in the database stays in kept answers.** After B's `max_volume_ml` was set to 1 in SQL, `GET /units/B` showed that, while a 500 mL step was still given B. Saving a unit through the service ended it.

### What was tried
All of it was on the built program and Postgres.
- 4,000 drawn questions, with avoids, pins and outages, on 250 plants of up to eight units. Both lists and both sheets agreed with a brute-force model that was written for this review.
- Odd scales, pins, parameters, names, tags, page markers and outage times, from year 0000 to 9999. Tags and names that a spreadsheet would change or run, though no spreadsheet was run on them.
- Strangers, each role, and one `idempotency-key` that was repeated, and reused across routes and accounts.
- Four writers and eight readers across two copies for 40 seconds, and polling as an outage began and ended. No answer was out of date.
- Killing a copy while it saved recipes and starting it again, and cutting every database connection. Nothing was lost or half saved.
- 1,000 units with about 49,000 pipes, 24 callers at once for a 29 MB list, and 30 at once for different slow searches. The slowest waited 15 s, and none got a 5xx.
- 350 drawn recipes of up to 16 steps on mixed plants of 30 to 200 units. One shortlist was refused, where four steps competed for the same few units. Of 70 drawn recipes on the bug's plant, four were refused, all of 25 steps with mixed volumes.
