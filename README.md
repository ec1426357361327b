# Recipe to equipment trains

An HTTP service on Postgres that stores a batch plant's units and master recipes, and lists every train of units that can run a recipe at a given scale, as JSON or CSV. It can leave out busy units, pin steps to units, and shortlist the best few trains. An engineer can take a unit out of service for everyone. Answers are kept until a unit or their recipe changes. Any number of copies can share one database.

## Running it
`stet release` builds it into out/. It needs Postgres 14 or later, and makes its own tables.

    export ADMIN_TOKEN=$(openssl rand -hex 16)
    DATABASE_URL=postgres://user:password@localhost/plant out/main

It listens on 127.0.0.1:8080, unless HOST or PORT is set. To try it on a development database, run `kit/bin/with-database out/main` instead. Then, with the same ADMIN_TOKEN:

    api() { path=$1; shift; curl -s -H "Authorization: Bearer $ADMIN_TOKEN" "127.0.0.1:8080$path" "$@"; }
    api /units/F-201 -X PUT --json '{"capabilities": ["filtration"],
      "min_volume_ml": 0, "max_volume_ml": 500000, "connections": []}'
    api /units/R-101 -X PUT --json '{"capabilities": ["heating", "agitation"],
      "min_volume_ml": 50000, "max_volume_ml": 400000, "connections": ["F-201"]}'
    api /recipes/resin -X PUT --json '{"name": "Alkyd resin", "steps": [
      {"name": "Charge", "capabilities": ["agitation"], "volume_ml": 80000},
      {"name": "React", "capabilities": ["heating", "agitation"], "volume_ml": 100001},
      {"name": "Filter", "capabilities": ["filtration"], "volume_ml": 95000}]}'
    api '/recipes/resin/trains?scale=2.5'

The answer has each step's scaled volume. Each train has its vessels in order, and the one that each step runs in.

    {"recipe":"resin","scale":2.500000,
     "steps":[{"name":"Charge","volume_ml":200000},{"name":"React","volume_ml":250003},{"name":"Filter","volume_ml":237500}],
     "trains":[{"units":["R-101","F-201"],"step_units":["R-101","R-101","F-201"]}]}

If there are too many to list, ask for the shortlist. It has one train for each chain of vessels, with the fewest vessels first, and then the least capacity.

    api '/recipes/resin/shortlist?scale=2.5&pin=1:R-101&limit=5'

    {"recipe":"resin","scale":2.500000,
     "steps":[{"name":"Charge","volume_ml":200000,"candidates":["R-101"]},
       {"name":"React","volume_ml":250003,"candidates":["R-101"]},
       {"name":"Filter","volume_ml":237500,"candidates":["F-201"]}],
     "trains":[{"units":["R-101","F-201"],"step_units":["R-101","R-101","F-201"],"capacity_ml":900000}],
     "more":false}

A step's `candidates` are the units that could run it, whatever their pipes, so an empty shortlist shows any step that has none. `more` says whether there's a further chain. The shortlist is also empty if the recipe needs more separate vessels of one kind than are free, such as three filters when only two are in service.

A shortlist is the best there is, or it's refused with 422 `search_too_long`. No search can settle every plant. One of 100 units in five kinds, all piped to each other, is answered within a second at a `limit` of up to 10, even with a pin, a larger step, a unit of two capabilities or a few missing pipes. Harder questions may be refused, such as some recipes of 30 or more steps on an irregular plant, or a `limit` of 100 for a recipe of nearly 100 steps. Avoiding units, pinning steps or a lower `limit` may then get an answer.

When a unit is down for maintenance, give it an outage. From `from` up to, but not including, `until`, every answer is as if its caller had also avoided that unit. Pinning it gives no trains.

    api /units/R-101/outage -X PUT --json '{"from": "2027-03-01T06:00:00Z", "until": "2027-03-04T18:00:00Z"}'

A build from before outages would ignore them, so it refuses to start on any database that this build has opened, whether that was new or already in use. That doesn't stop a copy that's already running, so stop every such copy first.

## Routes
Each takes a bearer token. An engineer may do all that a scheduler may, and the admin may do everything.

| Route | Who | What it does |
|-|-|-|
| `GET /recipes/:tag/trains?scale=2.5` | scheduler | Lists every train |
| `GET /recipes/:tag/trains.csv?scale=2.5` | scheduler | The same, with a row for each train and a column for each step |
| `GET /recipes/:tag/shortlist?scale=2.5` | scheduler | Lists the best `limit` chains, from 1 to 100 (10) |
| `GET /recipes/:tag/shortlist.csv?scale=2.5` | scheduler | The same trains as a sheet, with each one's number of vessels and capacity |
| `GET /units`, `GET /recipes` | scheduler | Lists `items` by tag, up to `limit` (100) at a time. Pass a page's `next` as `after` |
| `GET /units/:tag`, `GET /recipes/:tag` | scheduler | Shows one. Here and in the list, a unit has its `outage`, if it has one |
| `PUT /units/:tag`, `PUT /recipes/:tag` | engineer | Adds one (201), or replaces it whole (204). A unit's `connections` replace all of its pipes |
| `DELETE /units/:tag`, `DELETE /recipes/:tag` | engineer | Deletes one, with its pipes and outage, or its steps |
| `PUT /units/:tag/outage` | engineer | Gives a unit its one outage, in place of any that it had (204). Both times are in UTC, in just the form above |
| `DELETE /units/:tag/outage` | engineer | Removes it (204), even if there was none |
| `POST /accounts` | admin | Takes a `name` and a `role` (`scheduler`, `engineer` or `admin`), and returns an `id` |
| `POST /accounts/:id/token` | admin | Returns a new `token`, which ends that account's last one. Account 1 is refused, since its token is ADMIN_TOKEN |

The first four also take these, and refuse any parameter that they don't know:
- `avoid=R-1,F-2` leaves out every train that uses one of these units.
- `pin=2:R-1,4:F-1` keeps only trains whose step 2, counted from 1, runs in R-1, and step 4 in F-1.

`GET /healthz` needs no token. A refusal is JSON with an `error`, and may have a `code` or a `field`. NOTES.md has the limits, and how SPEC.md was read.

## What's proved, and what's only tested
### Proved
These hold for any units, recipe, scale, `avoid` and `pin`. They're about working out an answer from those. Loading them, reading the request, keeping answers up to date and writing the sheets are only tested. A request can also still panic or run out of time or memory, and then it gets a 5xx and no list.

The full list:
- Each step is shown with its exact scaled volume, rounded up to a whole millilitre. Rounding never hides an overflow, or a shortfall of as much as a millilitre.
- In every train, each step's unit has all of its capabilities and holds its scaled volume. The batch only moves to one of its unit's connections, and never goes back to a unit that it has left.
- Every such train that uses no avoided unit and keeps every pin is listed, exactly once, in order of its steps' tags, and no other is.
- A train's `units` has each of its vessels once, in the order that the batch goes through them, and each is connected to the next.
- The search ends, with the whole list or one of two refusals. It gives `too_many_trains` only if the trains times the steps would be over 500,000, and no list is larger than that.
- It gives `search_too_long` only if a plain search would take over 100,000,000 tries. A plain search tries units one step at a time, and turns back once it has broken a rule or left the only unit that a later step may use.

The shortlist, for any `limit`. A chain is a train's `units`, in order.
- Each train is one that belongs in the full list, with the same `avoid` and `pin`, and is shown with its own chain and capacity. Of those that share its chain, it's the one whose transfers come latest.
- There are at most `limit` trains, ranked by fewest vessels, then least capacity, then tags. No chain is there twice.
- A chain is only left out if `limit` others rank above it, and `more` is true just when one was left out. So it's only empty if no train exists.
- Each step has its exact scaled volume. Its `candidates` are just the units that suit it, aren't avoided and fit its pin, in order of tag.
- The search ends, and never gets `too_many_trains`. If the full list is answered, so is the shortlist. If the full list is refused, even for too many trains, the shortlist may get `search_too_long`.

Outages:
- Each question avoids every unit that was found to be out of service. Finding them is only tested.
- No step of a listed or shortlisted train then runs in one, even if it's pinned there, and none is a candidate. Avoiding them changes no pin, and avoids no other unit.
- The routes that set and remove an outage are never given write access to units or pipes. What their SQL does is only tested.

Kept answers:
- A list, a shortlist and a kept answer each read back from their JSON unchanged.
- Questions have different keys in the cache if they differ in their scale, avoided units, pins, limit or any part of their recipe.
- Whatever gets write access to units or pipes also tells the cache to drop its answers. That no answer is ever out of date is only tested.

Roles:
- The check that guards units, outages and recipes only passes an account that was found to be an engineer's or the admin's. The one that guards accounts only passes an admin's. Finding a token's account is only tested, and only review stops src/access.stet from gaining a way around those checks.

### Only tested
- Saving and loading units, pipes, outages and recipes, that a pipe works both ways, that a route passes on the right recipe, scale, avoided units, pins, limit and answer, the JSON's field names, and the sheets. Replies are compared with a plain model over drawn edits, questions, restarts and passing days, on plants of up to five units.
- Reading `avoid`, `pin` and `limit`, and refusing bad or unknown parameters.
- Reading an outage's times, and showing them as they were sent. Which units are out of service, at the very instants that an outage begins and ends, and that no kept answer outlasts either. That an outage stays when its unit is replaced, and goes when it's deleted.
- That a build from before outages refuses to start. The tests run its list of migrations, and not its program.
- That answers are kept, and that none is out of date after a change. Deleting a unit, replacing one, adding a pipe, setting an outage and editing a recipe are each simulated during a search, with a sample of the possible crashes, lost replies and orders. So is replacing a unit during a narrowed shortlist's search. A script also checks it across two real copies of the server.
- That nobody sees half of an edit, with readers running while units and recipes are replaced and deleted.
- That the search skips dead ends that a plain one would walk, so that it answers more than is proved above. Also that it stops at its limit on tries, which is tested at the edge of a small limit.
- That the shortlist is answered where the full list is refused, and how quickly. On the plant of 100 units, tests draw one pin, larger step, unit of two capabilities or set of missing pipes, for recipes of 10 to 100 steps, and a script times some of each on the built program. Tests also draw plants that are short of filters. That an empty shortlist is right is proved, but that a shortage is noticed is only tested.
- The limits on units and pipes, the time that the largest answers take, and retries under an `idempotency-key`.
- Signing in, and who may call each route. That an account has one token, and that nothing is saved with it once it's replaced, with each write route raced against the replacement.
- Which tags a sheet marks with a ', and that it makes no difference which others are there, though no spreadsheet is run on it.

### Checked at run time
Inputs are tested against their limits as they're read. Each search checks that its units came sorted by tag, with no tag twice, which the proofs rely on. A caller's token is checked again inside each request's transaction. The database refuses a pipe to a missing unit, an outage of one, a backward working range or outage, and a stored token for account 1, and each save of a recipe checks that it has steps with no gaps.
