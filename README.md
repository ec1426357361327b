# Recipe to equipment trains

Before a batch chemical plant schedules a recipe at some size, its engineers have to know which vessels can run it. This HTTP service stores the plant's units and master recipes in Postgres, and answers that question as JSON or CSV. Any number of copies can share one database.

A **unit**, or vessel, has capabilities such as heating, a working range of volumes, and pipes to other units. A **recipe** is a list of steps, each of which needs some capabilities and a volume. A question multiplies those volumes by a **scale**.

A **train** gives each step a unit that can run it. Between steps, the batch stays where it is or goes through one pipe, and it never goes back to a unit that it has left. A train's **chain** is its vessels in the order that the batch goes through them. For example, the trains T-1 T-1 R-1 and T-1 R-1 R-1 are two ways to run three steps, and both have the chain T-1 R-1.

The **full list** has every train. A large plant has far too many, so the **shortlist** has one train for each of the best few chains. Those have the fewest vessels, and then the least capacity, which is the sum of their largest volumes.

## From an empty database to a shortlist
Build the service, choose the admin's token, and start it on an empty development database. It makes its own tables, and listens on 127.0.0.1:8080 unless HOST or PORT is set.

    stet build
    export ADMIN_TOKEN=$(openssl rand -hex 16)
    kit/bin/with-database tmp/main &
    until curl -sf 127.0.0.1:8080/healthz > /dev/null; do sleep 1; done

In the same shell, store a filter, two reactors that are piped to it, and a recipe.

    api() { target=$1; shift; curl -s -H "Authorization: Bearer $ADMIN_TOKEN" "127.0.0.1:8080$target" "$@"; }
    api /units/F-201 -X PUT --json '{"capabilities": ["filtration"],
      "min_volume_ml": 0, "max_volume_ml": 500000, "connections": []}'
    api /units/R-101 -X PUT --json '{"capabilities": ["heating", "agitation"],
      "min_volume_ml": 50000, "max_volume_ml": 400000, "connections": ["F-201"]}'
    api /units/R-102 -X PUT --json '{"capabilities": ["heating", "agitation"],
      "min_volume_ml": 50000, "max_volume_ml": 300000, "connections": ["F-201"]}'
    api /recipes/resin -X PUT --json '{"name": "Alkyd resin", "steps": [
      {"name": "Charge", "capabilities": ["agitation"], "volume_ml": 80000},
      {"name": "React", "capabilities": ["heating", "agitation"], "volume_ml": 100001},
      {"name": "Filter", "capabilities": ["filtration"], "volume_ml": 95000}]}'

Then ask for the best chain for a batch of two and a half times the size.

    api '/recipes/resin/shortlist?scale=2.5&limit=1'

The answer is one line, which is wrapped here.

    {"recipe":"resin","scale":2.500000,
     "steps":[{"name":"Charge","volume_ml":200000,"candidates":["R-101","R-102"]},
       {"name":"React","volume_ml":250003,"candidates":["R-101","R-102"]},
       {"name":"Filter","volume_ml":237500,"candidates":["F-201"]}],
     "trains":[{"units":["R-102","F-201"],"step_units":["R-102","R-102","F-201"],"capacity_ml":800000}],
     "more":true}

A train's `units` are its chain, and its `step_units` say where each step runs. `more` says whether there's a further chain, as there is here through R-101. A step's `candidates` are the units that could run it, whatever their pipes, so an empty shortlist shows any step that has none. They're in order of tag, and leave out any unit that's avoided, out of service or not the step's pin. The full list, at `/recipes/resin/trains?scale=2.5`, has the same form without `candidates`, `capacity_ml` and `more`.

When a unit is down for maintenance, give it an outage, and no answer will use it during that time.

    api /units/R-102/outage -X PUT --json '{"from": "2027-03-01T06:00:00Z", "until": "2027-03-04T18:00:00Z"}'

For real use, build out/main with `stet release`, and run it with ADMIN_TOKEN and a DATABASE_URL such as `postgres://user:password@localhost/plant`. It needs Postgres 14 or later.

## Routes
Each takes a bearer token. An engineer may do all that a scheduler may, and the admin may do everything.

| Route | Who | What it does |
|-|-|-|
| `GET /recipes/:tag/trains?scale=2.5` | scheduler | Lists every train |
| `GET /recipes/:tag/trains.csv?scale=2.5` | scheduler | The same, with a row for each train and a column for each step |
| `GET /recipes/:tag/shortlist?scale=2.5` | scheduler | Lists the best `limit` chains, from 1 to 100 (10) |
| `GET /recipes/:tag/shortlist.csv?scale=2.5` | scheduler | The same trains as a sheet, with each one's number of vessels and capacity |
| `GET /units`, `GET /recipes` | scheduler | Lists `items` by tag, up to `limit` (100) at a time. Pass a page's `next` as `after` |
| `GET /units/:tag`, `GET /recipes/:tag` | scheduler | Shows one. Here and in the list, a unit has its `outage`, if it has one |
| `PUT /units/:tag`, `PUT /recipes/:tag` | engineer | Adds one (201), or replaces it whole (204). A unit's `connections` replace all of its pipes |
| `DELETE /units/:tag`, `DELETE /recipes/:tag` | engineer | Deletes one, with its pipes and outage, or its steps |
| `PUT /units/:tag/outage` | engineer | Gives a unit its one outage, in place of any that it had (204). Both times are in UTC, in just the form above |
| `DELETE /units/:tag/outage` | engineer | Removes it (204), even if there was none |
| `POST /accounts` | admin | Takes a `name` and a `role` (`scheduler`, `engineer` or `admin`), and returns an `id` |
| `POST /accounts/:id/token` | admin | Returns a new `token`, which ends that account's last one. Account 1's only token is ADMIN_TOKEN, so to replace that, change the setting and restart every copy |

The first four also take two parameters that narrow the answer, and refuse any that they don't know.
- `avoid=R-1,F-2` leaves out every train that uses one of these units.
- `pin=2:R-1,4:F-1` keeps only trains whose step 2, counted from 1, runs in R-1, and step 4 in F-1.

`GET /healthz` needs no token. A refusal is JSON with an `error`, and may have a `code` or a `field`. NOTES.md has the limits and the finer rules.

## Before you rely on it
**A shortlist can be refused.** It's the best there is, or it gets 422 `search_too_long`, since no search can settle every plant. An ordinary plant has 20 units of each of five kinds, all piped to each other, and recipes that need the kinds in turn. That's answered within a second at a `limit` of up to 10, even with one pin, one larger step, one unit of two capabilities or a few missing pipes. Harder questions may be refused, such as some recipes of 30 or more steps on an irregular plant, or a `limit` of 100 for a recipe of nearly 100 steps. Avoiding units, pinning steps or a lower `limit` may then get an answer.

**Entering a unit's next outage ends the one that it's in.** A unit has only one outage, so planning a later one puts a unit that's still down back in service at once.

**Accounts can't be listed or removed.** The only way to shut one out is to replace its token, so keep a record of their ids. An admin that was added outlasts a change of ADMIN_TOKEN, so changing a leaked token may not shut its thief out.

**`/healthz` can give 503 during a long search,** which may take a few seconds. Don't have a supervisor restart the service for one failed probe.

**Stop any build from before outages before you start this one.** Such a build would ignore outages, so it refuses to start on any database that this build has opened. That doesn't stop a copy that's already running.

## What's proved
The proofs are about working out an answer, from any units, recipe, scale, `avoid`, `pin` and `limit`. A request can still panic or run out of time or memory, and then it gets a 5xx and no list.

**Every train can be run.** Each step's unit has all of its capabilities and holds its scaled volume, which is worked out exactly and then rounded up to a whole millilitre. The batch only moves through pipes, and never goes back to a unit. No train uses an avoided unit or breaks a pin, and each is shown with its own chain.

**The full list is complete.** It has every such train once, in order of its steps' tags. Its search always ends. It's refused for too many trains just when the trains times the steps would be over 500,000, unless it has given up first. It only gives up where a plain search, which tries units one step at a time, would take over 100,000,000 tries.

**The shortlist is the best.** It has up to `limit` different chains in order of rank, and only leaves one out if `limit` others rank above it, so it's only empty if no train exists. Each chain comes with its capacity, and with the train whose transfers come latest. `more` and the `candidates` are as described above. Its search always ends, and is never refused where the full list is answered.

**A unit that was found to be out of service is never offered,** for a step or as a candidate, even if it's pinned. The routes for outages are never given write access to units or pipes.

**Questions that differ have different keys in the cache,** and an answer reads back from its JSON unchanged. Whatever gets write access to units or pipes also tells the cache to drop its answers.

**Roles are checked.** The check that guards changes only passes an account that was found to be an engineer's or an admin's, and the one that guards accounts only passes an admin's. Only review stops src/access.stet from gaining a way around those checks.

## What's only tested
Everything around those proofs is only tested. That includes reading requests, signing in, saving and loading, finding which units are out of service, passing the right question to the search, and writing the replies and sheets. The server's replies are compared with a plain model over drawn edits, restarts and passing days, on plants of up to five units.

That no answer is out of date, that nobody sees half of an edit and that a replaced token saves nothing are tested by racing requests against each other. The first is also tried with a sample of crashes and lost replies, and across two real copies of the server.

How quickly a search is answered is only tested, and so is that a shortlist is answered where the full list is refused, as on the ordinary plant or one that's short of a kind of unit. Scripts run the largest plant, recipes and answers through the built program. No spreadsheet is run on the sheets, and the tests of older builds run their lists of migrations and not their programs.

Some rules are also checked as the service runs. Inputs are checked against their limits, and each search checks that its units came sorted by tag, which the proofs rely on. The database refuses a pipe or an outage of a missing unit, a backward working range or outage, and a stored token for account 1.
