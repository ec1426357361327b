# Recipe to equipment trains

An HTTP service on Postgres that stores a batch plant's units and master recipes, and lists every train of units that can run a recipe at a given scale, as JSON or CSV. Answers are kept until a unit or their recipe changes. Any number of copies can share one database.

## Running it
`stet release` builds it into out/. It needs Postgres 14 or later, and makes its own tables.

    export ADMIN_TOKEN=$(openssl rand -hex 16)
    DATABASE_URL=postgres://user:password@localhost/plant out/main

It listens on 127.0.0.1:8080, unless HOST or PORT is set. To try it on a development database, run `kit/bin/with-database out/main` instead. Then, with the same ADMIN_TOKEN:

    api() { path=$1; shift; curl -s -H "Authorization: Bearer $ADMIN_TOKEN" "127.0.0.1:8080$path" "$@"; }
    api /units/F-201 -X PUT --json '{"capabilities": ["filtration"],
      "min_volume_ml": 0, "max_volume_ml": 500000, "connections": []}'
    api /units/R-101 -X PUT --json '{"capabilities": ["heating", "agitation"],
      "min_volume_ml": 50000, "max_volume_ml": 400000, "connections": ["F-201"]}'
    api /recipes/resin -X PUT --json '{"name": "Alkyd resin", "steps": [
      {"name": "Charge", "capabilities": ["agitation"], "volume_ml": 80000},
      {"name": "React", "capabilities": ["heating", "agitation"], "volume_ml": 100001},
      {"name": "Filter", "capabilities": ["filtration"], "volume_ml": 95000}]}'
    api '/recipes/resin/trains?scale=2.5'

The answer has each step's scaled volume. Each train has its vessels in order, and the one that each step runs in.

    {"recipe":"resin","scale":2.500000,
     "steps":[{"name":"Charge","volume_ml":200000},{"name":"React","volume_ml":250003},{"name":"Filter","volume_ml":237500}],
     "trains":[{"units":["R-101","F-201"],"step_units":["R-101","R-101","F-201"]}]}

## Routes
Each takes a bearer token. An engineer may do all that a scheduler may, and the admin may do everything.

| Route | Who | What it does |
|-|-|-|
| `GET /recipes/:tag/trains?scale=2.5` | scheduler | Lists every train |
| `GET /recipes/:tag/trains.csv?scale=2.5` | scheduler | The same, with a row for each train and a column for each step |
| `GET /units`, `GET /recipes` | scheduler | Lists `items` by tag, up to `limit` (100) at a time. Pass a page's `next` as `after` |
| `GET /units/:tag`, `GET /recipes/:tag` | scheduler | Shows one |
| `PUT /units/:tag`, `PUT /recipes/:tag` | engineer | Adds one (201), or replaces it whole (204). A unit's `connections` replace all of its pipes |
| `DELETE /units/:tag`, `DELETE /recipes/:tag` | engineer | Deletes one, with its pipes or its steps |
| `POST /accounts` | admin | Takes a `name` and a `role` (`scheduler`, `engineer` or `admin`), and returns an `id` |
| `POST /accounts/:id/token` | admin | Returns a new `token`, which ends that account's last one |

`GET /healthz` needs no token. A refusal is JSON with an `error`, and may have a `code` or a `field`. NOTES.md has the limits, and how SPEC.md was read.

## What's proved, and what's only tested
Proved, for whatever units, steps and scale the search is given:
- A step's scaled volume is its exact volume rounded up to a whole millilitre. Rounding never hides an overflow, or a shortfall of as much as a millilitre.
- In every train that the search finds, each step's unit has all of its capabilities and holds its scaled volume, the batch only moves to a unit that's among its unit's connections, and it never goes back to a unit that it has left. The train's list of vessels has each of its units once.
- The search ends. Unless it refuses the question as too large, it finds every such train, each exactly once.

Only tested:
- That the search doesn't refuse a question that's within the limits, and the order of the trains and of their vessels. The search is also compared with trying every assignment, on generated plants.
- Saving and loading units, pipes and recipes, and turning trains into JSON and CSV.
- That answers are kept, and that none is out of date after a change: with requests at the same time, simulated crashes and lost replies, and across two real copies of the server.
- Who may call each route.

Checked at run time: inputs are tested against their limits as they're read. The database refuses a pipe to a missing unit and a backward working range, and each save of a recipe checks that it has steps with no gaps.
