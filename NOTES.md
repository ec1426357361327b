# Notes

## Open questions
- **May one unit run several steps in a row?** SPEC.md says that no unit appears twice in a train, and also speaks of "consecutive steps on different units". We take a train to be a chain of vessels: a batch may stay in a unit for consecutive steps, but never comes back to one that it has left. Two ways to share the steps among the same vessels are two trains.
- **Do pipes have a direction?** SPEC.md only says "connected", so a pipe works both ways, and shows on both of its units. If the plant has one-way lines, trains that run against them are listed too.
- **What if there are too many trains to list?** Their number can grow exponentially with the steps. Such a question is refused, and never answered with part of the list. It needn't take a large plant: a dozen steps that most units can run, on 20 units with eight pipes each, is usually too many. If that's your plant, the list would need pages, or a rule for which trains are worth listing.
- **Is it acceptable that a hard search is refused, even if it has few trains or none?** No method is quick for every plant, so there's a limit on tries. A long recipe can reach it on 20 well-connected units, as when three steps that are apart each need a filter and there are only two. It gets `search_too_long`, and never an empty list.

## Rules that must always hold
1. Every step is given a unit that has all of its capabilities.
2. No vessel is overfilled or underfilled: a step's scaled volume, rounded up to a whole millilitre, is within its unit's working range.
3. A batch only moves between units that are connected, and no unit appears twice in a train.
4. An answer has every train that can run the recipe, each once.
5. Once a change to a unit or a recipe has committed, no answer that it made out of date is returned.
6. Nobody sees half of an edit: a recipe is saved with all of its steps, and a unit with all of its pipes.
7. Only engineers and the admin change units and recipes, and strangers see nothing.
8. Once an account's token has been replaced, nothing more is saved with the old one, even by a request that had already begun.

## Other rules
- There's one plant, and everyone who has an account sees all of it.
- A plant has up to 1,000 units and 50,000 pipes, and one more gets 409 `too_many_units` or `too_many_pipes`. A recipe has 1 to 100 steps, and a unit or a step up to 32 capabilities.
- A tag is 1 to 32 ASCII letters, digits, hyphens or underscores, and its case matters. A path with any other gets 404, even in a PUT. A tag can't be changed.
- A capability is 1 to 40 lower-case ASCII letters, digits, hyphens or underscores. A name is 1 to 100 characters.
- Volumes are whole millilitres, up to 1,000,000,000, and a step's is at least 1. A working range includes both of its ends.
- A scale has to be given. It's over 0 and at most 1,000,000, with up to six decimal places. One that would have to be rounded is refused.
- A unit's connections have to be other units that already exist.
- If two people replace the same unit or recipe, the later one wins. Replacing a unit removes each of its pipes that the request doesn't list, even one that was added from the other end.
- Account 1's only token is ADMIN_TOKEN. Asking for another gets 409 `token_is_a_setting`. To replace it, change the setting and restart every copy.
- A write that's sent again with the same `idempotency-key` header isn't done twice, apart from one that makes a token.
- A recipe that no train can run gets an empty list, or a sheet with only its headings.
- Trains are in order of their first step's unit, then their second's, and so on, comparing tags by their bytes.
- A question gets 422 `too_many_trains` if its trains times its steps would be over 500,000, and 422 `search_too_long` if the search would consider a unit for a step over 100,000,000 times.
- An answer or a refusal is kept for up to an hour, for one scale and one exact content of a recipe. A change to any unit drops them all. A change to a recipe leaves other recipes' answers alone.
- A change to units or pipes that's made straight in the database drops nothing. Save any unit through the service afterward.
- In a sheet, a tag that a spreadsheet would run as a formula or change, such as -A1, 007, 1E5, 3-4, true or SEP-1, has a ' before it. A plain whole number of up to 11 digits is written as it is. If a sheet lists a tag that has an English month and a number, such as SEP-1, its steps' headings and its other tags that have a digit get a ' too.
