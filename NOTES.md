# Notes

## Rules that must always hold
1. Every step is given a unit that has all of its capabilities.
2. No vessel is overfilled or underfilled: a step's scaled volume, rounded up to a whole millilitre, is within its unit's working range.
3. A batch only moves between units that are connected, and a pipe works both ways. It may stay in a unit for consecutive steps, and never returns to one that it has left.
4. The full list has every train that uses no avoided unit and keeps every pin, each once, and no other. They're in order of the first step's unit, then the second's, and so on, comparing tags by their bytes.
5. Every shortlisted train is one of the full list's, no chain appears twice, and no chain that's left out ranks above one that's listed. So a shortlist is only empty if no train exists. Chains rank by fewest vessels, then least capacity, then their tags' bytes, first vessel first.
6. A search that can't be finished is refused with 422, and its answer is never cut short or guessed. The full list gets `too_many_trains` if its trains times the steps would be over 500,000, and `search_too_long` if it would consider a unit for a step over 100,000,000 times. The shortlist can only get `search_too_long`, and never where the full list is answered.
7. A unit is out of service from its outage's `from` up to, but not including, its `until`. Every list, shortlist and sheet is then as if the caller had also avoided it, except that pinning it is no error, and gives no trains. Setting or removing an outage changes no unit's capabilities, volumes or pipes.
8. Once a change to a unit, an outage or a recipe has committed, or an outage has begun or ended, no answer that it made out of date is returned. Nobody gets an answer that was kept for another question.
9. Nobody sees half of an edit: a recipe is saved with all of its steps, and a unit with all of its pipes.
10. Only engineers and the admin change units, outages and recipes, and strangers see nothing.
11. Once an account's token has been replaced, nothing more is saved with the old one, even by a request that had already begun.
12. A tag or a heading reads the same in a sheet whichever other tags are in it. Only CSV's own quotes around a cell may differ, which no reader shows.
13. Once this build has opened a database, a build from before outages refuses to start on it.

## Other rules
### What's stored
- There's one plant, and everyone who has an account sees all of it.
- A plant has up to 1,000 units and 50,000 pipes, and one more gets 409 `too_many_units` or `too_many_pipes`. A recipe has 1 to 100 steps, and a unit or a step up to 32 capabilities.
- A tag is 1 to 32 ASCII letters, digits, hyphens or underscores, and its case matters. A path with any other gets 404, even in a PUT. A tag can't be changed.
- A capability is 1 to 40 lower-case ASCII letters, digits, hyphens or underscores. A name is 1 to 100 characters.
- Volumes are whole millilitres, up to 1,000,000,000, and a step's is at least 1. A working range includes both of its ends.
- A unit's connections have to be other units that already exist.
- If two people replace the same unit or recipe, the later one wins, so it can remove a pipe that the other has just added from its far end.
- A unit's outage is shown as it was sent, even once it's over, and stays when the unit is replaced. A unit's own body can't have an `outage`.
- An outage's times may be in any year from 0000 to 9999. A fraction, an offset, a lower-case letter, 24:00:00 or a leap second gets 400 with that time as `field`, and so does an `until` that isn't after `from`. A bad body gets its 400 even if the unit doesn't exist.
- Asking for a token for account 1 gets 409 `token_is_a_setting`.
- A write that's sent again with the same `idempotency-key` header isn't done twice, apart from one that makes a token.

### Questions
- A scale has to be given. It's over 0 and at most 1,000,000, with up to six decimal places. One that would have to be rounded is refused.
- `avoid` may repeat a tag, and an empty `avoid` or `pin` narrows nothing. Other steps may run in a pinned unit too. Pinning a unit that doesn't suit its step gives no trains.
- A parameter gets 400, with its name as `field`, if it's malformed, given twice or not one that the route takes. So does an empty `limit`, an `avoid` or a `pin` that names a unit that doesn't exist, and a `pin` that names a step the recipe lacks, a step twice or an avoided unit.
- A request's URL and headers may have 64 KiB, which is room to avoid or pin every unit.
- Which units are out of service is judged by the database's clock, as the service begins to work on a request. An outage that begins during a search shows in the next answer.

### Answers
- A recipe that no train can run gets an empty list, or a sheet with only its headings.
- Of the trains that share a chain, the shortlist has the one whose first transfer comes latest, then its second, and so on.
- If a recipe needs more separate vessels of one kind than are free, as when three steps that are apart each need a filter and only two are left, its empty shortlist comes within a second, or just over that on the very largest plant and recipe.
- A refusal comes after a few seconds at most. The limits are on a search's work and not its time, so a question that's refused is refused again.
- An answer or a refusal is kept for up to an hour, for one exact content of a recipe, and one scale, `limit`, set of pins and set of units that are avoided or out of service. A change to any unit drops them all, while an outage or a change to a recipe only makes for another question. A change that's made straight in the database drops nothing, so save any unit through the service afterward.
- In a sheet, a tag that a spreadsheet would run as a formula or change, such as -A1, 007, 1E5, 3-4, true or SEP-1, has a ' before it. A plain whole number of up to 11 digits is written as it is. A tag counts as a date if it's an English month, or three or more letters of one, with a number.
- No heading, train number, vessel count or capacity has a ' before it. A step's name such as `Heat;=1+1` gets one before its `=`, since a spreadsheet that's set to another separator would run that part as a formula.
