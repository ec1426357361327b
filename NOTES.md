# Notes

## Open questions
- Should "headings get no '" also cover the inside of a step's name? It's taken to mean the ' before a heading. A name such as `Heat;=1+1` still gets one before its `=`, since a spreadsheet that's set to another separator would run that part as a formula.

## Rules that must always hold
1. Every step is given a unit that has all of its capabilities.
2. No vessel is overfilled or underfilled: a step's scaled volume, rounded up to a whole millilitre, is within its unit's working range.
3. A batch only moves between units that are connected, and a pipe works both ways. It may stay in a unit for consecutive steps, and never returns to one that it has left.
4. The full list has every train of units in service that can run the recipe, each once. It's refused and never cut short, whether it has too many trains or its search is too long.
5. Once a change to a unit, an outage or a recipe has committed, or an outage has begun or ended, no answer that it made out of date is returned. Nobody gets an answer that was kept for another narrowing or limit.
6. Nobody sees half of an edit: a recipe is saved with all of its steps, and a unit with all of its pipes.
7. Only engineers and the admin change units, outages and recipes, and strangers see nothing.
8. Once an account's token has been replaced, nothing more is saved with the old one, even by a request that had already begun.
9. A narrowed list has exactly those trains of the full list that use no avoided unit and keep every pin, in the same order.
10. Every shortlisted train is in the narrowed list, no chain appears twice, and no chain that's left out ranks above one that's listed. So a shortlist is only empty if no train exists. A chain is a train's `units`, in order.
11. The shortlist never gets `too_many_trains`. It may get `search_too_long` in place of a list that might not be the best, but never where the full list, narrowed alike, is answered.
12. No train uses a unit that's out of service, which it is from its outage's `from` up to, but not including, its `until`. Every list, shortlist and sheet is as if the caller had also avoided that unit, except that pinning it is no error, and gives no trains.
13. Setting or removing an outage changes no unit's capabilities, volumes or pipes.
14. A tag or a heading reads the same in a sheet whichever other tags are in it. Only CSV's own quotes around a cell may differ, which no reader shows.
15. Once this build has opened a database, a build from before outages refuses to start on it.

## Other rules
- There's one plant, and everyone who has an account sees all of it.
- A plant has up to 1,000 units and 50,000 pipes, and one more gets 409 `too_many_units` or `too_many_pipes`. A recipe has 1 to 100 steps, and a unit or a step up to 32 capabilities.
- A tag is 1 to 32 ASCII letters, digits, hyphens or underscores, and its case matters. A path with any other gets 404, even in a PUT. A tag can't be changed.
- A capability is 1 to 40 lower-case ASCII letters, digits, hyphens or underscores. A name is 1 to 100 characters.
- Volumes are whole millilitres, up to 1,000,000,000, and a step's is at least 1. A working range includes both of its ends.
- A scale has to be given. It's over 0 and at most 1,000,000, with up to six decimal places. One that would have to be rounded is refused.
- A unit's connections have to be other units that already exist.
- If two people replace the same unit or recipe, the later one wins. Replacing a unit removes each of its pipes that the request doesn't list, even one that was added from the other end.
- A unit has at most one outage, which is shown as it was sent, even once it's over. Replacing the unit keeps it, and deleting the unit deletes it. A unit's own body can't have an `outage`.
- An outage's times are written just as 2027-03-01T06:00:00Z is, in any year from 0000 to 9999. A fraction, an offset, a lower-case letter, 24:00:00 or a leap second gets 400 with that time as `field`, and so does an `until` that isn't after `from`. A bad body gets its 400 even if the unit doesn't exist.
- Which units are out of service is judged by the database's clock, as the service begins to work on a request. An outage that begins during a search shows in the next answer, and one that's still to come changes no answer.
- Account 1's only token is ADMIN_TOKEN. Asking for another gets 409 `token_is_a_setting`. To replace it, change the setting and restart every copy.
- A write that's sent again with the same `idempotency-key` header isn't done twice, apart from one that makes a token.
- A recipe that no train can run gets an empty list, or a sheet with only its headings.
- Two ways to share the steps among the same vessels are two trains. The full list is in order of the first step's unit, then the second's, and so on, comparing tags by their bytes.
- The full list gets 422 `too_many_trains` if the trains that remain after narrowing, times the steps, would be over 500,000. It gets 422 `search_too_long` if the search would consider a unit for a step over 100,000,000 times.
- `avoid` may repeat a tag, and an empty `avoid` or `pin` narrows nothing. Other steps may run in a pinned unit too. Pinning a unit that doesn't suit its step gives no trains.
- A malformed `avoid` or `pin`, or one that names a unit that doesn't exist, gets 400 with that parameter as `field`. So does a `pin` that names a step the recipe lacks, a step twice or an avoided unit, and any parameter that a list or a shortlist doesn't take.
- The shortlist ranks chains by fewest vessels, then least capacity (the sum of their `max_volume_ml`), then their tags' bytes, first vessel first. Its `limit` is 1 to 100, and 10 by default, and `more` is true just when a further chain exists.
- Of the narrowed trains that share a chain, the shortlist has the one whose first transfer comes latest, then its second, and so on.
- A step's `candidates` are the units that have its capabilities, hold its scaled volume, aren't avoided or out of service, and fit its own pin, whatever their pipes, in order of tag.
- The ordinary plant has 20 units of each of five kinds, all piped to each other, and its recipes need the kinds in turn. With a `limit` of up to 10, it gets its shortlist within a second, even with one pin, one larger step, one unit that has two capabilities or a few missing pipes.
- No search can settle every plant, so a harder question may get `search_too_long`, after a few seconds at most. The limit is on the search's work and not its time, so a question that's refused is refused again.
- If a recipe needs more separate vessels of one kind than are free, as when three steps that are apart each need a filter and only two are left, its shortlist is empty, and comes within a second, or just over that on the very largest plant and recipe. The full list may still be refused.
- A parameter that's given twice gets 400, and so does an empty `limit`. A request's URL and headers may have 64 KiB, which is room to avoid or pin every unit.
- An answer or a refusal is kept for up to an hour, for one scale, narrowing and limit, and one exact content of a recipe. A change to any unit drops them all. A change to a recipe leaves other recipes' answers alone.
- An outage drops no kept answer. The units that are out of service count as part of the narrowing that an answer is kept for, so a question is only searched again when they differ.
- A change to units or pipes that's made straight in the database drops nothing. Save any unit through the service afterward.
- In a sheet, a tag that a spreadsheet would run as a formula or change, such as -A1, 007, 1E5, 3-4, true or SEP-1, has a ' before it. A plain whole number of up to 11 digits is written as it is. A tag counts as a date if it's an English month, or three or more letters of one, with a number. No heading, train number, vessel count or capacity has a ' before it.
