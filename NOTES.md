# Notes

## Open questions
- **May one unit run several steps in a row?** SPEC.md says that no unit appears twice in a train, and also speaks of "consecutive steps on different units". We take a train to be a chain of vessels: a batch may stay in a unit for consecutive steps, but never comes back to one that it has left. Two ways to share the steps among the same vessels are two trains.
- **Do pipes have a direction?** SPEC.md only says "connected", so a pipe works both ways, and shows on both of its units. If the plant has one-way lines, trains that run against them are listed too.
- **What if there are too many trains to list?** Their number can grow exponentially with the steps. Such a question is refused, and never answered with part of the list.

## Rules that must always hold
1. Every step is given a unit that has all of its capabilities.
2. No vessel is overfilled or underfilled: a step's scaled volume, rounded up to a whole millilitre, is within its unit's working range.
3. A batch only moves between units that are connected, and no unit appears twice in a train.
4. An answer has every train that can run the recipe, each once.
5. Once a change to a unit or a recipe has committed, no answer from before it is returned.
6. Nobody sees half of an edit: a recipe is saved with all of its steps, and a unit with all of its pipes.
7. Only engineers and the admin change units and recipes, and strangers see nothing.
