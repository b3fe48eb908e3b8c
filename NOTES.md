# Notes

## Open questions about the spec
- **Is a recipe private from the senior too?** Taken as yes. Until a round closes, the senior sees who has handed in, and not what.
- **What does a trainee pay for a round in which they have no recipe yet,** because they joined late or missed round 1? They're charged as much as the class's costliest batch of that round. Their first recipe has no swap limit, whichever round it comes in.
- **Should sitting out be able to pay?** It can today. It saves nothing in the round that's missed, but the free first recipe can save more later. In results.tests, a trainee who makes the cheapest move in rounds 1 and 2 ends at $54.30, and one who misses round 1 ends at $52.10. In a class of two, one who never hands in shares first place. The alternative is to give a trainee with no recipe the batch that they're charged for, and hold them to the allowance from there.
- **Should a removed trainee's batch still set what having no recipe costs?** It does today, in every later round too, so a prank recipe can't be undone. In results.tests, it adds $8.00 over two rounds. The alternative is to leave it out of the rounds that close after the removal.
- **What becomes of a trainee who is made an admin during a class?** Today they run it: they see the benchmark, set prices and close rounds. They can't hand in, but are ranked until they're removed. The alternative is that nobody runs a class that they're a trainee in.
- **Should a senior be able to keep someone out, and tell trainees apart?** A class's code never changes, so a removed trainee can join again under another address, with a free first recipe. Anyone can take a classmate's name, and the roster shows only names. The alternative is a code that can be replaced, and addresses on the roster.
- **What is a swapped kilogram?** One taken out and one put in. Replacing 5 kg of corn with 5 kg of barley swaps 5 kg, and not 10.
- **May ingredients or limits change between rounds?** Taken as no, since a kept recipe could then break a limit.

## Rules that must always hold
Someone who runs a class doesn't count as its trainee in these rules, even if they joined it first.

Who may see and do what:
- A visitor sees only the sign-in form. Anyone may create an account, and starts as a trainee.
- A trainee sees only the classes that they've joined, and joining takes the class's code.
- Only a senior starts a class. Only that senior, or an admin, sets its feed, opens and closes its rounds, and removes its trainees.
- Nobody hands in a recipe for someone else, or for a class that they aren't a trainee in.
- Nobody but its author can see a recipe, or learn anything of what's in it, until its round closes.
- The app tells a trainee nothing of a round's benchmark until that round closes.

Recipes:
- A recipe that keeps these rules is accepted.
- An accepted recipe totals exactly 100 kg, in whole kilograms.
- An accepted recipe meets every limit: protein, fiber, and the most of each ingredient.
- An accepted recipe swaps no more than the round's allowance. That's counted from the recipe that the trainee began the round with, so handing in twice gains nothing.
- A trainee who hands in nothing keeps their last recipe, at the new prices.
- No recipe is added or changed once its round has closed or its deadline has passed.
- A trainee with no recipe is never charged less for a round than a classmate who has one.

Rounds:
- Rounds come one at a time, and a closed round never changes or reopens.
- A round has one price for each ingredient, and its benchmark meets every limit.
- A deadline that has passed can't be moved.
- A finished class takes no new rounds or trainees until it's resumed.
- Ingredients and limits don't change once round 1 has opened.
- A round's prices and allowance don't change once a recipe has been handed in for it.

## Other rules that a user would notice
- A feed has 2 to 20 ingredients, with different names. Its limits are a least and a most for protein and for fiber, and a most for each ingredient. Both ends of a limit are allowed, and nothing is rounded before it's compared.
- Percentages have one decimal place. Prices are in dollars and cents per kilogram, from 0 to 1,000.
- Round 1 doesn't open unless the app finds a batch that meets the limits.
- The senior sets the allowance for each round. What isn't used doesn't carry over.
- A round closes when the senior closes it, or at its deadline if it has one. The deadline can be moved until it passes.
- A trainee can replace their recipe until the round closes. Their note on it is shown to the class with the recipe.
- Running cost is the cost of one batch in each closed round, added up. Trainees who tie share a rank.
- If nobody has a recipe in a round, everyone is charged the benchmark's cost.
- The benchmark ignores the swap allowance.
- A removed trainee loses access and leaves the standings, and can't rejoin by the code. Nobody else's costs change. Restoring them brings back their recipes.
- Whoever runs a class can't join it as a trainee.
- A class can be deleted until round 1 opens, and finished between rounds.
- Unsaved work on a recipe, a round or a feed stays on the device until it's saved or discarded, or its author signs out. If its form has gone, as when the round closes, it's listed at the foot of the screen.
