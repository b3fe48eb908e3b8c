# Notes

## Open questions about the spec
- Seniors withdraw trainees' invitations, and only an admin enables an account. Withdrawing an invitation that an admin has disabled would free its address to be invited again, so a senior is refused that one. Is that what's wanted?

## Rules that must always hold
Who may see and do what:
- A visitor sees only the sign-in form. Anyone may create an account, and starts as a trainee.
- Only an admin disables or enables an account.
- A trainee sees only the classes that they've joined, and joining takes the class's code.
- Only a senior starts a class. Only that senior, or an admin, sets its feed, opens and closes its rounds, removes its trainees and replaces its code.
- Nobody both runs a class and is its trainee. Whoever has joined a class never runs it, whatever role they're given later, and even if they're removed.
- A code that has been replaced is refused like any unknown one, and gives no clue to the new one.
- Nothing in a class shows trainees one another's email addresses.
- Nobody hands in a recipe for someone else, or for a class that they aren't a trainee in.
- Nobody but its author can see a recipe, or learn anything of what's in it, until its round closes. The senior sees who has handed in, and not what.
- The app tells a trainee nothing of a round's benchmark until that round closes.
- No trainee is told anything of a round's best moves until it closes, or is ever sent a forecast for their class.

Recipes:
- A recipe that keeps these rules is accepted.
- An accepted recipe totals exactly 100 kg, in whole kilograms.
- An accepted recipe meets every limit: protein, fiber, and the most of each ingredient.
- An accepted recipe swaps no more than the round's allowance. That's counted from the recipe that the trainee began the round with, so handing in twice gains nothing. One kilogram out and one in is one swapped.
- A trainee who hands in nothing keeps their last recipe, at the new prices.
- No recipe is added or changed once its round has closed or its deadline has passed.
- Once a class has a starting recipe, every trainee has a recipe, and in each later round nobody's batch moves by more than the allowance.
- A trainee's batch and cost in a closed round never change, whoever joins, is removed or is restored.

Best moves:
- A best move would have been accepted from that trainee in that round, and never costs more than they paid.
- A best move that has been shown never changes, whoever joins, is removed or is restored, and after any restart.

The download:
- Every figure in a class's file agrees with the class's screens.
- Nothing that anyone typed runs as a formula when the file is opened.

Rounds:
- Rounds come one at a time, and a closed round never changes or reopens.
- A round has one price for each ingredient, and its benchmark meets every limit.
- A deadline that has passed can't be moved.
- A finished class takes no new rounds or trainees until it's resumed.
- Ingredients and limits don't change once round 1 has opened.
- A round's allowance doesn't change once a recipe has been handed in for it.
- A correction never changes or drops a recipe, shows one early, or touches a closed round.

## Other rules that a user would notice
- A feed has 2 to 20 ingredients, with different names. Its limits are a least and a most for protein and for fiber, and a most for each ingredient. Both ends of a limit are allowed, and nothing is rounded before it's compared.
- Percentages have one decimal place. Prices are in dollars and cents per kilogram, from 0 to 1,000.
- Round 1 doesn't open unless the app finds a batch that meets the limits.
- Round 1 doesn't open from a browser that holds unsaved changes to that class's feed, in any tab. The page says so, and links to the feed, where they can be saved or discarded. If it holds an unsaved correction of a round, the question before closing that round warns of it.
- The senior sets the allowance for each round. What isn't used doesn't carry over.
- A round closes when the senior closes it, or at its deadline if it has one. The deadline can be moved until it passes.
- Whoever runs a class can correct a round's prices and news until it closes or its deadline passes. Recipes that are in stay in, and every figure for the round goes by the corrected prices. A correction that also changes a fixed allowance is refused whole. A removed trainee's recipe fixes the allowance too.
- After any change to an open round's prices, even one that's undone, every trainee's bench says that they were corrected, until the round closes. A change to the news, the allowance or the deadline doesn't count, and nor does a correction that an earlier release saved.
- A recipe is refused if it's sent from a screen that shows the old prices, allowance or news. It can be sent again once the screen has the new ones.
- A trainee can replace their recipe until the round closes. Their note on it is shown to the class with the recipe.
- Running cost is the cost of one batch in each closed round, added up. Trainees who tie share a rank.
- The first time a round closes in which a current trainee has a recipe, the costliest such recipe, at that round's prices, becomes the class's starting recipe. Of several that cost the same, it's the one with most of the first ingredient, then of the second, and so on. A recipe that was kept from an earlier round counts.
- Trainees who stand removed when that round closes don't count toward the choice, and removing or restoring anyone afterwards doesn't change it. For a round that reaches its deadline, that moment is the deadline.
- Everyone with no recipe of their own is treated as having handed in the starting recipe in that round, without its note. That includes whoever joins or is restored later. That past round shows their batch as given.
- Until a class has a starting recipe, a trainee with no recipe pays the benchmark's cost, and their first recipe has no swap limit.
- While a trainee has no recipe, their bench warns them what handing in nothing leads to. Once they've been given one, it says so until they hand in their own.
- A class that was saved before there were starting recipes has one by the same rule. Its closed rounds didn't record who stood removed, so everyone counts in those. A recipe that was accepted then stands, even if it's further than the allowance from the starting recipe.
- The benchmark ignores the swap allowance.
- A trainee's best move in a closed round is the cheapest batch, at its prices, that would have been accepted from them, starting from the recipe that they began it with, their own or given. For anyone who began with none, it's the benchmark. If their own batch costs no more, that's their best move. Absentees, latecomers and restored trainees have one too.
- "Missed" is a trainee's cost less their best move's, and "out of reach" is their best move's cost less the benchmark's. That's below zero if the best move beats a benchmark whose own search didn't finish.
- If the search for a best move can't finish, the cheapest that it found is shown, and is marked as such, as is any total or forecast that rests on it. It's never dearer than keeping the recipe. The mark shows however much a chart shortens a name. A benchmark that stands as a best move is marked unless it's shown to be the cheapest.
- A past round shows the class each trainee's move, their best move, its cost and both figures. A trainee's first screen has their own for the last closed round, which moves below the bench while the next is open. The standings have the totals, and the chart the running total missed. Ranks go by running cost.
- A round that closed before there were best moves has none, and the totals say that they leave it out.
- While planning or correcting a round, whoever runs the class can ask for a forecast at the prices and allowance that they've typed. Of the current trainees who begin that round with a recipe, it gives how many could reach the benchmark's cost, and the least and most that a best move would save over keeping that recipe. Nothing that's handed in for an open round affects it. It's hidden when the prices or the allowance are changed, until it's asked for again.
- Anyone who can see a class can download its record from the standings, at any time, as a CSV file. It has a header, and a row for each current trainee in each round that has opened, by round and then by name. Names are ordered without regard to capitals or accents, with "Jo 2" before "Jo 10".
- The file's columns are Round, Trainee, Email, Handed in, each ingredient's kilograms, Cost, Running cost, Rank, Missed, Search finished and Note. Money has two decimal places and no other marks. Text may gain an apostrophe, so that a spreadsheet doesn't read it as a formula or a number.
- In the file, a kept or given batch is written out with no note, and "Handed in" is no. A trainee with no recipe has a cost and no kilograms. "Missed" is for that round alone, and "Search finished" is no where the best move is marked. Both are empty for a round that closed before there were best moves.
- An open round's rows say who has handed in. A trainee who has done so also gets their own kilograms, cost and note, and every other figure is empty until the round closes. Whoever runs the class gets every address, and a trainee only their own.
- A removed trainee loses access and leaves the standings, and can't rejoin by the code. Nobody else's costs change. Restoring them brings back their recipes.
- The roster shows each trainee's email address beside their name, and so does the question that's asked before one is removed.
- Whoever runs a class can replace its code at any time, after confirming. Those who have joined stay, and those who were removed stay out. A finished class shows its roster too.
- Whoever runs a class can't join it as a trainee. A trainee who is given a role has it as usual outside the classes that they've joined.
- A class can be deleted until round 1 opens, and finished between rounds.
- Seniors see the list of people, with who is disabled, and invite trainees and withdraw those invitations. Only an admin withdraws one that has been disabled, since that frees its address. An account that a senior disabled under an earlier release stays so until an admin enables it.
- Ingredients' names wrap, so that each whole name, each amount with its buttons and each price field shows without scrolling sideways. Only the feed's table of past prices scrolls, under its names. Where the bench is narrow, an ingredient's protein, fiber and most go under its name.
- Unsaved work on a recipe, a round or a feed stays on the device until it's saved or discarded, or its author signs out. Since trainees share computers, it may also be erased when its author's session ends. If its form has gone, as when the round closes, it's listed at the foot of the screen.
