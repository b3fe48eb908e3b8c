# Rework the Ration

A web app in which trainee feed nutritionists keep one recipe going through rounds of price changes.

A senior starts a class, lists its ingredients and limits, and gives out its code. Each trainee composes a 100 kg batch, with gauges that follow every kilogram. In each new round the senior changes the prices, and trainees may swap only a set amount. Anyone with no recipe is given the costliest of the class's first ones, and swaps from that. When a round closes, the class sees everyone's recipe and reasoning, and a chart of their running costs against a benchmark: the cheapest batch that the app could find. Each trainee is also shown the best move that they had within the allowance, and a senior can ask for a forecast of those while planning a round. Anyone in a class can download its record from the standings, as a CSV file. NOTES.md has the rules.

## Starting it
    ADMIN_EMAIL=you@example.com ADMIN_PASSWORD=… stet run    # then open http://127.0.0.1:8080
    stet prove                                               # proves the claims
    stet test                                                # runs the tests, with Node 22.15 or later

Sign in as that admin, and either press New class or make someone a senior under People. The server also starts with no settings, but then nobody can start a class. Trainees create their own accounts, with a code that's mailed to them, and `stet run` prints that mail. Seniors can invite trainees. Admins give roles, disable and enable accounts, run every class that they haven't joined, and can demote or disable each other.

## Mending a slip
Edit round corrects an open round's prices and news, even after recipes are in, and the trainees' benches say when the prices were corrected. The allowance is fixed by the first recipe. **A slip can't be corrected once the round has closed** or its deadline has passed, so check the prices before then.

Opening round 1 fixes the feed, so it won't open while that browser holds your unsaved changes to the feed. **Changes that are unsaved on another device can't be known,** nor those in another browser, so save them there first.

## The limit on the search for best moves
A round's searches get 2,000,000 steps of the simplex method between them, which takes under a second with 20 ingredients, however large the class is. There's one search for each different recipe that the round began with. They share 400,000 steps equally, and those that don't finish then share the rest. So each of 100 gets about 16,000, or far more if the others finish. A forecast has the same limit, after finding the benchmark.

With limits that are a percent or two wide, a search takes a small part of its share. With exact targets for both nutrients and 20 ingredients, most don't finish, and in a large class many find nothing better than keeping the recipe. The cheapest found is then shown, and marked as such. What's found is saved as the round closes, and is never searched for again.

## What's proved
The proofs are about what the server saves and sends. What the page does with that is only tested. They trust Stet's store and sign-in, and the ranks in src/roles.stet. Only "A good recipe is saved" and "A correction is saved" promise an answer. The rest say what's true of an answer or a change, if there is one.

Recipes (`State.rules`, src/acceptance.stet and fairness.stet):
- A saved recipe totals 100 kg and meets every limit. It's within the round's allowance of the batch that the trainee began the round with, whether that was their own or the starting recipe.
- Only a trainee of the class saves a recipe, only in their own name, and only while the round is open and before its deadline. No recipe is ever removed.
- A good recipe is saved. If a trainee hands in one that keeps those rules, and neither the round nor their recipe has changed since they opened their bench, it's saved and no other recipe changes. Keeping the last recipe is always allowed. For a round that an older release left open, this is only tested.
- Once a class has a starting recipe, every trainee has a batch. It stays as it is unless they hand in, and then it moves by no more than the allowance. That leaves out recipes that were saved before there were starting recipes.

Classes and rounds (`State.rules`, `State.invariants` and src/acceptance.stet):
- Only a class's senior or an admin changes the class or its rounds, except that a round may close at its deadline.
- Joining takes the class's code. People only enroll themselves, and never in a class that they run. Replacing the code changes nobody's place in the class. That it makes a new code, and which mistypings of a code are forgiven, are only tested.
- Whoever has joined a class stays on its roster. Whatever their role, they can't change the class, its rounds or who is removed. One who is an admin can still disable a classmate's account.
- A finished class takes no new rounds or trainees.
- Rounds are numbered from 1 with no gaps, and each opens only after the one before has closed. Once its deadline has passed, a round can only close.
- A closed round never changes. It records who stood removed when it closed, or when its deadline passed.
- The feed doesn't change once round 1 has opened, nor a round's allowance once a recipe is in. The starting recipe never changes.
- A correction is saved. If whoever runs a class sends new prices and news for its open round, before the deadline and from a form that's up to date, they're saved whatever has been handed in, and no recipe or other round changes. That the benchmark is then found again at the new prices is only tested.
- A round is marked as corrected just if its prices have changed since it opened. That leaves out corrections that an earlier release saved. Showing the mark on each bench is only tested.
- Each round has one price for each ingredient, and a benchmark that weighs 100 kg and meets every limit. That holds because the search's answer is checked on every call. That it's the cheapest is only tested.

A new release won't start if it finds a gap in a class's rounds, or prices, a benchmark or a recipe that don't fit their feed.

Accounts (src/main.stet and people.stet):
- Only an admin disables or enables an account. That an admin's request works, and that a senior can't get round it by withdrawing a disabled invitation, are only tested.

Costs and best moves (defined in src/on_record.stet):
- The standings list each current trainee once, best first, with the right cost, running cost and rank for each closed round. That each row has the right name is only tested.
- A trainee who hands in nothing keeps their last recipe, at the new prices. One with none of their own has the starting recipe, or pays the benchmark's cost until there is one.
- The starting recipe comes from the first round to close in which a current trainee had a recipe. It's the costliest of those, and a tie goes by the ingredients in order.
- A trainee's batch, cost and best move in a closed round never change, whoever joins, is removed or is restored. Their rank can.
- Best moves are saved only as their round closes, for everyone who has joined and for anyone who joins later.
- A best move is the recipe that was accepted from the trainee in that round, or one that would have been. It never costs more than they paid, or than keeping their recipe. That holds because the search's answer is checked on every call. That it's the cheapest, unless it's marked, is only tested.
- Each best move that's sent has the right batch, cost, "missed" and "out of reach", and is marked if its search was. That a past round lists every trainee once, with the right recipe, note and cost, is only tested.

The download (src/class_record.stet):
- For each closed round, it's made from each current trainee's name, batch, note, cost, running cost, rank and amount missed, by the same definitions as the standings, and from whether they handed in and the search finished. For an open round, it's made from who has handed in, and from the reader's own recipe and its cost. Writing those out in the right rows and columns is only tested.
- No cell starts with =, @, + or -, unless it's only a number or a phone number. That holds whether a spreadsheet splits at commas, semicolons or tabs. Marking a cell that has blanks or control characters before its formula is only tested.

Secrets (src/privacy.stet and privacy_of_changes.stet):
- While a round is open, nothing that anyone is sent about a class depends on what's in someone else's recipe, even if it's a refusal. The same goes for the benchmark, except for whoever runs the class. Nor can a request copy either secret to where its sender could read it.
- Nobody who has joined a class is sent its forecast or its roster, and their download has no address but their own.
- Those cover the 23 queries and mutations about classes, and a test fails if another is added. They leave out the ones about accounts, so a senior or an admin still sees every address under People, even a classmate's. They also leave out how long a reply takes, and panics. They don't hide who has handed in, or stop anyone from working out the cheapest batch from the prices.

## What's only tested
- Everything that the page shows. Tests read back the gauges, tables and chart, and compare them with sums done by hand. Others leave each long form with unsaved work in it, and read the tooltips' figures without a mouse.
- A past round's list of batches, the benchmark's running cost, and that the standings are sent at all. These are compared with a plain model on drawn classes, with joins, removals, corrections, skipped rounds and restarts (src/drawn_classes.tests).
- That a best move is the cheapest, unless it's marked. src/within_reach.tests compares the search with trying every move, on feeds of up to 20 ingredients, and src/exact_targets.tests follows one that doesn't finish onto each screen. The plain model also checks each trainee's best move and figures, and that they stay as they were first shown, through restarts too. The standings' totals are added up in the page, and read back in src/standings.tests.
- The download's rows, columns and order, who gets which address, and that typed text reads back whole (src/class_record.tests). The plain model checks each reader's file, during and after each round, and test/large_class.py reads the largest with Python's own reader and compares it with what the screens are sent. No test opens it in a real spreadsheet.
- That a phone of 390 by 800 shows the open round and its first ingredient without scrolling, in Chromium (src/best_move.tests). Long news can still push that down.
- That the longest names don't push an amount, a price field or a mark out of sight, in Chromium, at widths from 390 to 1,280 pixels (src/long_names.tests and exact_targets.tests). The feed's editor has each name in a one-line field, which may show only part of it.
- That round 1 waits for unsaved changes to the feed (src/unsaved_feed.tests). The page does that, and the server knows nothing of them.
- That a recipe which is sent at the old prices is refused (src/corrections.tests).
- A forecast's figures, and that it doesn't depend on who has handed in (src/forecast.tests and the plain model).
- What the proof about saving a good recipe can't reach. A round that an earlier release left open gets its starting recipe at the next start, and src/upgrade.tests hands in for one, on data that the last release saved (test/older_data). The store and its rules run around the export, and "no request breaks a rule, panics or gets a 500" in src/access.tests goes through those. That search can't follow a link in a mail, so its set-up leaves one that works, for resetting a password.
- What the proofs about the roster and the download can't reach, which is the route and the store around each export. The tests in src/access.tests that compare bytes call both, as do the refusals in src/roster.tests and class_record.tests.
- Speed. test/large_class.py runs the built server with 100 trainees who all differ, 20 ingredients and exact targets. It fails if a forecast, a correction or closing a round takes two seconds of the server's time, or if after 52 rounds the standings or a past round take a fifth of a second, or the download one second, with every note as long as it can be. They take about 1, 0.1, 0.7, 0.01 and 0.05 seconds.
- That outsiders see nothing of a class. The access test tries the routes as another class's people, with a second test for opening a round. Other tests compare the bytes that are sent for two different recipes, benchmarks, and addresses of a classmate.
- That a senior's valid requests are accepted, and a trainee's valid code. That a replaced code is refused in the same bytes as an unknown one. The new one is a hash of a fresh random id.
- That the benchmark is the cheapest batch, which is compared with trying every batch on feeds of up to six ingredients, and with a known batch on the example feeds at exact targets. The search has a fixed budget, of about a quarter of a second, so with exact targets it may still settle for a dearer batch, or find none.
- Deadlines closing rounds, lost replies, stale screens and restarts. src/races.tests hands in as a round is closed, is corrected or reaches its deadline, in about 400 runs. It also removes a trainee as a round closes.

## The code
- share/ has the feed and the recipe check, which the server and the page both run.
- src/ is the server. Start at state.stet for the data and its rules, and access.stet for who may see what. on_record.stet, acceptance.stet, fairness.stet, the two _proof files and the two privacy files are only for proofs. Its .tests files also drive the page.
- site/src/ is the page. It uses Stet's look, data tables, dialogs, drafts, tabs, toasts, tooltips and icons. The feed's editor is a plain form and not data_table's grid, since the grid saves cell by cell, and a feed is checked and saved whole. A class's sections are links and not tabs, so that each has an address. Stet has no part for charts, so that's drawn in SVG. The download is a query that the page saves as a file, and not a link to server/sheets, so that the proofs of privacy cover it and a refusal is shown on the page.

## Putting it online
Stet's pages are experimental.

For a hosting service, run `stet release --verify --target x86_64-linux-gnu` and then `stet deploy docker`, which adds a Dockerfile and out/backup. Ship everything in out/, and give it these settings. An earlier release won't start on data that this one has saved, so take a backup before upgrading. `stet doc DEPLOY BACKUPS` has the rest.
- HOST=0.0.0.0 serves other machines, and PORT is 8080 by default. HOSTS lists the names that people call it by, separated by commas, such as notes.example.com or a router's nas.lan or nas.fritz.box. The server refuses any other, apart from an address or a local name such as localhost.
- STET_BEHIND_PROXY=https says that a proxy in front of it handles TLS. With no proxy, as on a local network, set it to `none`. Passwords and cookies then travel unencrypted.
- DATA is the folder that it saves in, which has to be on a disk that lasts. After the first start, set DATA_THERE=1, so that it won't start empty if that disk is missing. Back it up with `out/backup --from FOLDER --to NEW_FOLDER`, and never with cp.
- ADMIN_EMAIL and ADMIN_PASSWORD add an admin. Use an address that's yours, since its mail can reset the password. If no admin can sign in, a new address adds another.
- SMTP is the mail relay's HOST:PORT, and SMTP_LOGIN is user:password@HOST if it needs a login. MAIL_FROM is the sender's address, and SITE_URL is where a mail's links lead.
