# Reviews

## 2027-01-09, at c493774
Two bugs, both in the page. I found no wrong cost, rank or best move, no bad recipe accepted, and no recipe shown early.

### Bugs
1. **Unsaved work is lost when a session ends, though nobody signed out.**
   - Input: Ann handed in 60/25/15 in round 1, and round 2 is open. She signed in 29 days and 22 hours ago, and a session lasts 30 days. She changes Corn to 65, types the note "Less bran", and closes the tab. Three hours later she opens the class in the same browser, and signs in again.
   - Right answer: her bench has 65 and "Less bran". NOTES.md says that unsaved work "stays on the device until it's saved or discarded, or its author signs out".
   - What it did: the bench has 60 and no note, and her work isn't listed anywhere. The page says only "Your last change may not have been saved before you left. Please check."
   - That was in a scene. The built program does the same in Chromium if she changes her password on another device while the tab is closed. The work does come back if the session hasn't ended, or if the tab stayed open.
2. **On a phone, one long ingredient name pushes every amount off the bench.**
   - Input: case 7 of the download's ticket, with Bran named "Dehulled soybean meal, 48%". That's 26 characters of the 40 allowed. Cy hands in 60/25/15, round 2 opens with no news, and he opens the class at 390 by 800.
   - Right answer: Corn's amount shows without scrolling, as in that case. README.md gives long news as the only exception.
   - What it did: no ingredient's amount or + button shows until the table is scrolled sideways. With "Distillers dried grains with solubles", the fields start 401 pixels across, and the senior's price fields are cut off too. The three example feeds fit.

### For the owner to decide
I saw each of these. None breaks a written rule.
- **Any senior can lock any trainee out.** Tess, a senior who has joined Sam's class as a trainee, disabled her classmate Bo under People during a round, and Bo couldn't hand in. People gave her every classmate's address too. She could disable Sam's trainees before she joined, and Sam's roster doesn't show who is disabled.
- **Round 1 opens with no word about unsaved changes to the feed.** Sam changed the least protein from 16 to 17, went to This round without saving, and opened round 1. The feed is then fixed at 16, and the class can't be deleted.
- **A forecast stays up when the class changes.** After Bo was removed on the same screen, it still said "0 of 2" and "from $0.80 to $2.00". Asking again gave "0 of 1" and "$2.00".
- **The download tells a trainee who has handed in for an open round,** which their screens don't. NOTES.md already asks about this.
- **Exact targets make "Missed" say little.** In rounds 2 and 3 of the class in test/large_class.py, none of the 100 searches finished, and about half the class is shown $0.00 missed. Each is marked.
- **Long news hides the bench on a phone.** 351 characters left Corn's amount in sight, and 500 didn't.
- **A note that's a list gains apostrophes in the file.** `Swaps:`, `- 5 soy` and `+ 5 corn`, on three lines, come out with `'- 5 soy` and `'+ 5 corn`.

### What I tried
- The built server against a model that tries every batch, for 7,746 rounds on drawn feeds of 2 to 5 ingredients. They had absentees, ties, exact targets, prices of 0 and 1,000, and allowances from 0 to 100. Every benchmark and every figure in the download agreed. In one class a search didn't finish, and the file said so.
- About 1,000 feeds of 6 to 20 ingredients, with exact targets that a known batch meets. A benchmark was always found, and was never dearer than that batch.
- Strangers, a visitor and a classmate calling the exports, two trainees handing in as two people close the round, a deadline in 9999, and killing the server across a deadline.
- Thirty notes that resemble formulas, numbers or dates, read back with Python's CSV reader. I had no spreadsheet to open them in.
- In Chromium: double clicks, two tabs, two trainees on one computer, a correction during a draft, prices such as `0,25` and `0.255`, a deadline in the hour that the clocks skip, sorting, and long names and notes. With 100 trainees, 20 ingredients and 52 rounds, the file was on disk 0.3 seconds after the click.

## 2027-01-09, a second look, at 38dfb65
Three small bugs, all in what the page shows. I found no lost data, wrong saved figure or recipe shown early. The code hasn't changed since the review above, so I didn't try its two bugs again.

### Bugs
1. **The chart cuts the mark for an unfinished search off ordinary names.**
   - Input: the feed with exact targets from test/large_class.py, and three rounds with an allowance of 20 kg. Al, Margaret Chen, Christopher Okafor and Priya Raman each have a round whose search didn't finish. Priya opens the class, and chooses Missed on the chart.
   - Right answer: all four names have a `*`. NOTES.md says that an unfinished search "is marked as such, as is any total or forecast that rests on it", and the chart's caption tells the reader to look for that mark.
   - What it did: at 1280 by 900 the names read `Al*`, `Priya Raman (…`, `Margaret Chen*` and `Christopher Ok…`, so two of the totals look exact. At 390 by 800 only Al's is marked. The tooltips do have the mark.
2. **After an upgrade, the bench says that an accepted recipe breaks the allowance, and not that it's handed in.**
   - Input: on the server built from 989b24c, before starting recipes, use the feed from the ticket's cases. In round 1 Cy hands in 60/25/15 and Bo nothing. Round 2 opens at $0.20, $0.60 and $0.10, with an allowance of 5 kg, and Bo's first recipe, 57/18/25, is accepted. Start today's server on that data, and open Bo's bench.
   - Right answer: it says that his recipe is handed in. NOTES.md says that one "that was accepted then stands, even if it's further than the allowance from the starting recipe".
   - What it did: it says "That swaps 10 kg, and this round allows 5 kg", with nothing about being handed in, and refuses the same batch with a note added. That invites him to give it up for one that costs at least $1.30 more. Left alone, it does stand, and his class's card says "Handed in". This only affects a round that's open during that upgrade.
3. **A trainee's name can turn the text on a classmate's screen backwards.**
   - Input: Bo's name is "Bo" followed by U+202E, the invisible right-to-left override. He leads after round 1, at $22.90, and Ann opens the class.
   - Right answer: she reads "Bo leads, with a running cost of $22.90", or else the name is refused. A trainee shouldn't be able to change how someone else's figures read.
   - What it did: "Bo.ereh raeppa lliw dnuor txen ehT .09.22$ fo tsoc gninnur a htiw ,sdael".

### For the owner to decide
I saw each of these. None breaks a written rule.
- **One quick recipe makes a mistyped price permanent.** Round 1 opened with Corn at $20 for $0.20. Once Ann had handed in, it couldn't be corrected, and there's no way to cancel a round or leave it out of the running cost. A removed trainee's recipe has the same effect, while the roster says "0 of 1 handed in".
- **A finished class's result can still change.** Restoring Bo turned "Ann won" into "Bo won", without resuming the class. Bo then renamed himself Ann, and the class was told "Ann won" with his cost. Only the addresses, on the roster and in the download, tell the two apart.
- **"Edit round" shows the open round's benchmark cost at once,** even to move a deadline. The desk otherwise hides that behind a switch, in case the screen is on the classroom's wall.
- **Round 1's prices can only be kept or dropped as a whole.** Sam typed 0.25 for Corn, and then changed Soy's list price from 0.50 to 0.77 under Feed. Opening the round stopped at "Terms prices: This changed while you were editing". "Keep mine" opened it with Soy at 0.50, which he never typed there, and "Use theirs" dropped his price for Corn.
- **A past round runs the lines of a note or the news together.** `Swaps:`, `- 5 soy` and `+ 5 corn`, on three lines, read "Swaps: - 5 soy + 5 corn".
- **An owner who makes an account first can't become the admin with that address.** After a start with no admin, setting ADMIN_EMAIL to it only logs a warning, and the account stays a trainee's. README.md doesn't say that the first admin's address has to be unused.

### What I tried
All of it was on the built server, with Chromium for the page.
- Upgrades from the servers built at 989b24c and afaa000, in the middle of a round, with a tab and its unsaved work left open across the change.
- Accounts: inviting twice, inviting a member, joining while invited, withdrawn and disabled invitations, a senior against another's invitation, odd names, and ADMIN_EMAIL set to a member's or an invitee's address.
- A second server on the same data, and a journal that's cut short or missing. Each was refused, or started with a warning that named what it had dropped.
- Unsaved work through a removal, a role change, changing one's own password, a feed's change, and being offline while one round closed and the next opened. Also signing out from another tab, and Back after signing out.
- The feed's editor with bad limits, too few ingredients and odd numbers, and prices in a German browser. Deadlines that are half typed, have a mistyped year, or fall in the hour that the clocks repeat.
- Plain HTTP on a local network, as README.md allows, with copying the code, downloads and two tabs. Eight tabs were fine. With six or more all in view at once, a call waited up to 19 seconds.
- 101 trainees handing in at once, and then 52 rounds, with the standings sorted, paged and compared with what the server sent. Also 100 sign-ins from one address behind a proxy.
- `stet release` passes. I couldn't try `--verify`, `stet deploy docker` or out/backup, which need Stet's extra tools.
