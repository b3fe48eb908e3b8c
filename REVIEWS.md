# Reviews

## 2027-01-09, at c493774
Two bugs, both in the page. I found no wrong cost, rank or best move, no bad recipe accepted, and no recipe shown early.

### Bugs
1. **Unsaved work is lost when a session ends, though nobody signed out.**
   - Input: Ann handed in 60/25/15 in round 1, and round 2 is open. She signed in 29 days and 22 hours ago, and a session lasts 30 days. She changes Corn to 65, types the note "Less bran", and closes the tab. Three hours later she opens the class in the same browser, and signs in again.
   - Right answer: her bench has 65 and "Less bran". NOTES.md says that unsaved work "stays on the device until it's saved or discarded, or its author signs out".
   - What it did: the bench has 60 and no note, and her work isn't listed anywhere. The page says only "Your last change may not have been saved before you left. Please check."
   - That was in a scene. The built program does the same in Chromium if she changes her password on another device while the tab is closed. The work does come back if the session hasn't ended, or if the tab stayed open.
2. **On a phone, one long ingredient name pushes every amount off the bench.**
   - Input: case 7 of the download's ticket, with Bran named "Dehulled soybean meal, 48%". That's 26 characters of the 40 allowed. Cy hands in 60/25/15, round 2 opens with no news, and he opens the class at 390 by 800.
   - Right answer: Corn's amount shows without scrolling, as in that case. README.md gives long news as the only exception.
   - What it did: no ingredient's amount or + button shows until the table is scrolled sideways. With "Distillers dried grains with solubles", the fields start 401 pixels across, and the senior's price fields are cut off too. The three example feeds fit.

### For the owner to decide
I saw each of these. None breaks a written rule.
- **Any senior can lock any trainee out.** Tess, a senior who has joined Sam's class as a trainee, disabled her classmate Bo under People during a round, and Bo couldn't hand in. People gave her every classmate's address too. She could disable Sam's trainees before she joined, and Sam's roster doesn't show who is disabled.
- **Round 1 opens with no word about unsaved changes to the feed.** Sam changed the least protein from 16 to 17, went to This round without saving, and opened round 1. The feed is then fixed at 16, and the class can't be deleted.
- **A forecast stays up when the class changes.** After Bo was removed on the same screen, it still said "0 of 2" and "from $0.80 to $2.00". Asking again gave "0 of 1" and "$2.00".
- **The download tells a trainee who has handed in for an open round,** which their screens don't. NOTES.md already asks about this.
- **Exact targets make "Missed" say little.** In rounds 2 and 3 of the class in test/large_class.py, none of the 100 searches finished, and about half the class is shown $0.00 missed. Each is marked.
- **Long news hides the bench on a phone.** 351 characters left Corn's amount in sight, and 500 didn't.
- **A note that's a list gains apostrophes in the file.** `Swaps:`, `- 5 soy` and `+ 5 corn`, on three lines, come out with `'- 5 soy` and `'+ 5 corn`.

### What I tried
- The built server against a model that tries every batch, for 7,746 rounds on drawn feeds of 2 to 5 ingredients. They had absentees, ties, exact targets, prices of 0 and 1,000, and allowances from 0 to 100. Every benchmark and every figure in the download agreed. In one class a search didn't finish, and the file said so.
- About 1,000 feeds of 6 to 20 ingredients, with exact targets that a known batch meets. A benchmark was always found, and was never dearer than that batch.
- Strangers, a visitor and a classmate calling the exports, two trainees handing in as two people close the round, a deadline in 9999, and killing the server across a deadline.
- Thirty notes that resemble formulas, numbers or dates, read back with Python's CSV reader. I had no spreadsheet to open them in.
- In Chromium: double clicks, two tabs, two trainees on one computer, a correction during a draft, prices such as `0,25` and `0.255`, a deadline in the hour that the clocks skip, sorting, and long names and notes. With 100 trainees, 20 ingredients and 52 rounds, the file was on disk 0.3 seconds after the click.
