# Reviews

## 2027-01-09, of commit 080a270

Two bugs were found, both in how needs are entered. None was found in pressing the table.

### Bugs, worst first

**1. In the interview form, Enter saves a different feature from the one that was typed.**

- Input: start a blank study, and paste the lines `Ada, 250, Advanced reports` and `Bo, 40, Reports`. Put Advanced reports in Business and Reports in Starter. Add an interview for Cy at $40, type `Reports` under "Won't buy without", press Enter, and save.
- Right answer: Cy needs Reports and takes Starter, and revenue is $257. The text is exactly that feature's name, and it's what the page gives if you save without pressing Enter.
- What it did: Cy is saved as needing Advanced reports, and walks away. Revenue is $228, marked "Settled". The only signs in the form are which suggestion is shaded and the chip that appears.
- A new need goes the same way, though the form says "type a new one and press Enter". On the example, `Export` and Enter saves Payroll export, and adds no feature.

**2. A need that's exactly a feature's name is cut in two if the name has a comma.**

- Input: start a blank study, add the feature `Up to 1,000 users`, paste `Ada, 250`, and put the feature in Business. Add an interview for Bo at $250, type `Up to 1,000 users` as his need, and save. Or paste the spreadsheet row `Bo`, `250`, `Up to 1,000 users`, with tabs between the cells.
- Right answer: Bo needs that feature and takes Business, and revenue is $228, as it is when the feature is picked from the list. The page accepted the name, and limits like this are ordinary in price plans.
- What it did: Bo needs two new features, "Up to 1" and "000 users", and not the real one. Revenue is $58–$228, and no longer depends on the real feature's verdict. The paste form says only "with 2 new features", and the interview form shows the two pieces as chips.
- With Enter, the two bugs meet: typing `Up to 5,000 users` saves "Up to 1,000 users" and a new "Up to 5".

### For the owner to decide

These follow README.md or fall in a gap that it names, but could hurt. The first three go unnoticed because the paste form shows names and a count of new features, but not the budgets or needs that it read.

- **Other marks in a grid become features.** Under the headings SSO and API, cells of `✓` and `-` give everyone the needs "✓" and "-", and nobody SSO or API. `none` and `N/A` become features too, and a `Total` row becomes a prospect.
- **The second column is the budget, whatever its heading.** Under Name, Seats, Budget, the row `Ada`, `12`, `$250` is added with a budget of $12 and a need called "$250". Without the dollar sign it would be refused.
- **A first line can be dropped without a word.** `Customer, $1200/mo, SSO` is taken for headings. With any name that isn't a heading's, that line is refused.
- **Pasting a corrected line counts that person twice.** `Ada, 250, SSO` and later `Ada, 250, SSO, API` give two Adas. The form does warn of it.
- **A browser copy that's cut short can't be got back from the page.** It warns, shows the example, and keeps the text under "study.unread", which only a developer could reach.
- **On a phone, a long price is clipped in the table's heading.** At 390 pixels, $12,999.99 loses part of its last digit. $1,299.99 fits.

### What was tried, and held

All of it was on the built page in Chromium. No real phone or screen reader was used, and the gate wasn't run.

- 540 presses on 90 random small studies, with cents, free plans, ties, cushions and kept prices. The cells, the range, who moved, the suggestions' gains, the best table, cautious revenue and the best prices all matched a separate model that tries every answer.
- Double taps on rows that move and rows that stay, held keys, the focus and Undo in a table of 150 rows, and the news staying in sight in one of 40.
- Two tabs pressing in turn and at once, and shortcuts while a dialog or a menu is open.
- Saving a file, starting blank and opening it again, twice. A file cut short is refused. With storage full, the page warns, and a saved file has the unsaved work.
- Printing up to 200 rows, and from dark mode. Downloading names such as `=1+1` and `24/7`.
- Odd amounts in the forms, with a budget's in English and German, and 34 odd pastes.
- 1,000 prospects with 60 features, and 30 with 200. Opening Result and a press each took under a second.
