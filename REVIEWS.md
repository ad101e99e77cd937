# Reviews

## 2027-01-09, of commit 080a270

Two bugs were found, both in how needs are entered. None was found in pressing the table.

### Bugs, worst first

**1. In the interview form, Enter saves a different feature from the one that was typed.**

- Input: start a blank study, and paste the lines `Ada, 250, Advanced reports` and `Bo, 40, Reports`. Put Advanced reports in Business and Reports in Starter. Add an interview for Cy at $40, type `Reports` under "Won't buy without", press Enter, and save.
- Right answer: Cy needs Reports and takes Starter, and revenue is $257. The text is exactly that feature's name, and it's what the page gives if you save without pressing Enter.
- What it did: Cy is saved as needing Advanced reports, and walks away. Revenue is $228, marked "Settled". The only signs in the form are which suggestion is shaded and the chip that appears.
- A new need goes the same way, though the form says "type a new one and press Enter". On the example, `Export` and Enter saves Payroll export, and adds no feature.

**2. A need that's exactly a feature's name is cut in two if the name has a comma.**

- Input: start a blank study, add the feature `Up to 1,000 users`, paste `Ada, 250`, and put the feature in Business. Add an interview for Bo at $250, type `Up to 1,000 users` as his need, and save. Or paste the spreadsheet row `Bo`, `250`, `Up to 1,000 users`, with tabs between the cells.
- Right answer: Bo needs that feature and takes Business, and revenue is $228, as it is when the feature is picked from the list. The page accepted the name, and limits like this are ordinary in price plans.
- What it did: Bo needs two new features, "Up to 1" and "000 users", and not the real one. Revenue is $58–$228, and no longer depends on the real feature's verdict. The paste form says only "with 2 new features", and the interview form shows the two pieces as chips.
- With Enter, the two bugs meet: typing `Up to 5,000 users` saves "Up to 1,000 users" and a new "Up to 5".

### For the owner to decide

These follow README.md or fall in a gap that it names, but could hurt. The first three go unnoticed because the paste form shows names and a count of new features, but not the budgets or needs that it read.

- **Other marks in a grid become features.** Under the headings SSO and API, cells of `✓` and `-` give everyone the needs "✓" and "-", and nobody SSO or API. `none` and `N/A` become features too, and a `Total` row becomes a prospect.
- **The second column is the budget, whatever its heading.** Under Name, Seats, Budget, the row `Ada`, `12`, `$250` is added with a budget of $12 and a need called "$250". Without the dollar sign it would be refused.
- **A first line can be dropped without a word.** `Customer, $1200/mo, SSO` is taken for headings. With any name that isn't a heading's, that line is refused.
- **Pasting a corrected line counts that person twice.** `Ada, 250, SSO` and later `Ada, 250, SSO, API` give two Adas. The form does warn of it.
- **A browser copy that's cut short can't be got back from the page.** It warns, shows the example, and keeps the text under "study.unread", which only a developer could reach.
- **On a phone, a long price is clipped in the table's heading.** At 390 pixels, $12,999.99 loses part of its last digit. $1,299.99 fits.

### What was tried, and held

All of it was on the built page in Chromium. No real phone or screen reader was used, and the gate wasn't run.

- 540 presses on 90 random small studies, with cents, free plans, ties, cushions and kept prices. The cells, the range, who moved, the suggestions' gains, the best table, cautious revenue and the best prices all matched a separate model that tries every answer.
- Double taps on rows that move and rows that stay, held keys, the focus and Undo in a table of 150 rows, and the news staying in sight in one of 40.
- Two tabs pressing in turn and at once, and shortcuts while a dialog or a menu is open.
- Saving a file, starting blank and opening it again, twice. A file cut short is refused. With storage full, the page warns, and a saved file has the unsaved work.
- Printing up to 200 rows, and from dark mode. Downloading names such as `=1+1` and `24/7`.
- Odd amounts in the forms, with a budget's in English and German, and 34 odd pastes.
- 1,000 prospects with 60 features, and 30 with 200. Opening Result and a press each took under a second.

## 2027-01-09, of commit b41a50f

A second look at the same code, where the review above didn't go. Three more bugs were found, all in the interview form's "Won't buy without". Each leaves a sign on the page or loses only a few words, so they're milder than the two above, which are still open.

Below, "the finished example" is the example after the keys 3, 2, 3, 3, 1, 1, 1, 1, 2, 2, 1 and 1, where revenue is $1,070.

### Bugs, worst first

**3. Looking at another tab in the middle of typing a need cuts the need in two.**

- Input: on the finished example, add an interview for Zed at $100. Type `Payroll ` as his need, switch to another browser tab as if to check your notes, and come back. The cursor is still in the field. Type `export`, press Enter, and save.
- Right answer: Zed needs Payroll export alone, and revenue is a settled $1,149, as it is for the same keys without the switch. The need hadn't been ended, and founders who copy from their notes will switch often.
- What it did: "Payroll" became a chip during the switch. Zed needs Payroll export and a new feature, "Payroll", which joins the queue. Revenue is $1,070–$1,149. In the same way, `Kiosk ` and `mode` are saved as two features.

**4. An interview is saved with a need that another tab has renamed or removed, which brings the old feature back.**

- Input: on the finished example, add an interview for Zed at $100, and pick Audit log from the list. Before saving, rename Audit log to Audit trail in a second tab. Go back, and save.
- Right answer: the save is refused, as it is if the open form is Omar's, who already had that need. README.md says "A form isn't saved if another tab has changed what it was showing." Saving Zed as needing Audit trail, for a settled $1,149, would be right too.
- What it did: it saved without a word. The study has both Audit trail and a new, undecided Audit log, which Zed needs. Revenue is $1,070–$1,149. A feature that the second tab has removed comes back in the same way, when it's picked while editing Rosa.

**5. Escape or a reload drops a typed need without asking.**

- Input: on the example, edit Ingrid, type `Kiosk mode` as a need, and press Escape. Or reload in place of Escape.
- Right answer: "Discard what you've typed?", as after typing the same words and then Tab. README.md says that the page "asks before Escape or a reload drops a form that you've changed", and Save would have kept this need.
- What it did: the form closed at once, and the words were gone. The reload didn't ask either, though it does for one letter typed in Company.

### For the owner to decide

- **Enter in an empty needs field can add a need.** On the finished example, edit Rosa, click in the field and press Enter, which in Name or the budget saves the form. It adds Multiple locations, the shaded first line of the list. A second Enter saves, Rosa walks away, and revenue is a settled $1,041. Decide this with bug 1.
- **Tab doesn't take the shaded suggestion.** `aud` and Tab, with or without the down arrow, saves a new feature called "aud", and not Audit log.
- **The printout names prospects and their budgets.** Print is among the table's buttons, but prints all of Result, with "Wen would pay $140" and the best prices. Download has no names. Someone who prints the table for a customer could hand those over.
- **Any verdict in a second tab ends Undo in the first.** Replace your study with the example, press 1 in another tab, and the study can't be got back. The question before replacing warns only of leaving the page.
- **The search for the best table can stop short at an ordinary size.** It finished on three random studies of up to 20 prospects and 20 features, and on none of five from 25 and 20 to 40 and 30. A separate search beat four of those five, at worst by $4,737 to $4,375. The page does say "that was found".
- **Pasted lines can be joined into one.** If `Ada, 250, SSO` and `Bo, $40, Export` are parted by a soft line break (U+000B or U+2028), Bo is lost, and Ada needs "SSO Bo", "$40" and "Export". With tabs, a cell that starts with an unclosed `"` takes in the rows down to the next cell that ends with one. The form does list who's added.
- **In high contrast (forced colors), dashes and stripes vanish.** An undecided cell looks just like one whose plan lacks the feature, and the revenue bar is blank. The range and "Uncertain" still show.

### What was tried, and held

All of it was on the built page in Chromium. No real phone or screen reader was used, and the gate wasn't run.

- 362 random steps through the page's own controls: verdicts, putting off, the board's menu, prices, pasting, adding, editing and removing interviews, renaming and removing features, Undo and Redo. After each, the saved study, the range, everyone's choice, the top card and its three figures matched a separate model.
- Moving a feature on the board by mouse, by keys and by taps, and Escape, Undo or a verdict key in the middle of a drag.
- Double clicks, double taps and held keys on Queue and on Save. Escape many times over, and Back, with a changed form.
- Odd prices in the form for prices, in six locales. Twelve odd files, such as one with a byte-order mark, HTML in its names, or two verdicts for a feature. Storage that's denied, or cleared by another tab.
- Sorting and searching the interviews, dark mode, a very long quote, and screens of 320 and 390 pixels and a phone on its side.
- Queue with 1,000 prospects and 60 features, where a verdict took under 0.2 seconds. Pasting 1,000 more lines took about 2.
