# Which Plan Gets It

A page for deciding which features go in which of three price plans. It deals the features one at a time, and shows which of the customers you interviewed would move up, move down or walk away. It opens on a made-up example, has no server, and keeps your work in the browser.

1. **Interviews.** Write down what each prospect needs and the most they'd pay, or paste lines such as `Ada, 250, Single sign-on, Audit log`, or a spreadsheet's grid of Yes and No. Save the study as a file to pass it to a cofounder.
2. **Queue.** Give the top card to a plan, with a click or the keys 1, 2 and 3. Each button says who it would move. Drag a feature between plans to change your mind, and use a plan's pencil to try another price. Every change can be undone.
3. **Result.** Read the comparison table, its revenue, the verdicts worth reconsidering, the best table that a search finds at your prices, and the best prices for your table. Press a cell of the table to give a plan that feature, or to take it away.

To run it, you need Stet and Node 22.15 or later. Stet's pages are experimental, and this one has only been tried in Chromium.

    stet run --watch    # serves it at http://127.0.0.1:8080
    stet test           # runs the tests, some of them in Chromium
    stet prove          # proves the claims
    stet release        # writes the site to site/dist

## The rules

- A higher plan always includes everything in the plans below it.
- Each prospect takes the cheapest affordable plan that meets all their needs, or none.
- Revenue that depends on undecided features is always shown as uncertain: a range with a dashed line under it, and stripes on the bar.

The brief left these open, and this is how they were decided.

- **A likely choice counts only the verdicts so far.** An undecided need moves nobody, so everyone starts on the cheapest plan if they can afford it. Placing a feature can lift people or lose them. They move down, or come back, when a verdict or a price is changed.
- **Big spenders are the upper half by budget,** or as near to half as equal budgets allow. Someone who's exactly in the middle counts as big. A feature separates them from the rest by the gap between the shares of each half that need it, in either direction. In a tie, the one that more big spenders need goes first.
- **The range is a pair of bounds.** It adds up each prospect's own worst and best, so no single table may reach either end.
- **The bar's full length is the top of the range before any verdict.** What the verdicts have put out of reach is gray. The legend gives it no figure, since no table may have been able to earn it.
- **Expected revenue is a month's, in dollars, from these prospects alone.** It assumes that they do what they said.
- **Each plan costs more than the one below it.** The first may be free.
- **Every plan, feature and prospect has a name.** No two plans share one, nor two features, whatever their case or the spaces around them. Nobody lists a need twice. A file that breaks one of these isn't opened. Such files used to be, so if the browser's own copy breaks one, it's mended: a second "SSO" becomes "SSO 2", a blank name "Unnamed plan", and so on. An id that's put off but isn't a feature's is dropped from either.
- **Names that look the same are one name.** In a name that's typed or pasted, a run of spaces of any kind is one space, and a zero-width space is nothing. A study that was saved with two such names keeps both, and a form keeps a name that you leave alone. There, a need in the interview form is the feature that's spelled exactly so, and a pasted one is the plainly spaced feature, or else the first that looks like it.
- **A plan's own takings are shown only once nobody could still move,** into any plan or out of it. Until then every count of customers is marked too, as in "7 likely at $29" and "1 of 12 so far".
- **If the cheapest plan is over someone's budget, that's the reason given** for losing them, whatever they need.
- **Someone has moved** if their choice differs before and after a change. When a file or the example takes a study's place, only those who have the same name and id in both are compared.
- **A pasted line that repeats someone is left out.** That's a line whose name, budget and needs all match someone in the study, or an earlier line, whatever their case or the order of the needs. A line that shares only a name is added. The form names both kinds before anything is added. The interview form can add anyone.
- **Everyone who'd move is named** in a suggestion, in the best table's changes, in the offer of prices and in the form for prices. Other lists of moves are cut short past four, as in "Ada, Bo, Cy and 2 others".
- **Pasted notes can be a grid.** A row of headings comes first, and starts with Name, Prospect, Customer, Company or Who. Under it, a cell after the budget that says Yes, Y, x, TRUE, ✓, ✔, ✅ or 1, in any case, means the feature that heads its column, and No, N, FALSE, ✗, ❌, -, –, —, 0, none or N/A means nothing. Either kind refuses its line if there's no heading above it, and so does a cell that has no letter or digit, such as `?`, under any heading. All that holds even if a feature has the cell's name. Any other cell is read as a list of needs, so a column of remarks becomes needs: leave it out.
- **A pasted amount is read exactly, or its line is refused.** A point marks cents, and a comma thousands, but only in a spreadsheet's cell. So `Ada,50,2FA` needs a space before `2FA`. A grid's 1 or 0 needs none, so under a heading `Ada,49,1` is $49 and a tick.
- **The page asks before it replaces anything that you typed:** an interview, a feature, a plan's name or price, or a cushion or tick that you've set. Verdicts on the example are only practice, and go without a question. It also asks before Escape or a reload drops a form that you've changed.
- **Tabs share one study.** A tab that was asleep catches up at the next press, and drops that press if it was a verdict, a putting off, a change in "Best prices", Undo or Redo. A form isn't saved if another tab has changed what it was showing.
- **A verdict is worth reconsidering** if moving that one feature earns more, or wins customers at no cost. If none does, the page shows the cheapest changes that would lift someone or bring them back. It shows four at most, and none until the queue is empty.

### Entering needs

- **Enter takes what's typed:** the feature of that name, whatever its case, or else a new one, whose chip says "new". With nothing typed or shaded, it saves the form.
- **A suggestion is taken only by a click or a tap, or by the arrows and then Enter.** None is shaded before that.
- **If all that's typed in the needs field, or all of a spreadsheet's cell, is a feature's name, it's that feature.** So is a cell that repeats a heading. Otherwise commas and semicolons divide needs, as do line breaks, and in the field tabs. The field divides nothing between double quotes, which stay in the name.
- **A comma with a digit before it and exactly three after it doesn't end a need or a heading,** as in `Up to 1,000 users`. That doesn't apply to a budget.
- **A typed comma or semicolon makes a chip at once,** unless it may turn out to be in a number or a feature's name.
- **Half-typed words stay in the field** while you're in another tab or window, and count as a change to the form. Save, or moving elsewhere in the form, takes them as a need.
- **A save is refused if a need was a feature when it was entered, and another tab has since renamed or removed it.** The form stays open. Words that are still in the field count from when they were typed. Pasted notes are refused once, and then show what they'd add now.
- **A click on a chip, or Backspace, puts it back in the field** to be corrected, and Escape puts it back as it was.

### Pressing the table

- **Each cell under a plan is a switch.** A dash or stripes gives the feature to that plan, and so to those above it. A tick takes it from that plan, and so from those below it. A feature that's then in no plan goes back in the queue.
- **A press is a verdict like any other.** It's saved, is one Undo step, and changes no other verdict, no price and no interview. The feature comes last among those that its new plan adds, as it does from the board's menu.
- **A double click or tap is one press,** and so is a key that's held down.
- **The focus stays with the same feature and plan** when the row moves. The page scrolls after it for a key, and stays where it is for a click or a tap.
- **From the first press until you leave Result, Queue's line of news is under the table,** or at the foot of the window while the table runs on below it. It follows every later change, such as Undo.
- **A screen reader hears a switch** such as "Audit log in Team", on or off. Stripes are off, and add "undecided".
- **The printout has the marks,** but neither the news nor the line about pressing.

### Best prices

- **The cushion** is a whole percentage from 0 to 50. It's set when you press Enter or leave its field, and may be typed with a % sign. Anything else is refused with a message, and the field goes back to the study's cushion.
- **Cautious revenue** is what you'd earn if every budget were lower by exactly the cushion. The panel gives it for today's prices, and names every customer you'd lose. The form for prices gives it for the prices being tried, as a range if it depends on undecided features. Everything else goes by the budgets as stated.
- **"Keep this price" binds only the search.** You can still type another price, which is then the kept one.
- **Allowed prices.** A kept plan has today's price. Any other has today's, or a whole number of dollars from 0 to 1,000,000. Each plan costs more than the one below, and by at least a quarter of that one's price, unless both are kept.
- **The best prices** are the allowed ones with the most cautious revenue, with every verdict as it is. A tie goes to the most customers at the cushioned budgets, and then to the price that's nearest today's, or the lower of two as near, from the cheapest plan up.
- **They're offered only if they have more cautious revenue than today's,** even when today's aren't allowed. The offer's customers and moves go by the stated budgets, and revenue as stated may fall. "Use these prices" sets all three in one Undo step, and changes nothing else. If pressing it is what sets a new cushion, it only shows the new offer.
- **The panel has no figures until the queue is empty.** The cushion and the ticks can be set at any time, even in a blank study.
- **The cushion and the ticks belong to the study,** and each change to them is one Undo step. The example, a blank study and one that was saved without them have 10% and nothing kept. A file with a bad cushion isn't opened.

## Limits

- **A saved file is the safe copy, and the browser's is a convenience.** A browser that's killed can lose its last minute of saves. A copy that can't be read is set aside under the key "study.unread" at the next change, and the page has no way to hand it back.
- **The forms limit a name's length,** to 60 characters, or 24 for a plan. It isn't checked in pasted notes or a file, and a long one wraps.
- **A name with any other comma, or a semicolon, is only kept whole if it's a feature already, and is alone in the field or the cell.** `Roles, teams and groups` is cut in two if it's new, if it shares a cell with another need, or if it's in a pasted line that's divided by commas. Add it as a feature first, and then type it or pick it. The other way round, `Tier 1,200 seats` is one need, so put a space after a comma that divides.
- **Pasted notes can be misread.** The second column is the budget, whatever its heading. A Total row is read as a prospect. A first line that starts like headings and has no readable amount is skipped. A soft line break or an unclosed quotation mark can join lines.
- **The printout has prospects' names and budgets.**
- **A change in another tab ends Undo.**
- **High contrast hides dashes and stripes.**
- **Result may take seconds with hundreds of prospects,** to open and after each change.

## What's proved

These hold for every study, whenever the code returns an answer. The claims are in site/src/rules. Choices, payments, the queue's measure, and which prices are allowed and best are each written out a second time for the claims, without the code's helpers, so that one slip can't change both.

The proofs don't cover what's drawn, or which keys do what. Apart from typed needs, they begin once a form or pasted notes have been read into names, budgets and needs, so a pasted need that's misread gives wrong figures with every claim still true.

- **Plans.** Whatever a plan includes, every dearer plan includes too. The comparison has a row for every feature, under its name, and its ticks follow the verdicts.
- **Presses.** A press always switches its cell. It gives the feature to that plan and those above, or takes it from that plan and those below. It changes no other cell, no price and no interview. The board lists each feature under its row's first tick, and the queue has just those with no tick. That the cell on the screen follows this rule, and that Undo takes a press back, are only tested.
- **Choices.** Once a prospect's needs are decided, they take the cheapest plan that they can afford and that has them all, and walk away only if there's none. Before that, their likely choice is the same rule applied to the verdicts so far. Nobody is counted at more than their budget, and revenue is the sum of the chosen plans' prices. The ladder has everyone once, by budget.
- **The range.** However the remaining features are decided, revenue ends inside it, and a prospect who's called settled doesn't move. Its ends are exactly the sums of each prospect's worst and best. Any one prospect's worst or best can happen, though perhaps not everyone's in the same table. The range is written as one figure only if its ends are equal, and they are once the queue is empty.
- **Takings.** A plan's takings are its price times its customers. They're given only if no later verdict could change either figure, and always once the queue is empty. The three add up to the revenue. Once everyone is called settled, no later verdict changes how many take a plan or walk away.
- **Moves.** Within a study, the list of moves has everyone whose choice changed, once, and nobody else. Up means a dearer plan and down a cheaper one, and each person is grouped under the way that they went. A verdict moves only those who need the feature, and a first verdict only lifts people or loses them. The wording, such as "moves up", and who is compared when one study replaces another, are only tested.
- **The queue.** It holds each undecided feature once, ordered by the gap between the halves, and then by how many big spenders need it. Those that you put off come last, in turn. No other line between big and small spenders would cut more evenly.
- **Suggestions.** There are none until the queue is empty. Then they're improvements if there are any, and otherwise changes that lift someone or bring them back. Each earns what it says, and there are four at most, best first. Such a change is left out only if one that's shown for the same feature earns at least as much, or all four do. That a tie goes to the one that wins more customers is only tested.
- **The best table.** The changes that "Use this table" makes earn the figure that's shown, which is no less than yours. If the search finishes, no table earns more. A large study can run out of steps, and the page then says "the best table that was found". That the example's search finishes is only tested.
- **Cautious revenue.** It's what the prospects would pay with every budget lower by exactly the cushion, with nothing rounded, and is never more than revenue as stated. However the remaining features are decided, it ends inside its range, which is one figure once the queue is empty. That the range is no wider than it needs to be is only tested. Those who'd be lost are just the ones who take a plan as stated, and none at the lower budget.
- **The best prices.** No allowed prices have more cautious revenue than those offered, or than today's when none are offered. The offered prices are allowed, have more than today's, and win every tie by the rule above. The offer's figures are those of the study before and after its prices are changed, and its moves are the ones between the two. Changing to them changes nothing else, not even a plan's name.
- **The cushion and the ticks.** Setting one changes nothing else in the study, so no price, no verdict and nobody's choice.
- **Typed needs.** If all that's in the needs field is a feature's name, in any case, it's read as that feature and no other. The field only gains a need that's picked, or that's named by what was typed or by a stretch of it. Save takes every chip and whatever the words in the field were read as, and nothing else. Where the words are divided, and that a name stays whole while it's typed a key at a time, are only tested.
- **Edits.** Placing, reopening or removing a feature changes no other verdict, and adding or renaming one changes none. A feature or an interview is saved just as it was read from its form, and nobody else's interview changes. Saving an interview adds no feature but those that it names. Only repricing changes the plans. Every need is a listed feature, and so is whatever is put off. Nobody has the same need twice.
- **Names.** No edit leaves a blank name, gives two plans or two features the same one, or makes two of them newly look alike. A feature's name is refused only if it's blank or looks like another's, and a feature can always keep its own. What counts as blank, as the same name and as a look-alike is only tested.
- **Adding pasted notes.** Afterwards, each line that was read has a prospect with the name, budget and needs that were read from it, so adding the same lines again changes nothing. Nobody who was there is lost or changed, and no verdict or plan. That a repeat is left out of notes that also have new lines, and whose names the form gives, are only tested.

## What's checked at run time

A study that's read from a file or from the browser is checked against those rules for edits and names, and for its prices, ids and cushion. So is one that has just been mended. A file is refused if it has too few ids left to give. That a good file is accepted, and that mending changes only names and repeated needs, are only tested.

## What's only tested

No claim covers what's drawn, or that a view or a button passes the right study to the rules. So page tests read back the figures, lists and the ladder, and compare them with answers that were worked out separately, by hand or by a model that tries every table, or every price. That includes showing a range wherever revenue is uncertain, marking the counts that could change, and the legend.

Also only tested are how amounts and lists of names are written, the reasons for a choice, which way a card says that a feature leans, reading pasted notes, grids and a typed cushion, refusing a need that another tab has renamed or removed, holding back the best prices until the queue is empty, that a saved study with look-alike names opens as it was, the download, the forms, keys, dragging, the cells' focus, labels and double presses, keeping a press's news in sight, undo, saving, two tabs, asking before work is dropped, and fitting a phone. The largest studies that are tested have about 60 prospects and 40 features, or one prospect and 200 features. Of the printout, only the comparison table is tested. The tests stand in for a switch of browser tabs by sending its events. Dark mode has no tests, and no real screen reader has been tried.

## The code

- site/src/rules has plain functions, with their claims and tests. Start with plans.stet, choice.stet and forecast.stet. The best prices are in price_offer.stet, which states the rules, and price_search.stet. Needs are read in needs.stet, pasted.stet and dividing.stet.
- site/src/session.stet holds the open study, and every change goes through it.
- site/src/model.tests compares the page with the model, site/src/forms.tests has what every form must do, site/src/look_alikes.tests has what each does with names, and site/src/needs.tests tries each way to enter a need.
- site/src/views draws it, with a style sheet beside each file that needs one.

The page uses Stet's look, data table, sortable board, undo, file button, icons, dialogs, toasts, tabs, menus, tooltips, shortcuts and Combobox. The needs field draws its own chips, since MultiSelect gives Enter to its first suggestion and cuts a name at any comma, and can't be told not to. It leaves out `avatar`, whose color comes from a name, because a token's color here says which plan someone takes. A press's news isn't a toast, since those pile up over the cells, go in seconds, and would outlast an Undo. The cells aren't in the data table's `grid`, where Enter opens an editor and Space ticks a row. The ladder and the revenue bar are drawn by hand, since there's no part for charts.
