# Which Plan Gets It

This page helps founders decide which features go in which of three price plans. You write down what each prospect needs and the most they'd pay. The page deals the features one at a time, and shows who would move up, move down or walk away as you give each to a plan. It has no server, and keeps your work in the browser.

**Three rules always hold:**

1. **A higher plan always includes everything in the plans below it.**
2. **Each prospect takes the cheapest affordable plan that meets all their needs, or none.**
3. **Revenue that depends on undecided features is always shown as uncertain.**

## Try it

You need Stet and Node 22.15 or later. Stet's pages are experimental, and this one has only been tried in Chromium. Run this, and open http://127.0.0.1:8080.

    stet run --watch

The page opens on a made-up example. Here is how to make a *study* of your own, which is a set of interviews, features and plans.

1. Press **Use your own interviews**. The blank study has Starter at $29, Team at $79 and Business at $199.
2. Press **Paste notes**, and paste these lines. Each has a name, a monthly budget and then the needs.

   ```
   Ada, 250, Single sign-on, Export
   Bo, 90, Reports, Export
   Cy, 40, Export
   ```

   The form says "Adds Ada, Bo and Cy, with 3 new features." Press **Add them**.
3. Go to **Queue**. Revenue is $29–$307, since nothing is decided yet. As the cards come up, put Single sign-on in Business, Reports in Team and Export in Starter. Each such decision is a *verdict*. Revenue settles at $307.
4. Press **See the result**. It has the comparison table, the verdicts worth reconsidering, the best table that a search finds at your prices, and the best prices for your table.

Every change can be undone. To keep the study or pass it to a cofounder, press **Save a file** under Interviews.

## What's proved, and what's only tested

The rules behind the figures are proved for every study, whenever the code returns an answer. What's drawn is only tested, and so is reading what you paste. So a need that's misread gives wrong figures with every proof still true.

| | Proved | Only tested |
|-|-|-|
| **Plans** | A dearer plan includes all that a cheaper one does. The table, the board and the queue agree with the verdicts. | |
| **Choices** | Everyone chooses by rule 2, from the verdicts so far. Revenue is the sum of their plans' prices. The ladder has everyone once, by budget. | The reasons that are given |
| **Uncertainty** | However the rest is decided, revenue ends inside its range. A choice, a count or a plan's takings that's called settled stays so. With the queue empty, all are settled. | That the page marks what's uncertain |
| **Moves** | Within a study, everyone whose choice changed is listed once, under the way they went, and nobody else. | The wording, and who's compared when a study is replaced |
| **The queue** | It has each undecided feature once, in the order given below. | Which way a card says it leans |
| **Presses** | A press on the table switches its cell by the rule below, and changes no other feature, price or interview. | That the cell on the screen does so |
| **Suggestions** | Each earns what it says. One is left out only for one as good for the same feature, or for four as good. | That a tie goes to more customers |
| **The best table** | It earns what it says, and no less than yours. If the search finishes, no table earns more. | That the example's search finishes |
| **Cautious revenue** | It's exact, ends inside its range, and is never more than revenue as stated. Just those who'd be lost are listed. | That the range is no wider than it has to be |
| **The best prices** | They're allowed, no allowed prices have more cautious revenue, and ties go by the rule below. The offer's figures and moves are what using it gives. | That they wait for an empty queue |
| **Typed needs** | A feature's name, alone in the field, gives that feature. The field only gains needs that were typed or picked, and Save takes just what it holds. | Where words are divided, and typing a key at a time |
| **Pasted notes** | Each line that was read ends up as a prospect, nobody else changes, and adding the lines again changes nothing. | Reading the text, leaving out a repeat among new lines, and the form's lists of names |
| **Edits** | An interview or a feature is saved as it was read from its form. Saving an interview changes nobody else's, and changing a feature changes no other's verdict. Setting the plans, the cushion or a tick changes nothing else. | The forms, and refusing a save because of another tab |
| **Names** | No edit leaves a name blank, or makes two plans or two features the same or newly alike. Every need is a listed feature, and nobody has one twice. | What counts as blank, the same or alike |

**Checked at run time.** A study from a file or from the browser, mended or not, is checked against the rules for names, needs, prices, ids and the cushion. It's only tested that a good file is accepted, that an older study's look-alike names open as they were, and that mending changes only names and repeated needs.

**Also only tested** are keys, focus, dragging, Undo, saving, two tabs, asking before work is dropped, the download, reading a typed cushion, how amounts and lists are written, and fitting a phone. Page tests read the figures back, and compare them with answers that were worked out by hand, or by a model that tries every table or every price. The largest studies that are tested have about 60 prospects and 40 features, or one prospect and 200 features.

**Not tested** are dark mode, a real screen reader, and any of the printout but its table. A switch of browser tabs is imitated by sending its events.

## The other rules

The brief, SPEC.md, left these open. They're grouped by what you're doing.

### Naming things

- **Every plan, feature and prospect has a name.** No two plans share one, nor two features, and nobody lists a need twice.
- **Names that look the same are one name.** Case and the spaces around a name don't count. In a name that's typed or pasted, a run of spaces of any kind is one space, and a zero-width space is nothing.
- **An older study may have two names that only look alike.** It keeps both, and a form keeps a name that you leave alone. There, a need in the interview form is the feature that's spelled exactly so. A pasted one is the plainly spaced feature, or else the first that looks like it.
- **The forms limit a name** to 60 characters, or 24 for a plan. Pasted notes and files aren't checked, and a long name wraps.

### Listing needs

These rules are for the needs field and for pasted notes alike.

- **If all that's in the field, or all of a cell, is a feature's name, it's that feature.** So is a cell that repeats a heading.
- **Otherwise commas, semicolons and line breaks divide needs.** In the field tabs do too, but nothing is divided between double quotes, which stay in the name.
- **A comma with a digit before it and exactly three after it doesn't end a need or a heading,** as in `Up to 1,000 users`. `Tier 1,200 seats` is one need too, so put a space after a comma that divides. This doesn't apply to a budget.
- **Any other name with a comma or a semicolon can be cut.** `Roles, teams and groups` becomes two needs if it's new, if it shares the field or a cell with another need, or if it's in a pasted line that's divided by commas. Add it as a feature first, and then type it or pick it.

### Filling in an interview

- **Enter takes what's typed in the needs field,** as the feature of that name or else as a new one, whose chip says "new". With nothing typed or shaded, it saves the form.
- **A suggestion is taken only by a click or a tap, or by the arrows and then Enter.** None is shaded before that.
- **A typed comma or semicolon makes a chip at once,** unless it may turn out to be in a number or a feature's name.
- **Half-typed words stay in the field** while you're in another tab or window, and count as a change to the form. Save, or moving elsewhere in the form, takes them as a need.
- **A click on a chip, or Backspace, puts it back in the field** to be corrected, and Escape puts it back as it was.

### Pasting notes

- **An amount is read exactly, or its line is refused.** A point marks cents, and a comma marks thousands only in a spreadsheet's cell. So `Ada,50,2FA` needs a space before `2FA`. A grid's 1 or 0 needs none, so under a heading `Ada,49,1` is $49 and a tick.
- **Notes can be a grid.** A row of headings comes first, and starts with Name, Prospect, Customer, Company or Who. A cell after the budget is then read as follows, in any case, and even if a feature has its name.

  | The cell | What it means |
  |-|-|
  | Yes, Y, x, TRUE, ✓, ✔, ✅ or 1 | The feature that heads its column. With no heading above it, the line is refused. |
  | No, N, FALSE, ✗, ❌, -, –, —, 0, none or N/A | Nothing. With no heading above it, the line is refused. |
  | Other symbols with no letter or digit, such as `?` | The line is refused, whatever the heading. |

  Any other cell is a list of needs, so leave out a column of remarks.
- **A line that repeats someone is left out.** That's one whose name, budget and needs all match someone in the study or an earlier line, whatever their case or the order of the needs. A line that shares only a name is added. The form names both kinds before anything is added. The interview form can add anyone.
- **Notes can be misread.** The second column is the budget, whatever its heading. A Total row is read as a prospect. A first line that starts like headings and has no readable amount is skipped. A soft line break or an unclosed quotation mark can join lines.

### Placing features

Give the top card to a plan with a click or the keys 1, 2 and 3. Each button says who it would move. Drag a feature between plans to change your mind, and use a plan's pencil to try another price.

- **Each plan costs more than the one below it.** The first may be free.
- **The features that best separate big spenders from the rest come first.** That goes by the gap between the shares of each half that need a feature, in either direction. In a tie, the one that more big spenders need goes first. Those that you put off come last, in turn.
- **Big spenders are the upper half by budget,** or as near to half as equal budgets allow. Someone who's exactly in the middle counts as big.
- **A likely choice counts only the verdicts so far.** An undecided need moves nobody, so everyone starts on the cheapest plan if they can afford it. Placing a feature can lift people or lose them. They move down, or come back, when a verdict or a price is changed.
- **Someone has moved** if their choice differs before and after a change. When a file or the example takes a study's place, only those who have the same name and id in both are compared.
- **Everyone who'd move is named** in a suggestion, the best table's changes, the offer of prices and the form for prices. Other lists of moves are cut short past four, as in "Ada, Bo, Cy and 2 others".

### Reading the figures

- **Revenue is a month's, in dollars, from these prospects alone.** It assumes that they do what they said.
- **Uncertain revenue is a range,** with a dashed line under it and stripes on the bar. It adds up each prospect's own worst and best. Each of those can happen, but no single table may reach either end. It's one figure only if its ends are equal.
- **The bar's full length is the top of the range before any verdict.** What the verdicts have put out of reach is gray. The legend gives it no figure, since no table may have been able to earn it.
- **A plan's own takings, its price times its customers, are shown only once nobody could still move,** into any plan or out of it. Until then every count of customers is marked too, as in "7 likely at $29" and "1 of 12 so far".
- **If the cheapest plan is over someone's budget, that's the reason given** for losing them, whatever they need.
- **A verdict is worth reconsidering** if moving that one feature earns more, or wins customers at no cost. If none does, the page shows the cheapest changes that would lift someone or bring them back. It shows one for a feature and four at most, best first, and none until the queue is empty.

### Pressing the table

- **Each cell under a plan is a switch.** A dash or stripes gives the feature to that plan, and so to those above it. A tick takes it from that plan, and so from those below it. A feature that's then in no plan goes back in the queue.
- **A press is a verdict like any other.** It's saved, is one Undo step, and changes no other verdict, no price and no interview. The feature comes last among those that its new plan adds, as it does from the board's menu.
- **A double click or tap is one press,** and so is a key that's held down.
- **The focus stays with the same feature and plan** when the row moves. The page scrolls after it for a key, and stays where it is for a click or a tap.
- **From the first press until you leave Result, Queue's line of news is under the table,** or at the foot of the window while the table runs on below it. It follows every later change, such as Undo.
- **A screen reader hears a switch** such as "Audit log in Team", on or off. Stripes are off, and add "undecided".
- **The printout has the marks,** but neither the news nor the line about pressing.

### Finding the best prices

- **The cushion** is a whole percentage from 0 to 50. It's set when you press Enter or leave its field, and may be typed with a % sign. Anything else is refused with a message, and the field goes back to the study's cushion.
- **Cautious revenue** is what you'd earn if every budget were lower by exactly the cushion. The panel gives it for today's prices, and names every customer you'd lose. The form for prices gives it for the prices being tried, as a range if it depends on undecided features. Everything else goes by the budgets as stated.
- **Ticking "Keep this price" binds only the search.** You can still type another price, which is then the kept one.
- **The search allows only some prices.** A kept plan has today's price. Any other has today's, or a whole number of dollars from 0 to 1,000,000. Each plan costs more than the one below, and by at least a quarter of that one's price, unless both are kept.
- **The best prices** are the allowed ones with the most cautious revenue, with every verdict as it is. A tie goes to the most customers at the cushioned budgets, and then to the price that's nearest today's, or the lower of two as near, from the cheapest plan up.
- **They're offered only if they have more cautious revenue than today's,** even when today's aren't allowed. The offer's customers and moves go by the stated budgets, and revenue as stated may fall. "Use these prices" sets all three in one Undo step, and changes nothing else. If pressing it is what sets a new cushion, it only shows the new offer.
- **The panel has no figures until the queue is empty,** but the cushion and the ticks can be set at any time, even in a blank study. They belong to the study, and each change to them is one Undo step. The example, a blank study and one that was saved without them have 10% and nothing kept.

### Keeping your work

- **A saved file is the safe copy, and the browser's is a convenience.** A browser that's killed can lose its last minute of saves. A copy that can't be read is set aside under the key "study.unread" at the next change, and the page has no way to hand it back.
- **The page asks before it replaces anything that you typed:** an interview, a feature, a plan's name or price, or a cushion or tick that you've set. Verdicts on the example are only practice, and go without a question. It also asks before Escape or a reload drops a form that you've changed.
- **A file isn't opened** if a name is blank, two plans or two features share one, or a need is listed twice. Nor is one with a bad cushion, or with too few ids left to give.
- **The browser's own copy is mended** if its names or needs are wrong in those ways. A second "SSO" becomes "SSO 2", a blank name "Unnamed plan", and so on. An id that's put off but isn't a feature's is dropped, from a file too.

### Using several tabs

- **Tabs share one study,** and a change in another tab ends Undo.
- **A tab that was asleep catches up at the next press.** It drops that press if it was a verdict, a putting off, a change in "Best prices", Undo or Redo.
- **A form isn't saved if another tab has changed what it was showing,** and it stays open. That includes a need that was a feature when it was entered, and has since been renamed or removed. Words that are still in the field count from when they were typed. Pasted notes are refused once, and then show what they'd add now.

## Limits

Those on names, commas, pasting, saving and tabs are with their rules above. These are the rest.

- **The search for the best table can stop short** from about 25 prospects and 20 features. The page then says "the best table that was found".
- **Result may take seconds with hundreds of prospects,** to open and after each change.
- **On a phone, a very long price is clipped in the table's heading,** as $12,999.99 is.
- **The printout has prospects' names and budgets.**
- **High contrast hides dashes and stripes.**

## The code

    stet test       # runs the tests, some of them in Chromium
    stet prove      # proves the claims
    stet release    # writes the site to site/dist

Everything below is in site/src.

- **rules/** has plain functions, with their claims and tests. The claims say in full what's proved. They write out choices, payments, the queue's measure and the rules for prices a second time, without the code's helpers, so that one slip can't change both.
  - Start with plans.stet, choice.stet and forecast.stet.
  - table_search.stet finds the best table. price_offer.stet states the rules for the best prices, and price_search.stet finds them.
  - Pasted text goes through pasted_rows.stet, pasted.stet and intake.stet. The needs field is in needs.stet. Both ways in share dividing.stet, and entered.stet catches a need that another tab has changed.
- **session.stet** holds the open study, and every change goes through it.
- **views/** draws it, with the tests and any style sheet beside each view. views/helpers.tests has what the page tests share.
- **Four files of tests span several views.** model.tests compares the page with the model, forms.tests has what every form must do, look_alikes.tests has what each does with names, and entering_needs.tests tries each way to enter a need.

The page uses Stet's look, data table, sortable board, undo, file button, icons, dialogs, toasts, tabs, menus, tooltips, shortcuts and Combobox. It leaves some other parts out.

- The needs field draws its own chips, since MultiSelect gives Enter to its first suggestion and cuts a name at any comma, and can't be told not to.
- A token isn't an `avatar`, whose color comes from a name, because its color here says which plan someone takes.
- A press's news isn't a toast, since those pile up over the cells, go in seconds, and would outlast an Undo.
- The cells aren't in the data table's `grid`, where Enter opens an editor and Space ticks a row.
- The ladder and the revenue bar are drawn by hand, since there's no part for charts.
