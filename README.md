# Which Plan Gets It

A page for deciding which features go in which of three price plans. It deals the features one at a time, and shows which of the customers you interviewed would move up, move down or walk away. It opens on a made-up example, has no server, and keeps your work in the browser.

1. **Interviews.** Write down what each prospect needs and the most they'd pay, or paste lines such as `Ada, 250, Single sign-on, Audit log`. Save the study as a file to pass it to a cofounder.
2. **Queue.** Give the top card to a plan, with a click or the keys 1, 2 and 3. Each button says who it would move. Drag a feature between plans to change your mind, and use a plan's pencil to try another price. Every change can be undone.
3. **Result.** Read the comparison table, its revenue, the verdicts worth reconsidering, and the best table that a search finds at your prices.

To run it, you need Stet and Node 22.15 or later. Stet's pages are experimental, and this one has only been tried in Chromium.

    stet run --watch    # serves it at http://127.0.0.1:8080
    stet test           # runs the tests, some of them in Chromium
    stet prove          # proves the claims
    stet release        # writes the site to site/dist

## The rules

- A higher plan always includes everything in the plans below it.
- Each prospect takes the cheapest affordable plan that meets all their needs, or none.
- Revenue that depends on undecided features is always shown as uncertain: a range with a dashed line under it, and stripes on the bar.

The brief left these open, and this is how they were decided.

- **A likely choice counts only the verdicts so far.** An undecided need moves nobody, so everyone starts on the cheapest plan if they can afford it. Placing a feature can lift people or lose them. They move down, or come back, when a verdict or a price is changed.
- **Big spenders are the upper half by budget,** or as near to half as equal budgets allow. A feature separates them from the rest by the gap between the shares of each half that need it, in either direction. In a tie, the one that more big spenders need goes first.
- **The range is a pair of bounds.** It adds up each prospect's own worst and best, so no single table may reach either end.
- **Expected revenue is a month's, in dollars, from these prospects alone.** It assumes that they do what they said.
- **Each plan costs more than the one below it.** The first may be free.
- **A verdict is worth reconsidering** if moving that one feature earns more, or wins customers at no cost. If none does, the page shows the cheapest changes that would lift someone or bring them back. It shows four at most, and none until the queue is empty.

## What's proved

These hold for every study, whenever the code returns an answer. The claims are in site/src/rules. They share with the code the small helpers that look up a price, add up what's paid and write an amount, which are only tested.

- Whatever a plan includes, every dearer plan includes too. The comparison has a row for every feature, and its ticks follow the verdicts.
- Once a prospect's needs are decided, they take the cheapest plan that they can afford and that has them all, and walk away only if there's none. Even before that, nobody is counted at more than their budget.
- However the remaining features are decided, revenue ends inside the forecast range, and a prospect who's called settled doesn't move. The forecast is written as one figure only if its ends are equal, and they are once the queue is empty.
- The queue holds each undecided feature once. Apart from those that you put off, they're in order of how well they separate. The measure of that, and the line between big and small spenders, are only tested.
- Placing a feature changes no other verdict. No edit leaves a prospect needing a feature that isn't listed, and a saved study is checked for that each time it's read.
- Each suggested change earns what it says, they're ranked by that, and no feature whose move would earn more is left out of the ranking.
- The best table earns what it says, and no less than yours. If the search finishes, no table earns more. A large study can run out of steps, and the page then says "the best table that was found". Turning that table into a list of changes is only tested.

## What's only tested

No claim covers what's drawn, so page tests read back the figures, lists and the ladder, and compare them with answers that were worked out separately. That includes showing a range wherever revenue is uncertain. Also only tested are who's said to move and why, each plan's own takings, reading pasted notes, the download, the forms, keys, dragging, undo, saving, two tabs, and fitting a phone. The largest study that's tested has 60 prospects and 40 features. Printing and dark mode have no tests.

## The code

- site/src/rules has plain functions, with their claims and tests. Start with plans.stet, choice.stet and forecast.stet.
- site/src/session.stet holds the open study, and every change goes through it.
- site/src/views draws it, with a style sheet beside each file that needs one.

The page uses Stet's look, data table, sortable board, undo, file button, icons, dialogs, toasts, tabs, menus, tooltips, shortcuts and MultiSelect. It leaves out `avatar`, whose color comes from a name, because a token's color here says which plan someone takes. The ladder and the revenue bar are drawn by hand, since there's no part for charts.
