# Small Villages Win Everything

One tiny village wins the county raffle suspiciously often. This page melts the league table into a funnel, and shows why the smallest places so often come both first and last.

It's written in Stet, whose pages are experimental. It has only been tried in Chromium.

    stet run --watch    # serves it at http://127.0.0.1:8080, and needs Node 22.15 or later
    stet test           # the page tests need Chromium
    stet prove
    stet release        # writes the site to site/dist

## Using it

1. **Ranking** is the league table, as a newspaper would print it.
2. **Funnel** plots rate against size. The glow is the range that luck gives each size, at 95% or 99.8%. A place above it turns gold, and one below it turns rose.
3. **Replay** plays imaginary years, in which every try has the same chance.
4. **Trophies** counts who came first and last in a thousand of those years.

Point at a dot, tap it or use the arrow keys to see its odds. The three examples are made up. For your own, press **Use your numbers**, and paste or open lines such as `Little Wickle, 10, 3`, with or without headings. You can also add and edit places one at a time, under the picture. Tables are kept in your browser, and **Share** copies a link that holds the whole table.

## Its rules

**Each replay keeps every place's tries, and its successes are whole numbers within that limit.**
- Proved, for any table and any number of years.
- Only tested: that the draws are random, with the right odds.

**A place is highlighted only when it lies outside the chance range for its own size.** The range comes from the binomial distribution, at the whole table's rate. A result is outside if luck goes that far, in that direction, in under 1 year in 40, or 1 in 1,000 for 99.8%.
- Proved: each place gets the range for its own size, and a result is called outside just when it's past one of its ends. The range leaves out exactly the rare results, which have at most 5% or 0.2% of the odds. Smoothing the funnel's edge moves no possible result across it.
- Checked on every call: that an imaginary result is judged by a range of its own size.
- Only tested: the overall rate and the odds themselves, which are worked out in floating point, and that the canvas and the table color each place by its verdict.

**Equal fractions always share a rank.**
- Proved, and so is that a larger fraction always ranks ahead. It's also proved that a place comes first just when nobody beats it, and last just when it beats nobody.

Everything else is only tested, including the drawing, the story's words and figures, the count of trophies, reading a table, saving, undo and links. The proofs don't show that the code never panics.

## Choices that the brief left open

- A table has up to 1,000 places with different names, and each has from 1 to 2,000,000,000 tries.
- After two places share second, the next is fourth. A tie for first or last gives each place the trophy.
- "Highlighted" means the gold or rose glow. Any dot may get a plain name, or a ring while it's picked.
- The "small places" are the smallest third, along with any others of the same size. A place of the largest size is never one of them.
- The table under the picture always has the real results. Changing a number starts the imaginary years afresh.
- A freak year that's off the plot is drawn at its edge, with an arrowhead. A long ranking folds its middle.
- In pasted text the tries come first, unless the table only makes sense the other way round.
- The first line is the headings if both of its counts are words, and the form says when it has guessed so. If they could be miswritten counts, such as `1e3, 1e2`, `10 tickets, 3 prizes` or `n/a, n/a`, the line is refused, unless it begins with `Place`.
- A link opens as "Shared with you", in place of the last one, and leaves your own table alone.
- If your device asks for less motion, nothing flies, and the replay waits for Play.

## The code

In site/src, rules/ has the rules and their claims, picture/ lays out and paints the canvas, state/ has what the page remembers, and views/ has the markup. story.stet writes the words beside the picture.

It uses Stet's look, data table, tabs, menus, dialogs, toasts, uploads, icons and undo. These parts were left out:
- The data table's grid edits one cell at a time, where a form can change tries and successes together, and suits a phone.
- Tooltips belong to elements, and a dot on a canvas isn't one.
- Shortcuts are for the whole page, and these few keys belong to the canvas.
- Zoomable would only magnify the canvas's pixels, and the axes already fit the data.
