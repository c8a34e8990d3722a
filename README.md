# Small Villages Win Everything

One tiny village wins the county raffle suspiciously often. This page melts the league table into a funnel, and shows why the smallest places so often come both first and last.

It's written in Stet, whose pages are experimental. It has only been tried in Chromium.

    stet run --watch    # serves it at http://127.0.0.1:8080, and needs Node 22.15 or later
    stet test           # the page tests need Chromium
    stet prove
    stet release        # writes the site to site/dist

## Using it

1. **Ranking** is the league table, as a newspaper would print it.
2. **Funnel** plots rate against size. The glow is the range that luck gives each size, at 95% or 99.8%. A place above it turns gold, and one below it turns rose.
3. **Replay** plays imaginary years, in which every try has the same chance.
4. **Trophies** counts who came first and last in a thousand of those years.
5. **Track record** is there when a table has two years or more. It draws every place against every year, and plays 1,000 imaginary runs of those years, to see whether the top place wins more often than luck allows.

Point at a dot, tap it or use the arrow keys to see its odds. The four examples are made up. For your own, press **Use your numbers**, and paste or open lines such as `Little Wickle, 10, 3`, with or without headings. A spreadsheet may have more columns, and you choose which are Place, Tries, Successes and, if there is one, Year. The successes may be percentages, as in `Ely, 12, 75%`, and the form works out the counts. A table with years opens on **All years**, which sums each place's counts, and you can choose one year instead. You can also add and edit places one at a time, under the picture. Tables are kept in your browser, and **Share** copies a link that holds the whole table.

## Its rules

**Every count stays with its own place and year. All years is exactly their sum, and editing one year never changes another.**
- Proved: in All years, each place's tries and successes are exactly the sums of its own years. Adding, editing or removing a place makes just that change in its year, and leaves every other year's places as they were. One that's refused changes nothing. No table has an empty year, over 20 years, or a mix of places with and without years.
- Proved of reading: each line becomes a place in its own year, as described below.
- Checked at every change, and when a saved table is read: the limits on places and tries over all the years.
- Only tested: that a good edit is accepted, that the form passes on the year that it names, and that saves, links, Undo and "Edit as text" keep every year.

**Each year, real or replayed, is ranked and judged by its own tries and its own overall rate.**
- Proved of the track record: a place is first or last just when nobody in that year beats it, or it beats nobody. It's judged by the range for its tries in that year, at that year's rate, and is absent just when the year has no line for it.
- Proved of the runs: each replays every real year once, with that year's places, tries and overall rate.
- Only tested: that the four steps are given the year that's chosen. From there on, the rules below apply to it.

**The track record is a true count of the real years and of the runs played.**
- Proved: it has every year and every place, each place's firsts are the years in which nobody beat it, and the places are in the order given below. The two counts are exactly the runs in which the top place, or any place, got at least the top place's real firsts. The finding follows from those counts, and exactly 5% is enough.
- Only tested: that 1,000 runs are played for the table that's open, the story's words and percentages, and what the picture and the card show, including which cells are gold or rose.

**Each replay keeps every place's tries, and its successes are whole numbers within that limit.**
- Proved, for any table and any number of years. It's also proved that each year is drawn afresh from the real table, and is given that table's rate.
- Only tested: turning that rate into a float, and that the draws are random, with the right odds, even for the rarest successes and failures.

**A place is highlighted only when it lies outside the chance range for its own size.** The range comes from the binomial distribution, at the whole table's rate. A result is outside if luck goes that far, in that direction, in under 1 year in 40, or 1 in 1,000 for 99.8%. The odds are rounded, so there's a margin, on one side only: a result whose chance is under that limit by less than **2 in a billion** may be called "Within luck".
- Proved of the range: each place gets the one for its own size, at exactly the table's successes over its tries, and a result is called above or below just when it's past that end. By the page's own odds, the range leaves out exactly the results that are under the limit by over 1 in a billion, which have at most 5% or 0.2% of those odds.
- Proved of the funnel: it's cut at every place's own size, at the same rate and level as that place's verdict. There it holds just the results that are in the place's range, though its edge is smoothed.
- Proved of the dots: in a real year or an imaginary one, each is judged by its own place's range, on the score that it's sent to. It glows only once it has landed, and only if that score is outside. When it comes to rest there, it's fully lit. None glows in Ranking, Trophies or Track record.
- Proved of the painting: only a glowing dot gets a halo. A halo or a dot's name is given gold just when its place is above, and rose just when it's below.
- Checked on every call: that the imaginary years in the picture belong to the table that's shown, and that a result is judged by a range of its own size.
- Only tested: that the page's odds are near enough to the true ones for that margin to cover the difference. This is tried on the closest calls, for places of any size with up to 150 successes or failures.
- Only tested: each position in pixels. So is what the canvas, the card and the table finally show. The steps above are proved one by one, and it's only tested that the page hands each one's answer to the next.

**In Funnel, every real dot is on the plot, at its true rate.**
- Proved: however the rate axis is fitted, it holds every place's real rate. Each dot is sent to the point for its own real score.
- Only tested: turning a score into a rate and then into pixels, when the axis is fitted, and how the glow is cut.

**Equal fractions always share a rank.**
- Proved, and so is that a larger fraction always ranks ahead, and that a place is marked as tied just when another has an equal fraction. It's also proved that a place comes first just when nobody beats it, and last just when it beats nobody.
- Only tested: printing the rank and its equals sign.

**The trophies are a true count of the years that were played.**
- Proved: each place has a trophy for every year in which it came first or last, and for no other. The year that Replay plots is the last one that was counted. The small places are just those described below, and their counts of tries, firsts and lasts are exact.
- Only tested: turning those counts into percentages and bars.

**The story is true of the table that's open.**
- Proved: it says that nobody is the small one, or that it takes a mix of sizes, only when all the sizes are equal.
- Only tested: its other sentences. Who it calls first, last, lucky or outside is compared with a plain model, on 729 small tables.

**Reading a table never loses a place, or swaps its counts, without saying so.**
- Proved: if a table is accepted, each of its lines but the headings and the totals has become a place in its own year, in order, with the name and counts that are in its chosen columns, or worked out from its percentage. Only the first line can be the headings. Only a year's last can be a total, and only if its tries are the sum of that year's places, as its successes must be too unless they're percentages. The reader for links leaves out no total. No guess overrules the columns or the headings that it's told. The reading reports each total, a swap of the columns, and a first line that was left out by a guess, unless that begins with `Place`. Reading a count never panics.
- Only tested: splitting the text into lines and cells, telling headings from a place, which names mark a total, that a total is always spotted, finding the digits in a count, that the chosen columns differ, which line a refusal names, that the form passes on your choices and shows what's reported, that links use their own reader, and that a good table is accepted.

**A count that comes from a percentage is the nearest whole number to exactly that share of its own line's tries, and the form says so.**
- Proved: if a table of percentages is accepted, every place's successes are that number, and an exact half has gone up. 0% gives none, 100% gives all, and the arithmetic can't overflow. Percentages are read just when the reading says so, and then the form's list of remarks begins by saying it. No guess overrules the tick box, and the reader for links takes only counts.
- Only tested: taking the % off a cell, which cells are accepted or refused, when the box ticks itself, that it doesn't for the page's own counts, and that the form passes on the box and shows its remarks.

**A form changes only what it showed, unless you agree.**
- Proved: changing or removing a place is refused unless it's still just as its editor saw it, and leaves the other places alone.
- Only tested: that the form passes on what it showed, and that the text form asks before it replaces a newer table.

**Reset asks before it empties your own table.**
- Proved: nothing on the page resets that table until a question has been answered with a yes.
- Only tested: that the button goes through that step, that it's the right question, and that Reset acts at once on the other tables.

Everything else is only tested, including which outliers are named, saving, undo and redo, links, and asking before typing is lost. Apart from reading a count and rounding a share, the proofs don't show that the code never panics, and they assume that the calls which a claim makes return. Those about painting and Reset rely on Stet's experimental model of a page.

## Choices and limits

- A table has up to 1,000 places with different names, and each has from 1 to 2,000,000,000 tries. `Ely` and `ely` are different names.
- It may have up to 20 years. A year is any label that isn't blank, and years sort as text, so `10` comes before `9`, and capitals before small letters. A place may miss years, but has one line at most in each, and the limit on its tries is for all of them together. A year disappears with its last place.
- Choosing a year starts the imaginary years afresh, and isn't a change to undo. Adding, editing and removing act on one year, and under All years the page asks which. A new year is added as text. Saving the text form goes back to All years, and so does undoing a change to some other year than the one that's shown.
- Track record lists places by most firsts, then fewest tries altogether, then name. Luck explains the top place's firsts if it gets as many in 5% of the runs or more. Luck struggles if even some place does in under 5%. Otherwise it's rare for this place, but not for somebody. A place that's alone in a year is both first and last. A long picture folds its end, and any place's record can be found by name, beside it.
- Every table gets the binomial odds, which are added up one result at a time, so the very largest are slow. A thousand places of 2 million tries open in a few seconds. At 2 billion each, the page freezes for up to a minute, and again at each edit, change of level or reload. With 20 years of 1,000 places, the text form takes about a second over each key, and the runs take about 20 seconds, during which the page answers.
- Tables are in the browser's ordinary storage. A killed browser can lose the last minute's changes, and two tabs that save within milliseconds can lose one. Undo is forgotten at a reload, or when another tab saves. There's room for about 5 MB, and the page says if a save fails. The largest table takes about a third of that, or twice as much if it came by a link. Its link is over a megabyte long, which some browsers and most messengers won't take.
- After two places share second, the next is fourth. A tie for first or last gives each place the trophy.
- Rates are printed rounded, so two that read the same may have different ranks.
- "Highlighted" means the gold or rose glow. Any dot may get a plain name, or a ring while it's picked.
- The "small places" are the smallest third, along with any others of the same size. A place of the largest size is never one of them.
- The table under the picture always has the real results, and on a phone each row is a card. Changing a number starts the imaginary years afresh.
- The rate axis holds the whole glow. But in Funnel, if the real dots and the largest place's range span something, and it's under a third of that axis, the axis is fitted to them with a margin of 6%, and the glow runs off the plot.
- A freak year that's off the plot is drawn at its edge, with an arrowhead. A long ranking folds its middle.
- When the plot can't name every outlier, it prefers those that luck is least likely to give.
- Pasted text has three or more columns, as many on every line, and the form names those that it ignores. Four with the second headed Year begin as Place, Year, Tries, Successes. For any other table of over three, nothing is chosen for you. No guess overrules a choice. Choices last while the form is open, for any text with the same number of columns. A heading with no letters gets a word, as in `Tries 2024`.
- With three columns the tries come first, unless the table only makes sense the other way round, and then the form says so. If only the last column is marked with %, it isn't taken for the tries unless you untick percentages.
- With three columns, the first line is taken for the headings if both of its counts are words, and the form says when it has guessed so. If they could be miswritten counts, such as `1e3, 1e2`, `10 tickets, 3 prizes` or `n/a, n/a`, the line is refused, unless it begins with `Place` or you say that it's the headings.
- While **The successes are percentages** is ticked, every cell in that column, even a total's, must be from 0 to 100, with up to six decimals after a point. Its % is optional, and may follow a space. `.5` and `5.` will do, but a sign won't. A line's successes are that share of its tries, to the nearest whole number, and an exact half goes up. Only the counts are kept, under the heading as it was written. Links, and the form for one place, take counts only.
- Until you tick or untick that box, it's ticked if the Successes column's heading has a % in it, or one of its cells ends in %. But the page writes its own table as counts, so in "Edit as text" a heading that it wrote doesn't tick the box, until you paste, type or open another table in its place.
- The text form leaves out the last line, or each year's last, and says so, if it's named Total, Totals or Grand total, in any capitals, and both counts are exactly the sums of that year's places above it. With percentages, only its tries need be. That line counts toward no limit. Saved tables and links keep every place, but the rule applies again if you edit one as text.
- A quoted cell may have a line break in it. If it has two separators as well, it's refused, since stray quotes have probably run two places together.
- A link opens as "Shared with you", in place of the last one, and leaves your own table alone. It asks first if you've changed the last one, and Reset goes back to the link's numbers. Any other question that's up is declined, and an open form keeps its typing.
- Cancel discards what's typed in a form. Escape, a click outside, opening a file and leaving the page all ask first.
- If your device asks for less motion, nothing flies, and the replay waits for Play.

## The code

In site/src, rules/ has the rules and their claims, picture/ lays out and paints the canvas, state/ has what the page remembers, and views/ has the markup. story.stet writes the words beside the picture.

It uses Stet's look, data table, tabs, menus, combobox, dialogs, toasts, uploads, icons and undo. These parts were left out:
- The data table's grid edits one cell at a time, where a form can change tries and successes together, and suits a phone.
- The choices of column are the browser's own selects, since their options are a few plain words.
- Tooltips belong to elements, and a dot on a canvas isn't one.
- Shortcuts are for the whole page, and these few keys belong to the canvas.
- Zoomable would only magnify the canvas's pixels, and the axes already fit the data.
