# Small Villages Win Everything

One tiny village wins the county raffle suspiciously often. This page melts the league table into a funnel, and shows why the smallest places so often come both first and last.

It's written in Stet, whose pages are experimental. It has only been tried in Chromium.

    stet run --watch    # serves it at http://127.0.0.1:8080, and needs Node 22.15 or later
    stet test           # the page tests need Chromium
    stet prove
    stet release        # writes the site to site/dist

## Using it

1. **Ranking** is the league table, as a newspaper would print it.
2. **Funnel** plots rate against size. The glow is the range that luck gives each size, at 95% or 99.8%. A place above it turns gold, and one below it turns rose.
3. **Replay** plays imaginary years, in which every try has the same chance.
4. **Trophies** counts who came first and last in a thousand of those years.
5. **Track record** is there when a table has two years or more. It draws every place against every year, and plays 1,000 imaginary runs of those years, to see whether the top place wins more often than luck allows.

Point at a dot, tap it or use the arrow keys to see its odds. The four examples are made up. For your own, press **Use your numbers**, and paste or open lines such as `Little Wickle, 10, 3`, with or without headings. A spreadsheet may have more columns, and you choose which are Place, Tries, Successes and, if there is one, Year. The successes may be percentages, as in `Ely, 12, 75%`, and the form works out the counts. A table with years opens on **All years**, which sums each place's counts, and you can choose one year instead. You can also add and edit places one at a time, under the picture. Tables are kept in your browser, and **Share** copies a link that holds the whole table.

## Its rules

**Proved** holds for every table. **Checked** means that the page tests it as it runs, and **only tested** that it has been tried on examples.

The proofs are about the page's separate steps, such as reading a table, ranking it and placing its dots. So for every rule below, these are only tested:
- That the forms pass on just what you typed and chose, and that each step's answer reaches the next.
- What you finally see: the words, percentages, colors and positions on the canvas, in the cards and in the table.
- That a good table or edit is accepted, and that the page doesn't crash or hang. The proofs say what's true of an answer when there is one.

**Every count stays with its own place and year. All years is exactly their sum, and editing one year never changes another.**
- Proved: in All years, each place's tries and successes are exactly the sums of its own years. Adding, editing or removing one place makes just that change, in just its year, and a change that's refused alters nothing. No table has an empty year, over 20 years, or a mix of places with and without years.
- Checked at every change, and when a saved table is read: the limits on places and tries over all the years.
- Only tested: that saves, links, Undo and "Edit as text" keep every year and every count.

**Each year, real or replayed, is ranked and judged by its own tries and its own overall rate.**
- Proved of the track record: a place is first just when nobody beats it that year, last just when it beats nobody, and absent just when it has no line. It's judged by the range for its tries in that year, at that year's rate.
- Proved of the runs: each replays every real year once, with that year's places, tries and overall rate.
- Only tested: that the other four steps use the year that you chose.

**The track record is a true count of the real years and of the runs played.**
- Proved: it has every year and every place, with each place's true number of firsts, in the order given below. It counts exactly the runs in which the top place matched or beat its real firsts, and those in which any place did. Whether luck explains the record follows from those two counts.
- Only tested: that 1,000 runs are played, for the table that's open, and counting the years in which the top place was above its range.

**Each replay keeps every place's tries, and its successes are whole numbers within that limit.**
- Proved, for any number of years. So is that each year is drawn afresh from the real table.
- Only tested: that the draws are random, and follow the table's rate, even when successes or failures are very rare.

**A place is highlighted only when it lies outside the chance range for its own size.** The range comes from the binomial distribution, at the whole table's rate. A result is outside if luck goes that far, in that direction, in under 1 year in 40, or 1 in 1,000 for 99.8%. The odds are rounded, so a result whose chance is under that limit by less than **2 in a billion** may be called "Within luck".
- Only tested: that the page works out the binomial odds rightly, to within that margin. This is tried on the closest calls, for places of any size with up to 150 successes or failures. The proofs below take those odds as given.
- Proved of the range: each place gets the one for its own size, at exactly the table's rate. It leaves out just the results that are rarer than the limit, apart from that margin, and they have at most 5% or 0.2% of the odds. A result is called above or below just when it's past that end.
- Proved of the funnel: at each place's size, it holds just the results that are in that place's range, though its edge is smoothed.
- Proved of the dots: in a real year or an imaginary one, a dot glows only once it has landed, and only if its result is outside its own place's range. At rest, every such dot is fully lit. None glows in Ranking, Trophies or Track record.
- Proved of the colors: only a glowing dot gets a halo. A halo or a dot's name is given gold just when its place is above, and rose just when it's below. The gold and rose cells in Track record are only tested.
- Checked on every call: that the imaginary years in the picture belong to the table that's shown, and that a result is judged by a range of its own size.

**In Funnel, every real dot is on the plot, at its true rate.**
- Proved: the rate axis always holds every place's real rate, and each dot is placed by its own result.
- Only tested: turning a result into a rate and a position, when the axis zooms in on the real dots, and how the glow is then cut off.

**Equal fractions always share a rank.**
- Proved. So is that a larger fraction always ranks ahead, and that a place is marked as tied just when another has an equal fraction. A place comes first just when nobody beats it, and last just when it beats nobody.

**The trophies are a true count of the years that were played.**
- Proved: each place has a trophy for every year in which it came first or last, and for no other. The year that Replay plots is the last one that was counted. The small places are just those described below, and their counts of tries, firsts and lasts are exact.

**The story is true of the table that's open.**
- Proved of two sentences alone: it says that nobody is the small one, or that it takes a mix of sizes, only when all the sizes are equal.
- Only tested: all the rest. Who it calls first, last, lucky or outside is compared with a plain model, on 729 small tables.

**Pure luck earns Funnel's strongest headline about once in 40 tables at most, however many places there are.**
- Proved, with the odds taken as given: a place is marked as rare for anybody just when luck's chance of doing at least that well, times the number of places shown, is under 1 in 40, or 1 in 1,000 for 99.8%. A chance that's too close by the margin above isn't marked. A marked place is always above its range.
- Only tested: that the headline follows those marks, and how often it comes up, in fair tables of 2, 10 and 100 places.

**Reading a table never loses a place, or swaps its counts, without saying so.**
- Proved: once the text is split into lines and cells, every line becomes a place in its own year, with the name and numbers in its chosen columns. Just two kinds of line can be left out. The first may be the headings. A year's last may be its total, if its tries are that year's sum, and so are its successes unless they're percentages. A link never leaves out a total.
- Proved of the text form: no guess overrules your choice of columns or headings, and no year is called Total, Totals or Grand total. It keeps a note of each total that's left out, of a guess that the columns are swapped, and of a guess that the first line is the headings, unless that line begins with `Place`.
- Only tested: splitting the text, knowing those words in any capitals, tidying the spaces in a name, finding a count's digits, and which line a refusal names. So are the guesses themselves: which line is the headings or a total, and which column is which. So is that the form shows its notes.

**A count that comes from a percentage is the nearest whole number to exactly that share of its own line's tries, and the form says so.**
- Proved: while the box is ticked, every place's successes are that number, an exact half goes up, and the form's notes begin by saying that it read percentages. 0% gives none, and 100% gives all. No guess overrules your own tick or untick, and a link is always read as counts. Until you choose, a % in the Successes heading ticks the box.
- Only tested: reading the number in a cell, which cells are refused, and when a % in a cell ticks the box.

**Unless you tick the box or put a % in the heading, editing a saved table never changes a count that you didn't touch.**
- Proved: without one of those, the box isn't ticked while any cell of successes is a whole number. Each line is then read as the counts that it spells.
- Only tested: that the page's own text has those counts, and that a slip doesn't swap the columns. If you change both headings or delete them, a slip can swap a table in which every other place is at 100%, and the form then warns of it.

**No count is labelled with a %.**
- Checked whenever a table, a link or a save is read: neither of the page's two headings has a %.
- Only tested: what's left of the heading, and that it ends in "(count)" after percentages.

**A form changes only what it showed, unless you agree.**
- Proved: changing or removing a place is refused if it has changed since the form showed it, and leaves the other places alone.
- Only tested: that the text form asks before it replaces a newer table.

**Reset asks before it empties your own table.**
- Proved: the step that resets that table runs only after a question has been answered with a yes. This covers Reset alone. Undo, Remove and the text form can empty or replace the table without asking.
- Only tested: that the Reset button uses that step, that it's the right question, and that Reset acts at once on the other tables.

Everything else is only tested, including which outliers are named, saving, undo and redo, links, and asking before typing is lost. The proofs about colors and Reset rely on Stet's experimental model of a page.

## Choices and limits

- A table has up to 1,000 places with different names, and each has from 1 to 2,000,000,000 tries. `Ely` and `ely` are different names.
- It may have up to 20 years. A year is any label that isn't blank or a total, and years sort as text, so `10` comes before `9`, and capitals before small letters. A place may miss years, but has one line at most in each, and the limit on its tries is for all of them together. A year disappears with its last place.
- Choosing a year starts the imaginary years afresh, and isn't a change to undo. Adding, editing and removing act on one year, and under All years the page asks which. A new year is added as text. Saving the text form goes back to All years, and so does undoing a change to some other year than the one that's shown.
- Funnel says "Luck struggles to explain" a winner only if it's rare for anybody, as above. Any other winner above its range is rare for that place, but not for somebody, and is still gold. Winners that tie get the mildest headline that any of them earns, which names those that earn it. The headline allows for the number of places, but not for trying one year or table after another.
- Track record lists places by most firsts, then fewest tries altogether, then name. Luck explains the top place's firsts if it gets as many in 5% of the runs or more. Luck struggles if even some place does in under 5%. Otherwise it's rare for this place, but not for somebody. The runs count only firsts. So if the top place was above its range in any real year, at the level that's chosen, the story says in how many. It then says at most that luck explains the "firsts", and never that there's no sign of cheating. A place that's alone in a year is both first and last. A long picture folds its end, and any place's record can be found by name, beside it.
- Every table gets the binomial odds, which are added up one result at a time, so the very largest are slow. A thousand places of 2 million tries open in a few seconds. At 2 billion each, the page freezes for up to a minute, and again at each edit, change of level or reload. With 20 years of 1,000 places, the text form takes about a second over each key, and the runs take about 20 seconds, during which the page answers.
- Tables are in the browser's ordinary storage. A killed browser can lose the last minute's changes, and two tabs that save within milliseconds can lose one. Undo is forgotten at a reload, or when another tab saves. There's room for about 5 MB, and the page says if a save fails. The largest table takes about a third of that, or twice as much if it came by a link. Its link is over a megabyte long, which some browsers and most messengers won't take.
- After two places share second, the next is fourth. A tie for first or last gives each place the trophy.
- Rates are printed rounded, so two that read the same may have different ranks.
- "Highlighted" means the gold or rose glow. Any dot may get a plain name, or a ring while it's picked.
- The "small places" are the smallest third, along with any others of the same size. A place of the largest size is never one of them.
- The table under the picture always has the real results, and on a phone each row is a card. Changing a number starts the imaginary years afresh.
- The rate axis holds the whole glow. But in Funnel, if the real dots and the largest place's range span something, and it's under a third of that axis, the axis is fitted to them with a margin of 6%, and the glow runs off the plot.
- A freak year that's off the plot is drawn at its edge, with an arrowhead. A long ranking folds its middle.
- When the plot can't name every outlier, it prefers those that luck is least likely to give.
- Pasted text has three or more columns, as many on every line, and the form names those that it ignores. Four with the second headed Year begin as Place, Year, Tries, Successes. For any other table of over three, nothing is chosen for you. No guess overrules a choice. Choices last while the form is open, for any text with the same number of columns. A heading with no letters gets a word, as in `Tries 2024`.
- With three columns the tries come first, unless the other way round has fewer lines of bad counts. Then the form says so, even if it refuses a line. A refusal names the first bad line in the order that was guessed, or else a % among whole numbers, as below. If only the last column is marked with %, it isn't taken for the tries, unless the % is just in its heading and you untick percentages.
- That guess goes by the numbers, and not by what the headings mean. A table whose slips outnumber its good lines may be read the wrong way round, and so may one with the successes first and as many slips as good lines. A good line is then blamed. A line with equal counts fits both orders, so if a table has no others, or has just one place, a slip can swap the columns and be accepted, with a warning. But a saved table isn't swapped like that while either of its two headings is still in its place. Choosing the columns yourself settles it.
- With three columns, the first line is taken for the headings if both of its counts are words, and the form says when it has guessed so. If they could be miswritten counts, such as `1e3, 1e2`, `10 tickets, 3 prizes` or `n/a, n/a`, the line is refused, unless it begins with `Place` or you say that it's the headings.
- While **The successes are percentages** is ticked, every cell in that column, even a total's, must be from 0 to 100, with up to six decimals after a point. Its % is optional, and may follow a space. `.5` and `5.` will do, but a sign won't. A line's successes are that share of its tries, to the nearest whole number, and an exact half goes up. Only the counts are kept. Links, and the form for one place, take counts only.
- Until you tick or untick that box, it's ticked if the Successes column's heading has a % in it, or if one of its cells ends in % and none is a whole number with no %. If the cells have both, the first line with a % is refused, and the form says that ticking the box reads every line as a percentage.
- That guess knows only the plain % sign, and not `％` or the word "percent". Whole percentages with no % anywhere are read as counts, even if they're added under "(count)". A saved table can't take one line as a percentage, so work out its count first. If a column that's headed with % comes second and would make sense as the tries, it's read as the tries.
- The page's own two headings lose every %, and any brackets that this leaves empty. If the counts came from percentages, that heading ends in "(count)", just once, so `Passed (%)` becomes `Passed (count)`. An older save or link doesn't say where its counts came from, so there it becomes `Passed`. A refusal quotes the heading as you wrote it.
- The text form leaves out the last line, or each year's last, and says so, if it's named Total, Totals or Grand total, in any capitals, and both counts are exactly the sums of that year's places above it. With percentages, only its tries need be. That line counts toward no limit. Saved tables and links keep every place, but the rule applies again if you edit one as text.
- The text form refuses a line whose year is Total, Totals or Grand total, in any capitals, and tells you to delete it. It knows no other words, so a subtotal whose year is `All`, `Subtotal` or `2024 Total` is still counted as a year. Older saves and links keep such a year, until you edit one as text.
- A quoted cell may have a line break in it. If it has two separators as well, it's refused, since stray quotes have probably run two places together.
- A link opens as "Shared with you", in place of the last one, and leaves your own table alone. It asks first if you've changed the last one, and Reset goes back to the link's numbers. Any other question that's up is declined, and an open form keeps its typing.
- Cancel discards what's typed in a form. Escape, a click outside, opening a file and leaving the page all ask first.
- If your device asks for less motion, nothing flies, and the replay waits for Play.
- If the years' rates differ, All years can flag a place just for the years that it missed, or for when its tries fell.
- Choices follow the table's width. So a tick is lost when a column is added, and a kept "The first line is the headings" can drop a new table's first place with no remark.
- A total called `All schools` or `Total:`, or one that comes first, is ranked as a place.
- With the percentages box ticked and no % anywhere, a slip can swap the columns, with a warning.
- Names that only look alike are different places, and columns that are split by spaces can be misread.

## The code

In site/src, rules/ has the rules and their claims, picture/ lays out and paints the canvas, state/ has what the page remembers, and views/ has the markup. story.stet writes the words beside the picture.

It uses Stet's look, data table, tabs, menus, combobox, dialogs, toasts, uploads, icons and undo. These parts were left out:
- The data table's grid edits one cell at a time, where a form can change tries and successes together, and suits a phone.
- The choices of column are the browser's own selects, since their options are a few plain words.
- Tooltips belong to elements, and a dot on a canvas isn't one.
- Shortcuts are for the whole page, and these few keys belong to the canvas.
- Zoomable would only magnify the canvas's pixels, and the axes already fit the data.
