# Small Villages Win Everything

One tiny village wins the county raffle suspiciously often. This page melts the league table into a funnel, and shows why the smallest places so often come both first and last. Give it any table of tries and successes, and it says which results luck could explain.

## Start it

The page is written in Stet, whose pages are experimental, and it has only been tried in Chromium. You need Stet, and Node 22.15 or later. Run this, and open http://127.0.0.1:8080.

    stet run --watch

It opens on the county raffle, which is one of four made-up examples.

## Try a table of your own

Press **Use your numbers**, and paste this.

    Place,Tickets,Prizes
    Ely,10,3
    Rye,200,34
    Hay,400,33
    Wye,390,30

The form says "4 places. Tickets: 1,000. Prizes: 100." Press **Use this table**, and go through the steps above the picture.

1. **Ranking** is the league table, as a newspaper would print it. It says "Ely comes first. Suspicious?"
2. **Funnel** plots rate against size, and its glow is the range that luck gives each size. It says "Ely may just be lucky.", since luck gives 10 tickets from 0 to 3 prizes. It adds "Only Rye, ranked 2nd, lies outside." Rye's dot is gold, since its range is 12 to 29.
3. **Replay** plays imaginary years, in which every try has the same chance.
4. **Trophies** counts who came first and last in a thousand of those years.

Point at a dot, tap it or use the arrow keys to see its odds. Under the picture, you can add and edit places one at a time, or press **Edit as text**. Your table is kept in your browser, and **Share** copies a link that holds all of it.

You can also open a file, or paste a spreadsheet's cells and choose its columns. The successes may be percentages, as in `Ely,12,75%`. With a Year column and two years or more, there's a fifth step, **Track record**, which asks whether the top place wins more often than luck allows.

## What is proved, and what is only tested

**Proved** means that a rule holds for every table. **Checked** means that the page tests it as it runs. **Only tested** means that it has been tried on examples.

The proofs cover turning lines into places, editing them, adding up their years, ranking them, judging each by its own range, lighting their dots, and counting the imaginary years. Each subject below ends by saying just what is proved or checked, and any rule that isn't named there is only tested. These are only tested throughout:

- The page works out the binomial odds rightly. The proofs take those odds as given.
- The forms pass on just what you typed and chose, and each step's answer reaches the next.
- What you finally see is right: the words, percentages, colors and positions on the canvas, in the cards and in the table.
- A good table or edit is accepted, and the page doesn't crash or hang. The proofs say what's true of an answer when there is one.

The proofs about colors and Reset rely on Stet's experimental model of a page.

## The rules

### Places and years

- A table has up to 1,000 places with different names, and each has from 1 to 2,000,000,000 tries. Names that only look alike, such as `Ely` and `ely`, are different places.
- It may have up to 20 years. A year is any label that isn't blank or a total. Years sort as text, so `10` comes before `9`, and capitals before small letters.
- A place may miss years, but has one line at most in each. The limits on places and tries are for all the years together. A year disappears with its last place.
- A table with years opens on **All years**, which sums each place's counts. If the years' rates differ, it can flag a place just for the years that it missed, or for when its tries fell.
- You can choose one year instead. Each year, real or replayed, is ranked and judged by its own tries and its own overall rate.

It's proved that All years is exactly the sum of each place's own years, and that no table has an empty year, over 20 years, or a mix of places with and without years. The limits over all the years are checked at every change, and when a save is read. That the first four steps use the chosen year is only tested.

### Ranks

- Equal fractions always share a rank, and a larger fraction always ranks ahead. After two places share second, the next is fourth.
- A place is marked as tied just when another has an equal fraction. It comes first just when nobody beats it, and last just when it beats nobody.
- Rates are printed rounded, so two that read the same may have different ranks.

The first two rules are proved.

### Luck's range

- Each place gets the range for its own size, from the binomial distribution at exactly the whole table's rate.
- A result is outside the 95% range if luck goes that far, in that direction, in under 1 year in 40. For 99.8%, it's 1 in 1,000. So the results outside have at most 5% or 0.2% of the odds. A result is called above or below just when it's past that end.
- The odds are rounded, so a result whose chance is under the limit by less than 2 in a billion may be called "Within luck".

The first two rules are proved, apart from that margin. That a result is judged by a range of its own size is checked on every call. The margin is only tested, on the closest calls for places of any size with up to 150 successes or failures.

### The picture

- At each place's size, the funnel holds just the results in that place's range, though its edge is smoothed.
- A place is highlighted only when it lies outside its own range, in a real year or an imaginary one. Its dot glows gold above and rose below, once it has landed, and at rest every such dot is fully lit. None glows in Ranking, Trophies or Track record. Any dot may get a plain name, or a ring while it's picked.
- In Funnel, every real dot is on the plot, at its true rate. A freak imaginary year that's off the plot is drawn at its edge, with an arrowhead.
- The rate axis holds the whole glow. But in Funnel, if the real dots and the largest place's range span something, and it's under a third of that axis, the axis is fitted to them with a margin of 6%, and the glow runs off the plot.
- When the plot can't name every outlier, it prefers those that luck is least likely to give. A long ranking folds its middle.
- The table under the picture always has the real results, and on a phone each row is a card.
- If your device asks for less motion, nothing flies, and the replay waits for Play.

The first rule is proved, and so is when a dot glows. It's proved that only a glowing dot gets a halo, and that a halo or a name is gold just when its place is above, and rose just when it's below. It's proved that the axis holds every real rate, and that each dot is placed by its own result. Turning a result into a position, and fitting the axis and cutting off the glow, are only tested.

### Imaginary years

- Each replay is drawn afresh from the real table. It keeps every place's tries, and its successes are whole numbers within that limit.
- A place has a trophy for every year in which it came first or last, even in a tie, and for no other. The year that Replay plots is the last one that was counted.
- The "small places" are the smallest third, along with any others of the same size, but never a place of the largest size. Their counts of tries, firsts and lasts are exact.
- Changing a number, or choosing a year, starts the imaginary years afresh.

The first three rules are proved, for any number of years. That the years in the picture belong to the table that's shown is checked on every call. That the draws are random and follow the table's rate, even when successes or failures are very rare, is only tested.

### Track record

- It draws every place against every year, as first, last or absent, and judged by that year's range. A place that's alone in a year is both first and last.
- It lists places by most firsts, then fewest tries altogether, then name. A long picture folds its end, and any place's record can be found by name.
- It plays 1,000 runs. Each replays every real year once, with that year's places, tries and overall rate.
- Luck explains the top place's firsts if it gets at least as many in 5% of the runs or more. Luck struggles if even some place does in under 5%. Otherwise it's rare for this place, but not for somebody.
- The runs count only firsts. So if the top place was above its range in any real year, at the chosen level, the story says in how many. It then says at most that luck explains the "firsts", and never that there's no sign of cheating.

It's proved that the record has every year and place, in that order, with true firsts, lasts, absences and verdicts. So is what each run replays, that both counts of runs are exact, and that the finding follows from them. It's only tested that 1,000 runs are played for the open table, that the years above the range are counted rightly, and that the right cells are gold and rose.

### The story

- The story is true of the table that's open.
- Funnel says "Luck struggles to explain" a winner only if it's rare for anybody. That means that luck's chance of doing at least that well, times the number of places shown, is under 1 in 40, or 1 in 1,000 for 99.8%. A call within the odds' margin isn't rare. So pure luck earns that headline about once in 40 tables at most, though this doesn't allow for trying one year or table after another.
- Any other winner above its range is rare for that place, but not for somebody, and is still gold. Winners that tie get the mildest headline that any of them earns, which names those that earn it.

It's proved which places are marked as rare for anybody, and that they're always above their ranges. Of the words, it's proved only that the story says nobody is the small one, or that it takes a mix of sizes, only when all the sizes are equal. The rest is compared with a plain model on 729 small tables, and the strongest headline is counted in fair tables of 2, 10 and 100 places.

### Reading a table

**Reading a table never loses a place, or swaps its counts, without saying so.** The form guesses whatever you haven't chosen, and no guess overrules a choice.

- The text has three or more columns, as many on every line, and the form names those that it ignores. Columns that are split by spaces can be misread.
- A quoted cell may have a line break in it. If it has two separators as well, it's refused, since stray quotes have probably run two places together.
- Four columns with the second headed Year begin as Place, Year, Tries and Successes. For any other table of over three, you choose the columns.
- Choices last while the form is open, and follow the table's width. So a tick is lost when a column is added, and a kept "The first line is the headings" can drop a new table's first place with no remark.
- A refusal names the first bad line in the order of columns that's in force, unless there's a % among counts, as below.

It's proved that, once the text is split into cells, every line but a first line of headings and the totals becomes a place in its own year, with the name and numbers in its chosen columns. So is that no guess overrules a choice, and that the form keeps a note of each total that it leaves out, of a guessed swap, and of guessed headings that don't begin with `Place`. The guesses themselves are only tested, as are splitting the text, tidying names, finding a count's digits, and showing the notes.

#### Headings

- With three columns, the first line is taken for the headings if both of its counts are words. The form says so, unless the line begins with `Place`.
- If those could be miswritten counts, such as `1e3, 1e2`, `10 tickets, 3 prizes` or `n/a, n/a`, the line is refused, unless it begins with `Place` or you say that it's the headings.
- A heading with no letters gets a word, as in `Tries 2024`.
- No count is labelled with a %. The page's two headings lose every %, and any brackets that this leaves empty. If the counts came from percentages, that heading ends in "(count)", just once, so `Passed (%)` becomes `Passed (count)`. In an older save or link, it becomes `Passed`. A refusal quotes the heading as you wrote it.

That neither heading has a % is checked whenever a table, a link or a save is read.

#### Swapped columns

- With three columns the tries come first, unless the other way round has fewer lines of bad counts. Then the form warns of it, even if it refuses a line. Choosing the columns yourself settles it.
- If only the last column is marked with %, it isn't taken for the tries, unless the % is just in its heading and you untick percentages. But a second column that's headed with % is read as the tries if it makes sense that way.
- The guess goes by the numbers, and not by what the headings mean. A table whose slips outnumber its good lines may be read the wrong way round, and so may one with the successes first and as many slips as good lines. A good line is then blamed.
- A slip can swap the columns and be accepted, with the warning, if the table has just one place, or its other lines all have equal counts. That can also happen with the percentages box ticked and no % anywhere. But a saved table isn't swapped like that while either of its two headings is still in its place.

#### Percentages

- While **The successes are percentages** is ticked, a line's successes are that share of its own tries, to the nearest whole number, and the form's notes begin by saying so. An exact half goes up, 0% gives none, and 100% gives all. Only the counts are kept.
- Every cell in that column, even a total's, must then be from 0 to 100, with up to six decimals after a point. Its % is optional, and may follow a space. `.5` and `5.` will do, but a sign won't.
- Until you choose, the box is ticked if the Successes heading has a %, or if one of its cells ends in % and none is a whole number. If the cells have both, the first line with a % is refused, and the form says that ticking the box reads every line as a percentage.
- That guess knows only the plain % sign, and not `％` or the word "percent". Whole percentages with no % anywhere are read as counts, even under "(count)".
- So unless you tick the box or put a % in the heading, editing a saved table never changes a count that you didn't touch, apart from the swaps above. To add a percentage to it, work out the count first. Links, and the form for one place, take counts only.

The first rule is proved. So is that a % in the heading ticks the box, that no other guess ticks it while any cell of successes is a whole number, and that a link is read as counts. It's only tested how a cell's number is read, which cells are refused, when a % in a cell ticks the box, that the page's own text has the saved counts, and that a slip doesn't swap them.

#### Totals

- A total is called Total, Totals or Grand total, in any capitals. The page knows no other words, so `All schools` or `Total:` is ranked as a place, and `All`, `Subtotal` or `2024 Total` is counted as a year.
- The text form leaves out the last line, or each year's last, and says so, if it's called a total and both counts are exactly the sums of that year's places above it. With percentages, only its tries need be. That line counts toward no limit. A total that comes first is ranked as a place.
- The text form refuses a line whose year is a total, and tells you to delete it.
- Saves and links keep every place and year, whatever it's called, until you edit one as text.

It's proved that only such a line is left out as a total, that a link never leaves one out, and that the text form makes no year of a total. Knowing the words in any capitals is only tested.

### Editing, saving and sharing

- Adding, editing or removing a place makes just that change, in just one year, and a change that's refused alters nothing. Under All years, the page asks which year. A new year is added as text.
- A form changes only what it showed, unless you agree. Changing or removing a place is refused if it has changed since, and the text form asks before it replaces a newer table.
- Cancel discards what's typed in a form. Escape, a click outside, opening a file and leaving the page all ask first.
- Reset asks before it empties your own table, and acts at once on the others. Undo, Remove and the text form can empty or replace it without asking.
- Choosing a year isn't a change to undo. Saving the text form goes back to All years, and so does undoing a change to some other year than the one that's shown. Undo is forgotten at a reload, or when another tab saves.
- Saves, links, Undo and "Edit as text" keep every year and every count.
- A link opens as "Shared with you", in place of the last one, and leaves your own table alone. It asks first if you've changed the last one, and Reset goes back to the link's numbers. Any other question that's up is declined, and an open form keeps its typing.

It's proved that an edit to one place makes just that change or none, and is refused if the place has changed since the form showed it. It's proved that the step that resets your own table runs only after a yes, but only tested that the button uses that step and asks the right question.

### Speed and room

- The odds are added up one result at a time, so the very largest tables are slow. A thousand places of 2 million tries open in a few seconds. At 2 billion each, the page freezes for up to a minute, and again at each edit, change of level or reload.
- With 20 years of 1,000 places, the text form takes about a second over each key, and the runs take about 20 seconds, during which the page answers.
- Tables are in the browser's ordinary storage. A killed browser can lose the last minute's changes, and two tabs that save within milliseconds can lose one.
- There's room for about 5 MB, and the page says if a save fails. The largest table takes about a third of that, or twice as much if it came by a link. Its link is over a megabyte long, which some browsers and most messengers won't take.

## The code

    stet test       # the page tests need Chromium
    stet prove
    stet release    # writes the site to site/dist

In site/src, rules/ has the rules and their claims, picture/ lays out and paints the canvas, state/ has what the page remembers, and views/ has the markup. story.stet writes the words beside the picture. To follow how text becomes a table, begin at rules/table_text.stet. Tests sit beside what they try, and share helpers.tests, samples.tests and rules/text_helpers.tests.

The page uses Stet's look, data table, tabs, menus, combobox, dialogs, toasts, uploads, icons and undo. These parts were left out:

- The data table's grid edits one cell at a time, where a form can change tries and successes together, and suits a phone.
- The choices of column are the browser's own selects, since their options are a few plain words.
- Tooltips belong to elements, and a dot on a canvas isn't one.
- Shortcuts are for the whole page, and these few keys belong to the canvas.
- Zoomable would only magnify the canvas's pixels, and the axes already fit the data.
