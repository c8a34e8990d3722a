# Reviews

## 2027-01-08, at 4e81a2a

I found two bugs, both in when “The successes are percentages” ticks itself. I saw each in the built page in Chromium, with real keys and the real clipboard.

Both start from a fresh browser. Press **Use your numbers**, paste this, and press **Use this table**. It's rightly saved as Ely 90 of 120 and Rye 48 of 80.

    School,Pupils,Passed (%)
    Ely,120,75
    Rye,80,60

### Bug 1: a new table of percentages is read as counts, with no warning

- **Input:** press **Use your numbers** again, delete all the text, and type `Place,Pupils,Passed (%)`, `Hay,200,50` and `Wye,150,80`.
- **Right answer:** the box is ticked, and there are 220 successes: Hay 100 and Wye 120. The ticket says so of any table that I “paste, type or open” with a % in that heading, and README.md says so of one typed in the old one's place. The same typing gives 220 in a fresh browser.
- **What it did:** the box stays unticked, and the summary is a green “2 places. Pupils: 350. Passed (%): 130.” Hay is saved at 25%, and Wye at 53.3%.
- **Also seen,** with `Rye,8,0` in place of Rye's line at the start:
  - Clear the text, and type `School,Pupils,Passed (%)` and `Ely,130,70`. The box is ticked, with 91 successes. Then type `Rye,8,0`. It unticks itself, and gives 70.
  - Put that table in a CSV file whose last heading has a line break, as `"Passed⏎(%)"`. Once it's the saved table, opening the file gives 75 successes, where it had given 90.

### Bug 2: editing the page's own counts turns them into percentages again

- **Input:** press **Edit as text**, and add a Year column by typing `Year,`, `2024,` and `2024,` after the three lines' first cells. Touch no number.
- **Right answer:** Ely still has 90 and Rye 48, both “Within luck”. The ticket says that the page works with those counts “just as if I had typed them”. README.md says that a heading which the page wrote doesn't tick the box until another table takes its place, and that years are added as text.
- **What it did:** the box ticks itself as the last line is edited. **Use this table** saves Ely with 108, “Above the range”, and Rye with 38, “Below the range”. The summary does say that it read percentages.
- **Also seen:** in **Edit as text**, add `Hay,90,50`, which rightly gives 188 successes. Then cut all the text and paste it straight back, or paste another table with that heading over it and undo the paste. The text is just as it was, but the box is ticked, and gives 191.

### For the owner to decide

These follow the ticket or README.md, but could hurt someone.

1. **Should “(%)” stay in a heading over counts?** After the table above, **Add a place** labels its field “Passed (%)”. Typing 200 pupils and 75 there saves 37.5%. The picture's title is “Passed (%) ÷ Pupils”. In **Edit as text**, percentages that are pasted under the kept heading, such as next year's, are read as counts. Nothing warns of it.
2. **Should one % turn saved counts into percentages?** Save `School,Pupils,Passed` with `Ely,120,75%` and `Rye,80,60%`, and add `Hay,90,50%` in **Edit as text**. The box ticks, so Ely's 90 becomes 108 and Rye's 48 becomes 38. There's no way to add a percentage to a saved table.
3. **Should a column that's headed with % ever be taken for the tries?** `School,Passed (%),Pupils` over `Ely,75,12` and `Rye,60,40` is accepted as 12 of 75 and 40 of 60, with no remark on the columns. With 400 pupils in Rye, it's read rightly.
4. **Should a slip swap the columns after I've ticked the box?** `School,Pupils,Pass rate` over `Ely,12,75` and `Rye,20,101`, or `Hay,0,50`, isn't refused. The pupils are read as the percentages, with the warning about swapped columns.
5. **Should choices follow the table, and not its width?** Tick the box for a “Pass rate” column, and paste the same table with a Year column: the tick is gone, and 210 successes become 135. Tick “The first line is the headings”, and paste `Ely,10,3` and `Rye,200,20` in that table's place: Ely is left out, with no remark.
6. **Should the form point out a total that it keeps as a place?** After the ticket's school table, `All schools,302,61%` or `Total:,302,61%` is ranked as a school. So is a `Total` that comes before the places, or one whose year is `All`.

### What I tried, and found right

- 40 random tables of counts and of percentages, with years, ties, three separators and odd names. Counts, ranks, ranges and verdicts matched exact fractions, at both levels, in each year and in All years. They still did after **Edit as text**, a link and a reload.
- About 70 texts at the edges of the rules for percentages, totals, headings, swaps and line numbers.
- Every step's story for one place, dead heats, 0%, 100%, a place alone in its year, and 1 in 2 billion.
- Undo, Redo, Reset, two tabs, a link opened twice or cut short, a file that isn't UTF-8, damaged saves, full storage and a phone's width.
- 20 years of 1,000 places opened in 2 seconds, and its runs took 18. 1,000 places of 2 billion tries froze the page for 54 seconds, as README.md warns.

## 2027-01-08, a second look, at c20fd1c

I found one more bug, which loses no data. I saw it in the built page in Chromium. The code hasn't changed since the review above, so bugs 1 and 2 still stand.

### Bug 3: a slip in the first place's line is blamed on a correct line

- **Input:** in a fresh browser, press **Edit as text** on the county raffle. Type a 0 at the end of line 2, to make it `Little Wickle,10,30`.
- **Right answer:** “Line 2: “Prizes won” can't be more than “Tickets bought”.” That's the only wrong line, and the same slip in line 4 is reported in just that way. README.md says that the tries come first “unless the table only makes sense the other way round, and then the form says so”. This table makes no sense the other way round.
- **What it did:** it says “Line 3: “Prizes won” must be at least 1, or there's no rate.” Line 3 is the page's own `Nether Mumble,14,0`, and no prizes is a fair result. The choices for Tries and Successes change places, and the message mentions neither that nor line 2.
- **Also seen,** in **Use your numbers**:
  - `Village,Tickets,Prizes` over `Ely,10,30`, `Rye,200,20` and `Hay,90,8` gives “Line 3: “Tickets” can't be more than “Prizes”.” Do as it says, with `Rye,20,200`, and it says the same of line 4. So it leads you to spoil each good line in turn.
  - Paste `School,Pupils,Pass rate` over `Ely,12,750`, `Rye,200,60` and `Hay,300,70`, and tick **The successes are percentages**. It says “Line 3: “Pupils” must be a percentage from 0 to 100…”. The ticket says that a bad percentage is refused “with its line”, which is line 2.

### For the owner to decide

These follow the rules as they're written, but could mislead someone.

7. **Should a place's own total count as a year?** Take `Place,Year,Tickets,Won`, with Ely at 4 of 20 and Rye at 50 of 500 in both 2024 and 2025. Add a pivot table's subtotals, `Ely,Total,40,8` and `Rye,Total,1000,100`. All years doubles every count, and Ely goes from “Within luck” to “Above the range”. The summary is green, and says “2 places in 3 years”.
8. **Should All years flag a place for the years that it missed?** Ely and Rye each pass 120 of 200 in 2019, and 180 of 200 in 2020. Hay has only 2020, also 180 of 200. It never did better than either, but the table opens with Hay first and “Above the range”, and no caution.
9. **Should Funnel's headline allow for the number of places?** I drew 20 tables of 100 places by pure luck, with 50 to 300 tries each and one chance of 60%. For 12 of them the headline was “Luck struggles to explain” the winner. The paragraph under it does say that this isn't proof. Track record allows for picking the winner afterwards, and Funnel doesn't.
10. **Should characters that look alike be read alike?** `Little Wickle` with a plain space in one year and a no-break space in the next is two places, each with half its counts. So is `Café` with its accent encoded in two ways. A heading with a full-width `％`, as in `合格率（％）`, doesn't tick the box, so its percentages are read as counts.
11. **Should columns that are split by spaces be refused?** `Ely 250,300 120,100` over `Rye 410,200 300,500`, as copied from a PDF, gets a green summary. It's read as a place called “Ely 250”, with 100 of 300,120. This takes two such commas on every line.

### What I tried, and found right

- About 1,800 random actions, with and without motion: steps, years, levels, edits, links, Undo, Redo, Reset, sorting and resizing. Nothing crashed. At over 1,000 points, the table and the card matched a model. So did what the canvas drew: Ranking's ranks and rates, Funnel's positions, Replay's whole numbers, and gold and rose in both.
- The draws. Firsts and lasts over 10,000 years matched the exact odds, at rates near 20% and 80%. Track record's 12,000 runs matched a separate simulation.
- Going Back to a cached page after a later visit had saved, and then undoing or editing. Also Escape many times over a form with typing, and double clicks on a year's button.
- Arrow keys, touch, a screen 320 pixels wide or high, paging and searching the table, blocked storage, and a link from a site in a subfolder.
- About 40 more texts, with commas among tabs, semicolons and bars, stray quotes and odd line endings. Files that were dropped, opened again after a change, empty or in UTF-16. One of 500 columns opened in a second, and one of 15 MB in 12.
