# Reviews

## 2027-01-08, at 4e81a2a

I found two bugs, both in when “The successes are percentages” ticks itself. I saw each in the built page in Chromium, with real keys and the real clipboard.

Both start from a fresh browser. Press **Use your numbers**, paste this, and press **Use this table**. It's rightly saved as Ely 90 of 120 and Rye 48 of 80.

    School,Pupils,Passed (%)
    Ely,120,75
    Rye,80,60

### Bug 1: a new table of percentages is read as counts, with no warning

- **Input:** press **Use your numbers** again, delete all the text, and type `Place,Pupils,Passed (%)`, `Hay,200,50` and `Wye,150,80`.
- **Right answer:** the box is ticked, and there are 220 successes: Hay 100 and Wye 120. The ticket says so of any table that I “paste, type or open” with a % in that heading, and README.md says so of one typed in the old one's place. The same typing gives 220 in a fresh browser.
- **What it did:** the box stays unticked, and the summary is a green “2 places. Pupils: 350. Passed (%): 130.” Hay is saved at 25%, and Wye at 53.3%.
- **Also seen,** with `Rye,8,0` in place of Rye's line at the start:
  - Clear the text, and type `School,Pupils,Passed (%)` and `Ely,130,70`. The box is ticked, with 91 successes. Then type `Rye,8,0`. It unticks itself, and gives 70.
  - Put that table in a CSV file whose last heading has a line break, as `"Passed⏎(%)"`. Once it's the saved table, opening the file gives 75 successes, where it had given 90.

### Bug 2: editing the page's own counts turns them into percentages again

- **Input:** press **Edit as text**, and add a Year column by typing `Year,`, `2024,` and `2024,` after the three lines' first cells. Touch no number.
- **Right answer:** Ely still has 90 and Rye 48, both “Within luck”. The ticket says that the page works with those counts “just as if I had typed them”. README.md says that a heading which the page wrote doesn't tick the box until another table takes its place, and that years are added as text.
- **What it did:** the box ticks itself as the last line is edited. **Use this table** saves Ely with 108, “Above the range”, and Rye with 38, “Below the range”. The summary does say that it read percentages.
- **Also seen:** in **Edit as text**, add `Hay,90,50`, which rightly gives 188 successes. Then cut all the text and paste it straight back, or paste another table with that heading over it and undo the paste. The text is just as it was, but the box is ticked, and gives 191.

### For the owner to decide

These follow the ticket or README.md, but could hurt someone.

1. **Should “(%)” stay in a heading over counts?** After the table above, **Add a place** labels its field “Passed (%)”. Typing 200 pupils and 75 there saves 37.5%. The picture's title is “Passed (%) ÷ Pupils”. In **Edit as text**, percentages that are pasted under the kept heading, such as next year's, are read as counts. Nothing warns of it.
2. **Should one % turn saved counts into percentages?** Save `School,Pupils,Passed` with `Ely,120,75%` and `Rye,80,60%`, and add `Hay,90,50%` in **Edit as text**. The box ticks, so Ely's 90 becomes 108 and Rye's 48 becomes 38. There's no way to add a percentage to a saved table.
3. **Should a column that's headed with % ever be taken for the tries?** `School,Passed (%),Pupils` over `Ely,75,12` and `Rye,60,40` is accepted as 12 of 75 and 40 of 60, with no remark on the columns. With 400 pupils in Rye, it's read rightly.
4. **Should a slip swap the columns after I've ticked the box?** `School,Pupils,Pass rate` over `Ely,12,75` and `Rye,20,101`, or `Hay,0,50`, isn't refused. The pupils are read as the percentages, with the warning about swapped columns.
5. **Should choices follow the table, and not its width?** Tick the box for a “Pass rate” column, and paste the same table with a Year column: the tick is gone, and 210 successes become 135. Tick “The first line is the headings”, and paste `Ely,10,3` and `Rye,200,20` in that table's place: Ely is left out, with no remark.
6. **Should the form point out a total that it keeps as a place?** After the ticket's school table, `All schools,302,61%` or `Total:,302,61%` is ranked as a school. So is a `Total` that comes before the places, or one whose year is `All`.

### What I tried, and found right

- 40 random tables of counts and of percentages, with years, ties, three separators and odd names. Counts, ranks, ranges and verdicts matched exact fractions, at both levels, in each year and in All years. They still did after **Edit as text**, a link and a reload.
- About 70 texts at the edges of the rules for percentages, totals, headings, swaps and line numbers.
- Every step's story for one place, dead heats, 0%, 100%, a place alone in its year, and 1 in 2 billion.
- Undo, Redo, Reset, two tabs, a link opened twice or cut short, a file that isn't UTF-8, damaged saves, full storage and a phone's width.
- 20 years of 1,000 places opened in 2 seconds, and its runs took 18. 1,000 places of 2 billion tries froze the page for 54 seconds, as README.md warns.
