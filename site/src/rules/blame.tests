import ./text_helpers {
  SmallCount, complaint, not_a_percentage, other_way_round, read_with, ticked, unticked,
}

// The first bad line, in the order of columns that was guessed

expect complaint("Ely,9,3\n\nRye,8,9") == "Line 3: “Successes” can't be more than “Tries”."

expect complaint("Ely,10,30\nRye,200,20") == "Line 1: “Successes” can't be more than “Tries”."

expect complaint("Ely,3,9\nRye,x,9")
  == "Line 2: “Successes” must be a whole number. {other_way_round}"

expect complaint("Village,Prizes,Tickets\nEly,30,10\nRye,20,200\nHay,8,90")
  == "Line 2: “Prizes” can't be more than “Tickets”. {other_way_round}"

// A bad name is bad in either order, so it doesn't hide which one the counts are in.
expect complaint("Ely,3,9\nEly,1,8")
  == "Line 2: There's already a place called Ely. {other_way_round}"

expect read_with(ticked, "School,Pupils,Pass rate\nEly,12,750\nRye,200,60\nHay,300,70")
  == "Line 2: “Pass rate” {not_a_percentage}"

// Each of these lines makes sense in just one order, and together they outnumber a slip.
type GoodLines = List<(u8, SmallCount)> where 2 <= it.size <= 6

test "one slip is blamed on its own line wherever it is, and a swap is owned up to" (
  good: GoodLines,
  position: u8,
  is_swapped: Bool,
) {
  var counts = good.map(((won, lost)) => ("{Int(won) + lost}", "{won}"))
  at = Int(position) % (good.size + 1)
  counts.insert(at, each(("10", "30"), ("0", "5"), ("0", "0"), ("10", "2.5"), ("", "3")))
  lines = List.filled_by(counts.size, i => {
    (tries, successes) = counts[i]
    if is_swapped { "Ward {i},{successes},{tries}" } else { "Ward {i},{tries},{successes}" }
  })

  message = complaint("Place,Left,Right\n{lines.join("\n")}")
  expect message.starts_with("Line {at + 2}:")
  expect message.ends_with(other_way_round) == is_swapped
}

// A % among counts

test "the first % among whole numbers is refused, until the box is ticked" {
  // The second and third have a line above it that's bad as counts, and would be good if swapped.
  (first, second) = each(("120,75", "80,60"), ("12,75", "20,80"), ("90,58.9", "20,80"))
  text = "School,Pupils,Passed\nEly,{first}\nRye,{second}\nHay,90,50%\nWye,10,5%"
  expect read_with(each(Choices {}, unticked), text)
    == "Line 4: “Passed” has a % here, but a count on another line. "
      + "Ticking “The successes are percentages” reads every line as a percentage."
  expect read_with(ticked, text).ends_with("\nHay,90,45\nWye,10,1\n")
}

test "headings that aren't recognized aren't taken for a stray percentage" {
  expect complaint("School,Pupils,{each("%", "2024 passes %")}\nEly,120,75")
    .starts_with("Line 1: “Tries” must be a whole number.")
}
