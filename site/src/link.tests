import ./examples
import ./rules/entry { Field, read_place }
import ./rules/heading { Headings }
import ./rules/league { League }

test "a link reads back whole, or not at all" {
  fragment = pack(Ledger(examples.exams()))
  expect unpack(fragment) == Ledger(examples.exams())
  for size in 0..fragment.size { expect unpack(fragment[..size]) is none }
}

test "any name that the form accepts comes through a link" (name: Text) {
  var league = League(Headings {})
  league.add(read_place(name, Field("Tries", "9"), Field("Successes", "3")) catch _ { return })
  expect unpack(pack(Ledger(league))) == Ledger(league)
}

// This holds "Place,2026 shots,2026 goals" and "Rye,8,1". People keep links, so don't remake it.
test "a link from the page's first version still opens" {
  ledger =
    unpack("table-36-UGxhY2UsMjAyNiBzaG90cywyMDI2IGdvYWxzClJ5ZSw4LDEK") else panic("not read")
  league = ledger.all_years()
  expect league.headings.tries == "2026 shots" and league.places.map(it => it.name) == ["Rye"]
}

test "a link holds counts, even under a heading with a % in it" {
  text = "Place,Pupils (%),Passed (%)\nEly,120,90\n"
  ledger = unpack("{prefix}{text.size}-{codec.base64_url(text)}") else panic("not read")
  expect write_table(ledger) == "Place,Pupils,Passed\nEly,120,90\n"
}
