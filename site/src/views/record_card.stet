// One place's track record, as text. Any place can be found by name, even if the picture folds it.
import unicode
import widgets/combobox
import ../rules/season { Outing }
import ../state/pointing
import ../state/tables
import ../wording

const most_suggestions = 50

table finish_label(is_first: Bool, is_last: Bool) -> Str {
  true  | true  => "First and last"
  true  | false => "First"
  false | true  => "Last"
  false | false => ""
}

pub view RecordFinder() {
  var typed = ""

  // The shortest come first, so that a name that's typed in full is always offered.
  live matches = tables.record.careers
    .map(career => career.name)
    .filter(name => unicode.lower(name).contains(unicode.lower(@typed.trim())))
    .sorted_by(name => if @typed.is_blank() { 0 } else { name.size })

  <combobox.Combobox
    aria-label="Find a place's record"
    placeholder="Find a place's record"
    text={@typed}
    options={@matches.first_items(most_suggestions)}
    mode={:auto_highlight}
    no_options="No place has that name."
    on.input={@typed = value}
    on.pick={
      pointing.choose(value)
      @typed = ""
    }
  >
    view row(name) { {name} }
  </combobox.Combobox>
}

pub view RecordCard(name: Text) {
  live outings = tables.record.outings_of(name, tables.level)

  <div class="facts record">
    <h3>{name}</h3>
    <dl>
      for i, season in tables.record.seasons key season.year {
        <dt>{season.year}</dt>
        <dd>
          if @outings[i] is some(outing) { <Result outing={outing}/> } else { "Absent" }
        </dd>
      }
    </dl>
  </div>
}

view Result(outing: Outing) {
  finish = finish_label(outing.finish.is_first, outing.finish.is_last)

  if not finish.is_empty() { <strong>"{finish}, "</strong> }
  "{wording.out_of(outing.score)} "
  <span class="key verdict {outing.verdict.name}">{outing.verdict.label}</span>
}
