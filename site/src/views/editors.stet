// The dialog that's open, if any. Buttons all over the page can ask for one.
import ./form_dialog { FormDialog }
import ./place_form { PlaceForm, title_for }
import ./text_form { TextForm }
import ../rules/league { Place }
import ../rules/ledger { Year }
import ../shelf { Source }
import ../state/tables

// `for_year` asks which year to edit the named place in, or to add a new one to.
type Editor = closed | for_year(Source, Text?) | for_place(Source, Year?, Place?) | for_text(Source)

var editor = Editor.closed

pub fn add_place() { ask_or_open(none) }

pub fn edit_place(name: Str) { ask_or_open(name) }

fn ask_or_open(name: Text?) {
  if tables.year is none and not tables.years.is_empty() {
    @editor = :for_year(tables.source, name)
  } else {
    open_form(tables.source, tables.year, name)
  }
}

fn open_form(source: Source, year: Year?, name: Text?) {
  places = tables.ledger_at(source).league_of(year).places
  @editor = :for_place(source, year, places.first_where(it => name == it.name))
}

pub fn edit_text(source: Source) { @editor = :for_text(source) }

pub view OpenEditor() {
  match @editor {
    :closed => {}
    :for_text(source) => <TextForm source={source} on.close={@editor = :closed}/>
    :for_year(source, name) => <YearQuestion source={source} name={name}/>
    :for_place(source, year, original) => <PlaceForm
      source={source}
      year={year}
      original={original}
      on.close={@editor = :closed}
    />
  }
}

view YearQuestion(source: Source, name: Text?) {
  live ledger = tables.ledger_at(source)
  live years = @ledger.years().filter(year => {
    name is none or @ledger.league_of(year).places.any(it => name == it.name)
  })

  <FormDialog title={title_for(name)} has_typing={false} on.close={@editor = :closed}>
    <h2>"{title_for(name)} in which year?"</h2>
    <div class="row year-question">
      for year in @years {
        <button on.click={open_form(source, year, name)}>{year}</button>
      }
    </div>
    <footer><button on.click={@editor = :closed}>"Cancel"</button></footer>
  </FormDialog>
}

pub view FirstEntry() {
  <div class="first-entry">
    <p>"There's nothing to melt yet."</p>
    <button class="primary" on.click={edit_text(tables.source)}>"Paste a table"</button>
    <button on.click={add_place()}>"Enter places one by one"</button>
  </div>
}
