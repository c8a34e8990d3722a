// The dialog that's open, if any. Buttons all over the page can ask for one.
import ./place_form { PlaceForm }
import ./text_form { TextForm }
import ../rules/league { Place }
import ../shelf { Source }
import ../state/tables

type Editor = closed | for_place(Source, Place?) | for_text(Source)

var editor = Editor.closed

pub fn add_place() { @editor = :for_place(tables.source, none) }

pub fn edit_place(name: Str) {
  @editor = :for_place(tables.source, tables.league.places.first_where(it => it.name == name))
}

pub fn edit_text(source: Source) { @editor = :for_text(source) }

pub view OpenEditor() {
  match @editor {
    :closed => {}
    :for_text(source) => <TextForm source={source} on.close={@editor = :closed}/>
    :for_place(source, original) => <PlaceForm
      source={source}
      original={original}
      on.close={@editor = :closed}
    />
  }
}

pub view FirstEntry() {
  <div class="first-entry">
    <p>"There's nothing to melt yet."</p>
    <button class="primary" on.click={edit_text(tables.source)}>"Paste a table"</button>
    <button on.click={add_place()}>"Enter places one by one"</button>
  </div>
}
