// The dialog that's open, if any. Buttons all over the page can ask for one.
import ./place_form { PlaceForm }
import ../rules/league { Place }
import ../state/tables

type Editor = closed | for_place(Place?)

var editor = Editor.closed

pub fn add_place() { @editor = :for_place(none) }

pub fn edit_place(name: Str) {
  @editor = :for_place(tables.league.places.first_where(it => it.name == name))
}

pub view OpenEditor() {
  match @editor {
    :closed => {}
    :for_place(original) => <PlaceForm original={original} on.close={@editor = :closed}/>
  }
}
