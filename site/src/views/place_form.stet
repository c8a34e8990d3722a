// The form for adding a place, or changing one.
import widgets/dialog
import ../rules/entry { mistake_for, read_place }
import ../rules/league { Place }
import ../shelf { Source }
import ../state/pointing
import ../state/tables

// With no `original`, it adds a place, and stays open for the next.
pub view PlaceForm(source: Source, original: Place?, on.close) {
  var name: Text = original?.name else ""
  var tries = original.map(it => "{it.score.tries}") else ""
  var successes = original.map(it => "{it.score.successes}") else ""
  var problem = ""
  var last_added = ""

  live headings = tables.league_at(source).headings
  live title = if original is some(place) { "Edit {place.name}" } else { "Add a place" }

  fn save() {
    place = read_place(@name, @tries, @successes, @headings) catch mistake {
      @problem = mistake.message
      return
    }

    tables.save_place(source, original, place) catch refusal {
      @problem = mistake_for(refusal, place.name).message
      return
    }

    pointing.choose(place.name)
    if original is none { start_another(place.name) } else { on.close() }
  }

  fn remove(place: Place) {
    tables.remove_place(source, place) catch refusal {
      @problem = mistake_for(refusal, place.name).message
      return
    }

    on.close()
  }

  fn start_another(added: Str) {
    (@name, @tries, @successes, @problem) = ("", "", "", "")
    @last_added = added
    Window.focus("place-name")
  }

  <dialog.Dialog aria-label={@title} on.close={on.close()}>
    <form on.submit={save()}>
      <h2>{@title}</h2>
      <label>"Name" <input id="place-name" autofocus autocomplete="off" value={edit @name}/></label>
      <div class="counts">
        <label>
          {@headings.tries} <input
            id="tries"
            inputmode="numeric"
            autocomplete="off"
            value={edit @tries}
          />
        </label>
        <label>
          {@headings.successes} <input
            id="successes"
            inputmode="numeric"
            autocomplete="off"
            value={edit @successes}
          />
        </label>
      </div>
      if not @problem.is_empty() {
        <p class="alert danger" role="alert">{@problem}</p>
      } else if not @last_added.is_empty() {
        <p class="alert success" role="status">"Added {@last_added}."</p>
      }
      <footer>
        if original is some(place) {
          <button type="button" class="ghost danger aside" on.click={remove(place)}>
            "Remove"
          </button>
        }
        <button type="button" on.click={on.close()}>
          if @last_added.is_empty() { "Cancel" } else { "Close" }
        </button>
        <button class="primary">
          if original is none { "Add" } else { "Save" }
        </button>
      </footer>
    </form>
  </dialog.Dialog>
}
