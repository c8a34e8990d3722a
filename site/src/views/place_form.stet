// The form for adding a place, or changing one.
import ./form_dialog { FormDialog, may_discard }
import ../rules/entry { Field, mistake_for, read_place }
import ../rules/league { Place }
import ../rules/ledger { Year }
import ../shelf { Source }
import ../state/pointing
import ../state/tables

data Typed { name: Text = "", tries: Text = "", successes: Text = "" }

fn typed_for(original: Place?) -> Typed {
  place = original else return Typed {}
  Typed { name: place.name, tries: "{place.score.tries}", successes: "{place.score.successes}" }
}

pub fn title_for(name: Text?) -> Text { name.map(it => "Edit {it}") else "Add a place" }

// With no `original`, it adds a place, and stays open for the next. It acts on `year` alone.
pub view PlaceForm(source: Source, year: Year?, original: Place?, on.close) {
  var typed = typed_for(original)
  var problem = ""
  var last_added = ""

  live has_typing = @typed != typed_for(original)
  live headings = tables.ledger_at(source).headings()
  live title = title_for(original?.name) + (year.map(label => " in {label}") else "")

  fn save() {
    tries = Field(@headings.tries, @typed.tries)
    successes = Field(@headings.successes, @typed.successes)
    place = read_place(@typed.name, tries, successes) catch mistake {
      @problem = mistake.message
      return
    }

    tables.save_place(source, year, original, place) catch refusal {
      @problem = mistake_for(refusal, place.name, year: year).message
      return
    }

    pointing.choose(place.name)
    if original is none { start_another(place.name) } else { on.close() }
  }

  fn remove(place: Place) {
    tables.remove_place(source, year, place) catch refusal {
      @problem = mistake_for(refusal, place.name, year: year).message
      return
    }

    on.close()
  }

  fn start_another(added: Str) {
    (@typed, @problem) = (Typed {}, "")
    @last_added = added
    Window.focus("place-name")
  }

  <FormDialog title={@title} has_typing={@has_typing} on.close={on.close()}>
    <form on.submit={save()}>
      <h2>{@title}</h2>
      <label>
        "Name" <input id="place-name" autofocus autocomplete="off" value={edit @typed.name}/>
      </label>
      <div class="counts">
        <label>
          {@headings.tries} <input
            id="tries"
            inputmode="numeric"
            autocomplete="off"
            value={edit @typed.tries}
          />
        </label>
        <label>
          {@headings.successes} <input
            id="successes"
            inputmode="numeric"
            autocomplete="off"
            value={edit @typed.successes}
          />
        </label>
      </div>
      if not @problem.is_empty() {
        <p class="alert danger" role="alert">{@problem}</p>
      } else if not @last_added.is_empty() {
        <p class="alert success" role="status">"Added {@last_added}."</p>
      }
      <footer>
        if original is some(place) {
          <button type="button" class="ghost danger aside" on.click={remove(place)}>
            "Remove"
          </button>
        }
        if @last_added.is_empty() {
          <button type="button" on.click={on.close()}>"Cancel"</button>
        } else {
          <button type="button" on.click={if await may_discard(@has_typing) { await on.close() }}>
            "Close"
          </button>
        }
        <button class="primary">
          if original is none { "Add" } else { "Save" }
        </button>
      </footer>
    </form>
  </FormDialog>
}
