// The title, and the choice of table.
import icons { Icon }
import widgets/menus
import ./editors
import ./sharing { ShareButton }
import ../shelf { Source }
import ../state/tables

live has_shared = not tables.ledger_at(:shared).is_empty()
live sources = Source.all.filter(source => source != :shared or @has_shared)

pub view Masthead() {
  <header class="masthead">
    <h1>"Small villages " <em>"win everything"</em></h1>
    <div class="row">
      <menus.Select aria-label="Table" popup_class="sources">
        view label() { {tables.source.title} }
        for source in @sources {
          <menus.Option
            aria-label={source.title}
            selected={source == tables.source}
            on.click={tables.open(source)}
          >
            <span>{source.title}<small>{source.blurb}</small></span>
          </menus.Option>
        }
      </menus.Select>
      <button on.click={editors.edit_text(:own)}>
        <Icon name={icons.clipboard_paste}/>"Use your numbers"
      </button>
      <ShareButton/>
    </div>
  </header>
}
