// The title, and the choice of table and of year.
import icons { Icon }
import widgets/menus
import ./editors
import ./sharing { ShareButton }
import ../shelf { Source }
import ../state/tables
import ../state/tour
import ../wording

live has_shared = not tables.ledger_at(:shared).is_empty()
live sources = Source.all.filter(source => source != :shared or @has_shared)

pub view Masthead() {
  <header class="masthead">
    <h1>"Small villages " <em>"win everything"</em></h1>
    <div class="row">
      <menus.Select aria-label="Table" popup_class="sources">
        view label() { {tables.source.title} }
        for source in @sources {
          <menus.Option
            aria-label={source.title}
            selected={source == tables.source}
            on.click={tables.open(source)}
          >
            <span>{source.title}<small>{source.blurb}</small></span>
          </menus.Option>
        }
      </menus.Select>
      if not tables.years.is_empty() { <YearChoice/> }
      <button on.click={editors.edit_text(:own)}>
        <Icon name={icons.clipboard_paste}/>"Use your numbers"
      </button>
      <ShareButton/>
    </div>
  </header>
}

view YearChoice() {
  <menus.Select aria-label="Year shown" class="year-choice" popup_class="years">
    view label() { <span>{tables.year else wording.all_years}</span> }
    <menus.Option selected={tables.year is none} on.click={tour.choose_year(none)}>
      {wording.all_years}
    </menus.Option>
    for year in tables.years {
      <menus.Option selected={tables.year == year} on.click={tour.choose_year(year)}>
        {year}
      </menus.Option>
    }
  </menus.Select>
}
