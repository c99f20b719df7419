// The whole list of compounds, with a count of those that people have made on this device.
import fields
import json { Json }
import storage
import extra/data_table
import widgets/dialog
import ./lexicon { compounds }

data Entry { compound: Text, halves: Text, made: Int }
Entry is fields.Fields

data Tally { times_made: Map<Text, Int> = Map() }
Tally is Json

live tally = storage.slot("word_book", Tally {}, shows_notice: false)

pub live counts = @tally.value.times_made
pub live is_unsaved = @tally.has_failed

pub fn record(spelling: Text) {
  @tally.change(it => it.times_made.get_or_insert(spelling, 0) += 1)
}

pub view WordBook(on.close) {
  live entries = compounds.map(entry => Entry {
    compound: entry.spelling(),
    halves: "{entry.head} + {entry.tail}",
    made: @tally.value.times_made.get(entry.spelling()) else 0,
  })

  live found = @entries.count(entry => entry.made > 0)
  live columns = [
    data_table.column("compound", "Compound", width: 110),
    data_table.column("halves", "Halves", width: 104),
    data_table.column("made", "Made", width: 64, numeric: true, searchable: false),
  ]
  live table = data_table.table(
    @entries,
    entry => entry.compound,
    @columns,
    default_sort: "-made,compound",
    is_paged: false,
  )

  <dialog.Dialog class="word-book" aria-label="Word book" on.close={on.close()}>
    <h2>"Word book"</h2>
    <p>"Only these words couple. You've made {@found} of the {compounds.size}."</p>
    <progress aria-label="Compounds made" max={compounds.size} value={@found}></progress>
    <data_table.Search table={@table} label="Find a word"/>
    <data_table.Table
      table={@table}
      class="entries"
      label="Compounds"
      empty="No compound has that in it."
      cards={false}
    />
    <footer><button on.click={on.close()}>"Close"</button></footer>
  </dialog.Dialog>
}
