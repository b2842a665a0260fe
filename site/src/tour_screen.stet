// One packing list for several concerts that share a truck.
import text_search
import widgets/combobox { MultiSelect, Option }
import ../../src/packing
import ../../src/programs
import ./layout { Shell }
import ./packing_summary { PackingSummary }
import ./packing_table { DownloadButton, PackingTable }
import ./parts { PrintButton }
import ./wording

// `concerts` has the programs' ids with commas between them, so a tour can be sent as a link.
view TourScreen(edit concerts: Text = "") at "/tour" in Shell {
  live listed = await Server.programs.list()
  live list = await Server.packing.of_tour(ids_in(@concerts))
  live options = @listed.map(program => Option {
    value: program.outline.id,
    label: wording.program_label(program.outline.billing),
  })

  var typed = ""

  <title>"Pack for a tour"</title>
  <header>
    <hgroup>
      <h1>"Pack for a tour"</h1><p>"One truck that covers every piece in these concerts."</p>
    </hgroup>
    <PrintButton/>
    <DownloadButton list={@list} title="Tour"/>
  </header>
  <MultiSelect
    aria-label="Concerts"
    placeholder="Add a concert…"
    chosen={@options.filter(option => ids_in(@concerts).has(option.value))}
    options={@options.filter(option => text_search.contains(option.label, @typed))}
    on.search={@typed = value}
    on.change={@concerts = value.map(option => option.value).join(",")}
  />
  <PackingSummary list={@list}/>
  if @list.borrowing is :on_tour {
    <p class="muted">
      "Each concert's column has what it must bring, and the truck takes the most."
    </p>
  }
  <PackingTable list={@list}/>
}

fn ids_in(concerts: Str) -> List<Text> { concerts.split(',').list().map(id => Text(id)) }
