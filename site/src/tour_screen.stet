// One packing list for several concerts that share a truck.
import calls
import router
import text_search
import widgets/combobox { MultiSelect, Option }
import ../../src/account
import ../../src/packing { PackingList }
import ../../src/programs { ListedProgram }
import ../../src/tours { ListedTour }
import ./catching_up { Screen, list_status }
import ./layout { Shell }
import ./packing_spreadsheet { SpreadsheetButton }
import ./packing_summary { PackingSummary }
import ./packing_table { PackingTable }
import ./packing_ticks { Truck }
import ./parts { EditOrRemove, PrintButton }
import ./tour_form { RenameTourDialog, SaveTourDialog }
import ./wording

const purpose = "One truck that covers every piece in these concerts."

// `concerts` has the programs' ids with commas between them, so a tour can be sent as a link.
view TourScreen(edit concerts: Text = "") at "/tour" in Shell {
  live me = await Server.account.me()
  live listed = await Server.programs.list()
  live list = await Server.packing.of_tour(ids_in(@concerts))
  live status = list_status(@list, Screen.tour_link(ids_in(@concerts), @listed))
  var is_saving = false

  <title>"Pack for a tour"</title>
  <header>
    <hgroup><h1>"Pack for a tour"</h1><p>{purpose}</p></hgroup>
    <PrintButton/>
    <SpreadsheetButton list={@list} status={@status} title="Tour"/>
    if @me.is_manager {
      <button class="primary" on.click={@is_saving = true}>"Save tour"</button>
    }
  </header>
  if @is_saving {
    <SaveTourDialog program_ids={ids_in(@concerts)} on.close={@is_saving = false}/>
  }
  <ConcertPicker
    listed={@listed}
    chosen_ids={ids_in(@concerts)}
    on.change={@concerts = value.join(",")}
  />
  <PackingSummary list={@list} status={@status}/>
  if @list.borrowing is :on_tour { <Explanation list={@list}/> }
  <PackingTable list={@list}/>
}

fn ids_in(concerts: Str) -> List<Text> { concerts.split(',').list().map(id => Text(id)) }

view SavedTourScreen(id: Text) at "/tours/{id}" in Shell {
  live me = await Server.account.me()
  live tour = await Server.tours.one(id)
  live listed = await Server.programs.list()
  live list = await Server.packing.of_saved_tour(id)
  live status = list_status(@list, Screen.saved_tour(@tour, @listed))

  <title>{@tour.name}</title>
  <TourHeader tour={@tour} may_edit={@me.is_manager}/>
  if @me.is_manager {
    <ConcertEditor tour={@tour} listed={@listed}/>
  } else {
    <ul class="tour-concerts">
      for program in @listed if @tour.program_ids.has(program.outline.id) key program.outline.id {
        <li>{wording.program_label(program.outline.billing)}</li>
      }
    </ul>
  }
  <PackingSummary list={@list} status={@status}/>
  <div class="row explanation">
    <Explanation list={@list}/>
    <SpreadsheetButton list={@list} status={@status} title={@tour.name}/>
  </div>
  <PackingTable list={@list} truck={Truck.tour(id)} may_edit={@me.is_manager}/>
}

view TourHeader(tour: ListedTour, may_edit: Bool) {
  live decision = calls.deciding_on(tour)
  var is_editing = false

  <header>
    <hgroup><h1>{tour.name}</h1><p>{purpose}</p></hgroup>
    <PrintButton/>
    if may_edit {
      <EditOrRemove
        name={tour.name}
        label="this tour"
        detail="Its ticks will go too. Its concerts stay."
        on.change={@is_editing = true}
        on.remove={
          await Server.tours.remove(@decision.seen)
          router.replace("/")
        }
      />
    }
  </header>
  if @is_editing {
    <RenameTourDialog tour={tour} on.close={@is_editing = false}/>
  }
}

view ConcertEditor(tour: ListedTour, listed: List<ListedProgram>) {
  // A concert comes or goes at once, while that's being saved.
  live shown_ids = {
    var ids = copy tour.program_ids
    for call in Server.tours.set_concert.pending {
      if call.args.id != tour.id { continue }
      ids.retain(id => id != call.args.program_id)
      if call.args.is_on_tour { ids.push(call.args.program_id) }
    }

    // One that has no chip yet mustn't look as if it had been taken out.
    listed.map(program => program.outline.id).filter(id => ids.has(id))
  }

  fn save(chosen_ids: [Text]) {
    added = chosen_ids.filter(id => not @shown_ids.has(id))
    taken_out = @shown_ids.filter(id => not chosen_ids.has(id))
    for id in added { Server.tours.set_concert(tour.id, id, true) }
    for id in taken_out { Server.tours.set_concert(tour.id, id, false) }
  }

  <ConcertPicker listed={listed} chosen_ids={@shown_ids} on.change={save(value)}/>
}

view ConcertPicker(listed: List<ListedProgram>, chosen_ids: List<Text>, on.change: List<Text>) {
  live options = listed.map(program => Option {
    value: program.outline.id,
    label: wording.program_label(program.outline.billing),
  })

  var typed = ""

  <MultiSelect
    aria-label="Concerts"
    placeholder="Add a concert…"
    chosen={@options.filter(option => chosen_ids.has(option.value))}
    options={@options.filter(option => text_search.contains(option.label, @typed))}
    on.search={@typed = value}
    on.change={on.change(value.map(option => option.value))}
  />
}

view Explanation(list: PackingList) {
  <p class="muted">
    if list.borrowing is :on_tour {
      "Each concert's column has what it must bring, and the truck takes the most."
    } else {
      "Each item is packed for the concert that needs the most of it."
    }
  </p>
}
