// The dialogs in which a stage manager saves a tour under a name, or renames one.
import editing { Draft }
import router
import ../../src/tours { ListedTour }
import ./name_form { NameDialog, NameField }

pub view SaveTourDialog(program_ids: List<Text>, on.close) {
  <NameDialog
    title="Save this tour"
    subtitle="It will be listed on Programs, and can be ticked off."
    on.close={on.close()}
    on.submit={
      id = await Server.tours.add(program_ids, form)
      router.push("/tours/{id}")
    }
  >
    <NameField name="name"/>
  </NameDialog>
}

pub view RenameTourDialog(tour: ListedTour, on.close) {
  var draft = Draft.of(tour.name)

  <NameDialog
    title="Rename tour"
    edits={edit @draft}
    key={tour.id}
    on.close={on.close()}
    on.submit={
      await Server.tours.rename(tour.id, form)
      on.close()
    }
  >
    <NameField value={edit @draft}/>
  </NameDialog>
}
