// The dialogs in which a stage manager saves a tour under a name, or renames one.
import editing { Draft }
import router
import ../../src/tours { ListedTour }
import ./layout { Field }
import ./parts { FormDialog, SaveOrCancel }

pub view SaveTourDialog(program_ids: List<Text>, on.close) {
  <FormDialog
    title="Save this tour"
    subtitle="It will be listed on Programs, and can be ticked off."
    on.close={on.close()}
  >
    <form
      on.submit={
        id = await Server.tours.add(program_ids, form)
        router.push("/tours/{id}")
      }
    >
      <Field label="Name" name="name" required autofocus autocomplete="off"/>
      <SaveOrCancel on.cancel={on.close()}/>
    </form>
  </FormDialog>
}

pub view RenameTourDialog(tour: ListedTour, on.close) {
  var draft = Draft.of(tour.name)

  <FormDialog title="Rename tour" on.close={on.close()}>
    <form
      edits={edit @draft}
      key={tour.id}
      on.submit={
        await Server.tours.rename(tour.id, form)
        on.close()
      }
    >
      <Field label="Name" value={edit @draft} required autofocus autocomplete="off"/>
      <SaveOrCancel on.cancel={on.close()}/>
    </form>
  </FormDialog>
}
