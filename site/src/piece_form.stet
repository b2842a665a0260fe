// The dialogs in which a stage manager adds a piece, or changes one.
import editing { Draft }
import router
import ../../src/pieces { ListedPiece, PieceDetails }
import ./layout { Field }
import ./parts { FormDialog, SaveOrCancel }
import ./their_changes { SavedField, TheirChanges, saved_field }

pub view NewPieceDialog(on.close) {
  var draft = Draft<PieceDetails>.blank()

  <FormDialog title="New piece" on.close={on.close()}>
    <form
      edits={edit @draft}
      key="new"
      on.submit={
        id = await Server.pieces.add(form)
        router.push("/pieces/{id}")
      }
    >
      <PieceFields piece={edit @draft}/>
      <SaveOrCancel on.cancel={on.close()}/>
    </form>
  </FormDialog>
}

pub view PieceDialog(piece: ListedPiece, on.close) {
  var draft = Draft.of(piece.details)

  <FormDialog title="Edit piece" on.close={on.close()}>
    <form
      edits={edit @draft}
      key={piece.id}
      on.submit={
        await Server.pieces.update(piece.id, form)
        on.close()
      }
    >
      <TheirChanges saved={fields_of(piece.details)}/>
      <PieceFields piece={edit @draft}/>
      <SaveOrCancel on.cancel={on.close()}/>
    </form>
  </FormDialog>
}

fn fields_of(piece: PieceDetails) -> List<SavedField> {
  PieceDetails { title, composer, minutes } = piece
  length = if minutes is some(count) { "{count}" } else { "" }
  [saved_field("Title", title), saved_field("Composer", composer), saved_field("Minutes", length)]
}

view PieceFields(edit piece: Draft<PieceDetails>) {
  <Field label="Title" value={edit @piece.title} required autofocus autocomplete="off"/>
  <div class="field-row">
    <Field label="Composer" value={edit @piece.composer} required autocomplete="off"/>
    <Field
      label="Length in minutes"
      value={edit @piece.minutes}
      inputmode="numeric"
      placeholder="Optional"
    />
  </div>
}
