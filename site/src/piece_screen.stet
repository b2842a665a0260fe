// One piece, and what each section needs for it.
import calls
import router
import widgets/dialog
import ../../src/account
import ../../src/pieces { ListedPiece }
import ./layout { Shell }
import ./parts { EditOrRemove }
import ./piece_form { PieceDialog }
import ./wording

view PieceScreen(id: Text) at "/pieces/{id}" in Shell {
  live me = await Server.account.me()
  live piece = await Server.pieces.one(id)

  <title>{@piece.details.title}</title>
  <PieceHeader piece={@piece} may_edit={@me.is_manager}/>
}

view PieceHeader(piece: ListedPiece, may_edit: Bool) {
  live title = piece.details.title
  live decision = calls.deciding_on(piece)
  var is_editing = false

  action remove() {
    skip if running

    detail = wording.entries_go_too(piece.entry_count)
    if await dialog.confirm(
      "Remove {@title}?",
      detail: detail,
      accept: "Remove",
      is_destructive: true,
    ) {
      await Server.pieces.remove(@decision.seen)
      router.replace("/")
    }
  }

  <header>
    <hgroup><h1>{@title}</h1><p>{wording.byline(piece.details)}</p></hgroup>
    if may_edit {
      <EditOrRemove name="this piece" on.change={@is_editing = true} on.remove={remove()}/>
    }
  </header>
  if @is_editing {
    <PieceDialog piece={piece} on.close={@is_editing = false}/>
  }
}
