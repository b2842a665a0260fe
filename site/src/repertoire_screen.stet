// Every piece that the orchestra plays.
import fields
import icons { Icon }
import extra/data_table
import ../../src/account
import ../../src/pieces { ListedPiece }
import ./layout { Shell }
import ./parts { Completeness }
import ./piece_form { NewPieceDialog }
import ./wording

data PieceRow {
  id: Text,
  title: Text,
  composer: Text,
  minutes: Int?,
  players: Int,
  blanks: Int,
  is_finished: Bool,
}

PieceRow is fields.Fields

fn PieceRow.new(piece: ListedPiece) -> PieceRow {
  PieceRow {
    id: piece.id,
    title: piece.details.title,
    composer: piece.details.composer,
    minutes: piece.details.minutes,
    players: piece.players,
    blanks: piece.blank_count,
    is_finished: piece.is_finished,
  }
}

view RepertoireScreen() at "/pieces" in Shell {
  live me = await Server.account.me()
  live repertoire = await Server.pieces.list()
  live columns = [
    data_table.column("title", "Piece", cell_class: "wrap"),
    data_table.column("composer", "Composer", filter: true),
    data_table.column("minutes", "Minutes", searchable: false),
    data_table.column("players", "Players", searchable: false),
    data_table.column("blanks", "Entries", searchable: false),
  ]
  live rows = @repertoire.map(piece => PieceRow(piece))
  live table = data_table.table(@rows, row => row.id, @columns)
  var is_adding = false

  <title>"Repertoire"</title>
  <header>
    <hgroup><h1>"Repertoire"</h1><p>"What each piece needs on stage."</p></hgroup>
    if @me.is_manager {
      <button class="primary" on.click={@is_adding = true}>
        <Icon name={icons.plus}/>"New piece"
      </button>
    }
  </header>
  if @is_adding { <NewPieceDialog on.close={@is_adding = false}/> }
  <data_table.DataTable table={@table} label="Pieces" empty="There are no pieces yet.">
    view cell(row, field) {
      match field {
        "title" => <a class="row-link" href="/pieces/{row.id}">{row.title}</a>
        "players" => "{wording.figure(row.players, row.is_finished)}"
        "blanks" => <Completeness is_finished={row.is_finished} blank_count={row.blanks}/>
        else => "{@table.cell_text(row, field)}"
      }
    }
  </data_table.DataTable>
}
