// Every piece that the orchestra plays.
import fields
import extra/data_table { DataTable }
import ../../src/pieces { ListedPiece }
import ./layout { Shell }

data PieceRow { id: Text, title: Text, composer: Text, minutes: Int? }

PieceRow is fields.Fields

fn PieceRow.new(piece: ListedPiece) -> PieceRow {
  details = piece.details
  PieceRow {
    id: piece.id,
    title: details.title,
    composer: details.composer,
    minutes: details.minutes,
  }
}

view RepertoireScreen() at "/" in Shell {
  live repertoire = await Server.pieces.list()
  live columns = [
    data_table.column("title", "Piece", cell_class: "wrap"),
    data_table.column("composer", "Composer", filter: true),
    data_table.column("minutes", "Minutes"),
  ]
  live rows = @repertoire.map(piece => PieceRow(piece))
  live table = data_table.table(@rows, row => row.id, @columns)

  <title>"Repertoire"</title>
  <header>
    <hgroup><h1>"Repertoire"</h1><p>"What each piece needs on stage."</p></hgroup>
  </header>
  <DataTable table={@table} label="Pieces" empty="There are no pieces yet."/>
}
