// Every piece from the night, in a table.
import fields
import extra/data_table
import ../rules/finish { Surface }
import ../rules/kiln { Place }
import ../rules/night { Night, Piece }
import ../words
import ./inspector { SurfaceBadge }

data Entry { place: Place, title: Text, surface: Surface, peak: Int, minutes: Int, ash: Int }
pub Entry is fields.Fields

fn entry_for(piece: Piece) -> Entry {
  Entry {
    place: piece.place,
    title: piece.pot.title(),
    surface: piece.finish.surface,
    peak: piece.exposure.peak(),
    minutes: piece.exposure.minutes_at(piece.pot.glaze.melts_at),
    ash: piece.exposure.ash,
  }
}

pub view Register(night: Night, on.pick: Place) {
  live entries = night.pieces.map(entry_for)
  live columns = [
    data_table.column("title", "Piece"),
    data_table.column("surface", "Surface"),
    data_table.column("peak", "Peak (°C)"),
    data_table.column("minutes", "At melting heat (min)"),
    data_table.column("ash", "Ash (g)"),
    data_table.column("place", "Place", width: 280),
  ]
  live table = data_table.table(@entries, entry => "{entry.place}", @columns, is_paged: false)

  <data_table.Table
    table={@table}
    label="Pieces"
    empty="The kiln was fired with no pots in it."
    cards={false}
    style.max-height="20rem"
  >
    view cell(entry, field) {
      match field {
        "title" => <button class="link" on.click={on.pick(entry.place)}>{entry.title}</button>
        "surface" => <SurfaceBadge surface={entry.surface}/>
        "peak" => "{entry.peak.with_commas()}"
        "place" => "{words.address(entry.place)}"
        else => "{@table.cell_text(entry, field)}"
      }
    }
  </data_table.Table>
}
