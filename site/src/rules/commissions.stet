// What the kiln's customers are hoping for. Each has to be met by a single firing.
import json { Json }
import ./kiln
import ./night { Night, Piece, dawn }
import ./pots { Pot }

pub table Commission | client: Str         | wanted: Int | wish: Str {
  tea_house          | "The tea house"     | 20          | "Twenty glossy celadon bowls."
  collector          | "The collector"     | 3           | "Three glossy jars of bare clay, each with 80 g of ash or more."
  temple             | "The temple"        | 10          | "Ten glossy shino pieces, none with more than 8 g of ash."
  woodcutter         | "The woodcutter"    | 40          | "Forty glossy pieces, from 60 logs or fewer."
  market             | "The autumn market" | 60          | "A glossy piece from every place in the kiln."
}

pub Commission is Json

pub const woodcutters_limit = 60  // In logs.

// The logs that a night burned, if they're too many for this client.
pub fn Commission.too_many_logs(self, night: Night) -> Int? {
  spec burned = night.pile_at(dawn).burned
  claim (result is not none) == (self == :woodcutter and burned > 60)
  claim if result is some(logs) { logs == burned }

  logs = night.ledger.filled.total()
  if self == :woodcutter and logs > woodcutters_limit { logs } else { none }
}

// How many of a night's pieces the client would take.
pub fn Commission.suitable(self, night: Night) -> Int {
  claim result <= night.count(:glossy)

  if @too_many_logs(night) is not none { return 0 }
  night.pieces.count(piece => piece.finish.surface == :glossy and @suits(piece))
}

pub fn Commission.is_met_by(self, night: Night) -> Bool {
  // These follow the words of each wish.
  claim result == match self {
    :tea_house => night.pieces.count(
      piece => is_glossy(piece) and piece.pot.glaze == :celadon and piece.pot.shape == :bowl
    ) >= 20
    :collector => night.pieces.count(
      piece => is_glossy(piece)
        and piece.pot.glaze == :bare
        and piece.pot.shape == :jar
        and piece.exposure.ash >= 80
    ) >= 3
    :temple => night.pieces.count(
      piece => is_glossy(piece) and piece.pot.glaze == :shino and piece.exposure.ash <= 8
    ) >= 10
    :woodcutter => night.pieces.count(is_glossy) >= 40 and night.ledger.filled.turns.sum() <= 60
    :market => night.pieces.count(is_glossy) >= kiln.place_count
  }

  // Nobody complains of a firing that meets their commission.
  claim if result { @too_many_logs(night) is none }

  @suitable(night) >= @wanted
}

spec fn is_glossy(piece: Piece) -> Bool { piece.finish == :melted }

fn Commission.suits(self, piece: Piece) -> Bool {
  match self {
    :tea_house => piece.pot == Pot { shape: :bowl, glaze: :celadon }
    :collector => piece.pot == Pot { shape: :jar, glaze: :bare } and piece.exposure.ash >= 80
    :temple => piece.pot.glaze == :shino and piece.exposure.ash <= 8
    :woodcutter | :market => true
  }
}
