// A plate on the wheel, and all that one burst of the lamp tells about it.
import json { Json }
import ./strobe { Count, Look, Rate, Speed }

pub table Motif | plural: Str {
  moon          | "Moons"
  tulip         | "Tulips"
  fish          | "Fish"
  swallow       | "Swallows"
  blossom       | "Blossoms"
  fan           | "Fans"
  leaf          | "Leaves"
  moth          | "Moths"
}

// The style that a plate is painted in. It only sets the colors.
pub table Ware | title: Str {
  delft        | "Delft"
  imari        | "Imari"
  celadon      | "Celadon"
  rose         | "Famille rose"
}

pub data Band { motif: Motif, count: Count }

// The bands are listed from the center out.
pub data Plate { speed: Speed, bands: List<Band>, ware: Ware = :delft }

Motif is Json
Ware is Json
Band is Json
Plate is Json

pub fn Plate.motifs(self) -> List<Motif> { @bands.map(band => band.motif) }

// What someone can tell about one band from one burst: how it looks, and how many motifs show.
pub data Sighting { look: Look, motifs: Int }

pub fn Plate.sighting(self, band: Int, rate: Rate) -> Sighting {
  require 0 <= band < @bands.size

  count = @bands[band].count
  look = strobe.look(count, @speed, rate)
  Sighting { look, motifs: count * look.copies }
}

// Nobody could tell the two plates apart by a burst at this rate. Each band has the same look, with
// as many motifs showing, and one that crawls does so at the same pace.
pub spec fn Plate.shows_like(self, other: Plate, rate: Rate) -> Bool {
  @bands.size == other.bands.size and every i, band in @bands {
    seen = @sighting(i, rate)
    seen == other.sighting(i, rate)
      and if seen.look is :forward | :backward {
        strobe.slip(band.count, @speed, rate) == strobe.slip(band.count, other.speed, rate)
      }
  }
}
