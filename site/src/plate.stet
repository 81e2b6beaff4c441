// A plate on the wheel, and all that one burst of the lamp tells about it.
import json { Json }
import ./strobe { Count, Motion, Rate, Speed }

pub table Motif | plural: Str {
  moon          | "Moons"
  tulip         | "Tulips"
  fish          | "Fish"
  swallow       | "Swallows"
  blossom       | "Blossoms"
  fan           | "Fans"
  leaf          | "Leaves"
  moth          | "Moths"
}

// The style that a plate is painted in. It only sets the colors.
pub table Ware | title: Str {
  delft        | "Delft"
  imari        | "Imari"
  celadon      | "Celadon"
  rose         | "Famille rose"
}

pub data Band { motif: Motif, count: Count }

// The bands are listed from the center out.
pub data Plate { speed: Speed, bands: List<Band>, ware: Ware = :delft }

Motif is Json
Ware is Json
Band is Json
Plate is Json

pub fn Plate.motifs(self) -> List<Motif> { @bands.map(band => band.motif) }

// What someone can tell about one band from one burst: how it moves, and how many motifs show.
pub data Sighting { motion: Motion, motifs: Int }

pub fn Plate.sighting(self, band: Int, rate: Rate) -> Sighting {
  require 0 <= band < @bands.size

  count = @bands[band].count
  motion = strobe.motion(count, @speed, rate)
  Sighting { motion, motifs: count * motion.look.copies }
}

// Nobody could tell the two plates apart by a burst at this rate. Each band has the same look, with
// as many motifs showing, and one that crawls does so at the same pace.
pub spec fn Plate.shows_like(self, other: Plate, rate: Rate) -> Bool {
  @bands.size == other.bands.size
    and every band in 0..@bands.size { @sighting(band, rate) == other.sighting(band, rate) }
}
