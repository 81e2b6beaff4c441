// What the debrief works out once the wheel has stopped, and the plate is no longer a secret.
import ./plate { Plate }
import ./strobe { Count, Rate }

// The first burst that doubled or tripled a band to the count that the player named.
pub fn misleading_burst(plate: Plate, bursts: [Rate], band: Size, named: Count) -> Rate? {
  require band < plate.bands.size

  spec count = plate.bands[band].count
  claim result == bursts.first_where(rate => {
    look = strobe.look(count, plate.speed, rate)
    (look == :doubled and named == 2 * count) or (look == :tripled and named == 3 * count)
  })

  if named == plate.bands[band].count { return none }
  bursts.first_where(rate => plate.sighting(band, rate).motifs == named)
}
