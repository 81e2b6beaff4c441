// What the page may know of a round's plate. The views get at it only through these (app.stet).
import ./plate { Motif, Plate, Sighting }
import ./round { Round }
import ./scene { Scene }
import ./strobe { Flash, Rate, Speed }

// How a band looked in the burst at this rate, if one has been paid for.
pub fn sighting(round: Round, band: Size, rate: Rate) -> Sighting? {
  require band < round.counts.size
  claim result
    == if round.bursts.has(rate) { some(round.puzzle.secret().sighting(band, rate)) } else { none }

  if round.bursts.has(rate) { round.puzzle.secret().sighting(band, rate) } else { none }
}

// One flash of the burst at this rate. Unless that has been paid for, the lamp stays off.
pub fn picture(round: Round, rate: Rate?, flash: Flash) -> Scene {
  claim if rate is some(paid) and round.bursts.has(paid) {
    identical(result, scene.flashed(round.puzzle.secret(), paid, flash))
  }

  if rate is some(paid) and round.bursts.has(paid) {
    scene.flashed(round.puzzle.secret(), paid, flash)
  } else {
    scene.spinning(round.puzzle.secret(), F64(flash))
  }
}

pub fn stopped_plate(round: Round) -> Plate? {
  claim result == if round.is_stopped { some(round.puzzle.secret()) } else { none }

  if round.is_stopped { round.puzzle.secret() } else { none }
}

// The motifs of the bands that no burst has shown.
pub fn unseen_motifs(round: Round) -> List<Motif> {
  spec plate = round.puzzle.secret()
  claim every motif: Motif {
    result.has(motif) == any i, band in plate.bands {
      band.motif == motif and every rate in round.bursts { plate.sighting(i, rate).motifs == 0 }
    }
  }

  var unseen = List<Motif>()
  for band, motif in round.puzzle.motifs() {
    if round.bursts.all(rate => sighting(round, band, rate)?.motion.look == :blurred) {
      unseen.push(motif)
    }
  }

  unseen
}

// Until the wheel is stopped, the plate could be swapped for any other that the paid bursts don't
// tell from it, and the page would get the same answer to every question, about any rate at all.
pub proof fn only_paid_bursts_show(one: Round, other: Round, band: Size, rate: Rate, flash: Flash) {
  require not one.is_stopped and not other.is_stopped and one.bursts == other.bursts
  require one.puzzle.ware() == other.puzzle.ware() and one.puzzle.motifs() == other.puzzle.motifs()
  require every paid in one.bursts { one.puzzle.secret().shows_like(other.puzzle.secret(), paid) }

  claim if band < one.counts.size { sighting(one, band, rate) == sighting(other, band, rate) }
  claim identical(picture(one, rate, flash), picture(other, rate, flash))
  claim identical(picture(one, none, flash), picture(other, none, flash))
  claim stopped_plate(one) == stopped_plate(other)
  claim one.is_right() == other.is_right() and one.is_won() == other.is_won()
  claim every speed: Speed { one.respun_at(speed) == other.respun_at(speed) }

  if one.bursts.has(rate) {
    scene.alike_plates_are_drawn_alike(one.puzzle.secret(), other.puzzle.secret(), rate, flash)
  }
}
