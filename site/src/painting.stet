// Paints a Scene on a canvas. The origin is the wheel's center, and the plate's radius is 100.
import browser
import math { tau }
import ./artwork { Inks }
import ./plate { Ware }
import ./scene { Ring, Scene }

type Pen = CanvasRenderingContext2D

const wheel_radius = 108.0
const plate_radius = 100.0
const bands_start = 16.0
const bands_end = 94.0
const gilt = "#c9a14a"

// The part of the plate that one band has to itself.
data Track { radius: F64, width: F64 }

fn track_of(band: Int, bands: Int) -> Track {
  width = (bands_end - bands_start) / F64(bands)
  Track { radius: bands_start + width * (F64(band) + 0.5), width }
}

pub fn paint(pen: CanvasRenderingContext2D, scene: Scene) {
  half = F64(pen.canvas.width) / 2.0
  pen.set_transform(half / wheel_radius, 0, 0, half / wheel_radius, half, half)
  pen.clear_rect(-wheel_radius, -wheel_radius, 2.0 * wheel_radius, 2.0 * wheel_radius)
  pen.line_cap = :round
  pen.line_join = :round

  paint_wheel(pen)
  paint_porcelain(pen, scene.ware, scene.rings.size)
  for band, ring in scene.rings {
    track = track_of(band, scene.rings.size)
    inks = artwork.inks(scene.ware, band)
    if ring.smear > 0.0 { paint_smear(pen, track, inks, ring.smear, scene.swirl) }
    if ring.drift != 0.0 { paint_wakes(pen, track, inks, ring) }
    paint_motifs(pen, track, inks, artwork.glaze(scene.ware), ring)
  }

  for band, ring in scene.rings { paint_pins(pen, track_of(band, scene.rings.size), ring.pins) }

  paint_light(pen, scene.is_lamp_on)
}

fn fill_disc(pen: Pen, radius: F64) {
  pen.begin_path()
  pen.arc(0, 0, radius, 0, tau)
  pen.fill()
}

fn stroke_arc(pen: Pen, radius: F64, width: F64, from: F64 = 0.0, turns: F64 = 1.0) {
  pen.line_width = width
  pen.begin_path()
  start = from - 0.25  // A canvas measures angles from the right, and a Scene from the top.
  pen.arc(0, 0, radius, start * tau, (start + turns) * tau)
  pen.stroke()
}

fn paint_wheel(pen: Pen) {
  iron = pen.create_radial_gradient(0, 1.5, plate_radius - 1.0, 0, 0, wheel_radius)
  iron.add_color_stop(0, "#05070b")
  iron.add_color_stop(0.55, "#262d3b")
  iron.add_color_stop(0.9, "#323b4d")
  iron.add_color_stop(1, "#161b26")
  pen.fill_style = iron
  fill_disc(pen, wheel_radius)
}

// Everything here is a plain circle, so only the bands can show that the plate has turned.
fn paint_porcelain(pen: Pen, ware: Ware, bands: Int) {
  pen.fill_style = artwork.glaze(ware)
  fill_disc(pen, plate_radius)

  pen.stroke_style = "{artwork.inks(ware, 0).accent}1c"
  for band in 1..bands by 2 {
    track = track_of(band, bands)
    stroke_arc(pen, track.radius, track.width)
  }

  pen.stroke_style = artwork.inks(ware, 0).body
  stroke_arc(pen, 96.8, 2.6)
  stroke_arc(pen, 12.5, 0.6)
  stroke_arc(pen, 8.0, 5.0)

  pen.stroke_style = gilt
  stroke_arc(pen, plate_radius - 0.6, 1.2)
  stroke_arc(pen, bands_start, 0.35)
  for band in 0..bands {
    track = track_of(band, bands)
    stroke_arc(pen, track.radius + track.width / 2.0, 0.35)
  }

  pen.fill_style = gilt
  fill_disc(pen, 3.5)
}

// A band that's too fast to see is a soft ring of its colors, with a few streaks in it.
fn paint_smear(pen: Pen, track: Track, inks: Inks, smear: F64, swirl: F64) {
  reach = track.width * 0.46
  wash = pen.create_radial_gradient(0, 0, track.radius - reach, 0, 0, track.radius + reach)
  wash.add_color_stop(0, "{inks.accent}00")
  wash.add_color_stop(0.22, "{inks.accent}60")
  wash.add_color_stop(0.55, "{inks.body}90")
  wash.add_color_stop(1, "{inks.body}00")
  pen.global_alpha = smear
  pen.stroke_style = wash
  stroke_arc(pen, track.radius, track.width)

  pen.global_alpha = smear * 0.2
  for streak in -4..=4 {
    radius = track.radius + F64(streak) * reach / 5.0
    pen.stroke_style = if streak % 2 == 0 { inks.body } else { "white" }
    stroke_arc(
      pen,
      radius,
      0.45,
      from: radius * radius + swirl * (0.09 + 0.03 * radius.sin()),
      turns: 0.45,
    )
  }

  pen.global_alpha = 1
}

fn paint_motifs(pen: Pen, track: Track, inks: Inks, glaze: Str, ring: Ring) {
  shape = artwork.shape(ring.motif)
  (body, accent, lines) = (Path2D(shape.body), Path2D(shape.accent), Path2D(shape.lines))

  // A crowd of ghosts is drawn smaller, since they'd be hard to count if they overlapped.
  room = tau * track.radius / F64(max(ring.places.size, 10))
  scale = min(track.width * 0.88, room) / artwork.motif_size
  for place in ring.places {
    pen.save()
    pen.rotate(place * tau)
    pen.translate(0, -track.radius)
    pen.scale(scale, scale)
    pen.global_alpha = ring.strength
    pen.fill_style = inks.body
    pen.fill(body)
    pen.fill_style = inks.accent
    pen.fill(accent)
    pen.stroke_style = glaze
    pen.line_width = 3
    pen.stroke(lines)
    pen.restore()
  }
}

// Each motif of a crawling band trails a wake, so a held picture still shows which way it went.
fn paint_wakes(pen: Pen, track: Track, inks: Inks, ring: Ring) {
  longest = min(0.55 / F64(ring.places.size), 0.2)
  pen.stroke_style = "{inks.body}38"
  for place in ring.places {
    for (offset, turns) in [(-0.12, longest * 0.8), (0.0, longest), (0.12, longest * 0.8)] {
      from = if ring.drift > 0.0 { place - turns } else { place }
      stroke_arc(pen, track.radius + offset * track.width, 0.5, from: from, turns: turns)
    }
  }
}

fn paint_pins(pen: Pen, track: Track, pins: [F64]) {
  pin = Path2D("M0 3L-1.7-0.2A2 2 0 1 1 1.7-0.2Z")
  pen.fill_style = "#ffcf3d"
  pen.stroke_style = "#2b2108"
  pen.line_width = 0.5
  for place in pins {
    pen.save()
    pen.rotate(place * tau)
    pen.translate(0, -track.radius - track.width / 2.0)
    pen.fill(pin)
    pen.stroke(pin)
    pen.restore()
  }
}

// The room's light is dim and warm, and the lamp's is white. Neither flickers.
fn paint_light(pen: Pen, is_lamp_on: Bool) {
  shade = pen.create_radial_gradient(-35, -45, 20, -10, -12, 120)
  shade.add_color_stop(0, if is_lamp_on { "rgb(20 30 60 / 0)" } else { "rgb(120 75 20 / 0.03)" })
  shade.add_color_stop(1, if is_lamp_on { "rgb(20 30 60 / 0.16)" } else { "rgb(50 28 8 / 0.26)" })
  pen.fill_style = shade
  fill_disc(pen, plate_radius)

  pen.stroke_style = "rgb(255 255 255 / 0.22)"
  for turns in [0.16, 0.1, 0.04] {
    stroke_arc(pen, 97.0, 1.1, from: 0.89 - turns / 2.0, turns: turns)
  }
}
