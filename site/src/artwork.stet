// The painter's pattern book: the shape of each motif, and the colors of each ware.
import ./plate { Motif, Ware }

// A motif is SVG paths in a square of this size, centered on 0, with the plate's rim above it.
pub const motif_size = 100.0

// `body` and `accent` are filled, and then `lines` are scratched through them to the glaze.
pub data Shape { body: Text, accent: Text, lines: Text }

pub table shape(motif: Motif) -> Shape {
  :moon    => moon
  :tulip   => tulip
  :fish    => fish
  :swallow => swallow
  :blossom => blossom
  :fan     => fan
  :leaf    => leaf
  :moth    => moth
}

const moon = Shape {
  body: "M14-44A46 46 0 1 0 42 20A36 36 0 1 1 14-44Z",
  accent: "M18-28L23-14L37-9L23-4L18 10L13-4L-1-9L13-14Z",
  lines: "M-34-8C-37 10-27 28-10 34",
}

const tulip = Shape {
  body: "M0 14C-22 14-29-6-26-38Q-14-34-9-23Q-7-38 0-48Q7-38 9-23Q14-34 26-38C29-6 22 14 0 14Z",
  accent: "M-3 14H3V36Q14 16 40 14C34 36 18 47 0 48C-18 47-34 36-40 14Q-14 16-3 36Z",
  lines: "M-9-22Q-12-2 0 9Q12-2 9-22M-27 24Q-18 29-10 39M27 24Q18 29 10 39",
}

const fish = Shape {
  body: "M49 0C34-26 0-30-26-4V4C0 30 34 26 49 0Z",
  accent: "M-22 0Q-32-20-50-25Q-41 0-50 25Q-32 20-22 0Z"
    + "M20-21Q8-38-14-35Q-7-27-8-17Z M14 21Q8 35-8 35Q-3 27-4 18Z",
  lines: "M25-13Q17 0 25 13M34-4h1M11-12Q3-6 10 0Q3 6 11 12M-3-9Q-10-4-4 0Q-10 4-3 9",
}

const swallow = Shape {
  body: "M26-9L20-8C18-30-2-46-32-48Q-8-30-7-7L-18-5L-50-18L-30 0"
    + "L-50 18L-18 5L-7 7Q-8 30-32 48C-2 46 18 30 20 8L26 9Z",
  accent: "M50 0L39-4Q34-11 25-9Q21 0 25 9Q34 11 39 4Z",
  lines: "M9-11Q6-27-8-36M9 11Q6 27-8 36M14 0H-12",
}

const blossom = Shape {
  body: "M-15 -20A17 17 0 1 1 15 -20A17 17 0 1 1 24 8A17 17 0 1 1 0 25A17 17 0 1 1 -24 8A17 17 0 1 1 -15 -20Z",
  accent: "M-11 0A11 11 0 1 0 11 0A11 11 0 1 0-11 0Z",
  lines: "M-12 0A12 12 0 1 0 12 0A12 12 0 1 0-12 0M0-19V-33M18-6L31-10M11 15L19 27M-11 15L-19 27M-18-6L-31-10",
}

const fan = Shape {
  body: "M-19 14L-49-16A66 66 0 0 1 49-16L19 14A27 27 0 0 0-19 14Z",
  accent: "M0 33L-16 17A23 23 0 0 1 16 17ZM0 30L7 44H-7Z",
  lines: "M0 3V-31M-9 5L-17-28M9 5L17-28M-16 8L-33-20M16 8L33-20",
}

const leaf = Shape {
  body: "M-28 28C-44-14-6-42 42-42C42 6 14 44-28 28Z",
  accent: "M-24 19L-19 24L-38 46L-46 38Z",
  lines: "M-20 20L28-28M-10 10L-15-12M-10 10L12 15M4-4L1-24M4-4L24-1",
}

const moth = Shape {
  body: "M0-10C12-34 34-44 48-38C50-14 34 4 0 4C-34 4-50-14-48-38C-34-44-12-34 0-10Z",
  accent: "M0-28Q7-16 4 6C40 2 42 30 26 42Q10 38 3 20L0 34L-3 20Q-10 38-26 42C-42 30-40 2-4 6Q-7-16 0-28Z",
  lines: "M12-8L37-28M17-5L36-14M-12-8L-37-28M-17-5L-36-14M22 23h1M-22 23h-1",
}

pub data Inks { body: Literal, accent: Literal }

const cobalt = "#1c3f94"
const sky = "#5b8ad0"
const iron_red = "#bd3a20"
const gold = "#c8962e"
const pine = "#17594a"
const jade = "#4f9670"
const umber = "#74452a"
const pink = "#c9416f"

pub table glaze(ware: Ware) -> Literal {
  :delft   => "#f5f7fa"
  :imari   => "#fbf6ea"
  :celadon => "#dcecdf"
  :rose    => "#fdf6f3"
}

// Neighboring bands alternate, so that they're easy to tell apart even as a blur.
pub fn inks(ware: Ware, band: Int) -> Inks { alternating_inks(ware, band % 2 == 0) }

table alternating_inks(ware: Ware, is_even: Bool) -> Inks {
  :delft   | true  => Inks { body: cobalt, accent: sky }
  :delft   | false => Inks { body: "#2f68bd", accent: gold }
  :imari   | true  => Inks { body: iron_red, accent: gold }
  :imari   | false => Inks { body: cobalt, accent: iron_red }
  :celadon | true  => Inks { body: pine, accent: jade }
  :celadon | false => Inks { body: umber, accent: gold }
  :rose    | true  => Inks { body: pink, accent: jade }
  :rose    | false => Inks { body: "#23796f", accent: gold }
}
