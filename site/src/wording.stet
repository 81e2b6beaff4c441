// The page's words for what the lamp shows.
import ./plate { Band, Motif, Sighting }
import ./strobe { Count, Look, Motion, Rate, Speed }

const most_rivals_named = 10

// This gives "7 swallows", or "1 moon".
pub fn counted_band(of: Band) -> Text {
  of.count.with_noun(of.motif.name, of.motif.plural.lower_ascii())
}

pub fn listed(items: [Text]) -> Text {
  if items.size < 2 { return items.join("") }
  "{items[..items.size - 1].join(", ")} and {items[items.size - 1]}"
}

// This gives "tulips, fish and swallows".
pub fn motif_names(motifs: [Motif]) -> Text {
  listed(motifs.map(motif => motif.plural.lower_ascii()))
}

pub fn rivals(speeds: [Speed]) -> Text {
  var names = speeds[..min(speeds.size, most_rivals_named)].map(speed => "{speed}")
  if speeds.size > most_rivals_named { names.push("{speeds.size - most_rivals_named} more") }
  match speeds.size {
    0 => "No rival speed is left."
    1 => "One rival speed fits them just as well: {listed(names)}."
    size => "{size} rival speeds fit them just as well: {listed(names)}."
  }
}

// This gives "12, 14, then 23".
pub fn firing_order(first: [Rate], next: [Rate]) -> Text {
  ending = listed(next.map(rate => "{rate}"))
  if first.is_empty() { ending } else { "{first.map(rate => "{rate}").join(", ")}, then {ending}" }
}

pub table look_name(look: Look) -> Str {
  :frozen   => "Frozen"
  :doubled  => "Doubled"
  :tripled  => "Tripled"
  :forward  => "Forward"
  :backward => "Backward"
  :blurred  => "Blurred"
}

pub fn past_tense(motion: Motion) -> Text {
  if motion.pace is none { motion.look.name } else { "crawled {motion.look.name}{at_pace(motion)}" }
}

table present_tense(look: Look) -> Str {
  :frozen   => "freeze"
  :doubled  => "double"
  :tripled  => "triple"
  :forward  => "crawl forward"
  :backward => "crawl backward"
  :blurred  => "blur"
}

// This gives "At speed 54 the tulips crawl forward at pace 1 and the swallows blur."
pub fn motions(of: [Band], speed: Speed, rate: Rate) -> Text {
  clauses = of.map(each => {
    motion = strobe.motion(each.count, speed, rate)
    "the {each.motif.plural.lower_ascii()} {present_tense(motion.look)}{at_pace(motion)}"
  })

  "At speed {speed} {listed(clauses)}."
}

// How the repeats that a band advances between flashes give it this look.
pub table cause(look: Look) -> Str {
  :frozen   => "a whole number"
  :doubled  => "half a repeat out"
  :tripled  => "a third of a repeat out"
  :forward  => "just over a whole number"
  :backward => "just under a whole number"
  :blurred  => "too far out to follow"
}

// How far a band gets between flashes, such as "8 + 1/2 repeats".
pub fn advance(count: Count, speed: Speed, rate: Rate) -> Text {
  whole = count * speed / rate
  slip = strobe.slip(count, speed, rate)
  if slip == 0 { return whole.with_noun("repeat", "repeats") }

  common = slip.gcd(rate)
  fraction = "{slip / common}/{rate / common}"
  if whole == 0 { "{fraction} of a repeat" } else { "{whole} + {fraction} repeats" }
}

fn at_pace(motion: Motion) -> Text {
  if motion.pace is some(pace) { " at pace {pace}" } else { "" }
}

// The sum that gives a band's pace, if it crawls.
pub fn pace_sum(of: Band, speed: Speed, rate: Rate) -> Text? {
  motion = strobe.motion(of.count, speed, rate)
  pace = try motion.pace
  passing = of.count * speed
  (side, nearest) = if motion.look == :forward {
    ("over", passing - pace)
  } else {
    ("under", passing + pace)
  }

  "{counted_band(of)} × {speed} = {passing}, which is {pace} {side} {nearest / rate} × {rate}: "
    + "{motion.look.name}{at_pace(motion)}."
}

// All that the picture of a burst tells, for someone who can't see it.
pub fn picture_label(rate: Rate, motifs: [Motif], sighting: fn(Size) -> Sighting?) -> Text {
  var text = "The plate at {rate} flashes a second."
  for i, motif in motifs {
    seen = sighting(i) else continue
    showing = if seen.motifs > 0 { ", {seen.motifs} showing" } else { "" }
    text.add(" {motif.plural}: {seen.motion.look.name}{at_pace(seen.motion)}{showing}.")
  }

  text
}

expect advance(1, 24, 24) == "1 repeat"
expect advance(1, 20, 24) == "5/6 of a repeat"
expect advance(7, 34, 24) == "9 + 11/12 repeats"
expect rivals([1, 2, 3, 4, 5, 6, 7, 8, 9, 10]).ends_with("8, 9 and 10.")
expect rivals([1, 2, 3, 4, 5, 6, 7, 8, 9, 10, 11]).ends_with("9, 10 and 1 more.")
