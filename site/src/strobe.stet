// What a flashing lamp does to one painted band. It's all whole numbers, so a standstill is exact.
//
// A *repeat* is the arc from one motif to the next. A band of `count` motifs, on a wheel that makes
// `speed` turns a second, advances count × speed ÷ rate repeats between two flashes.

pub const max_count = 16

// Motifs in a band.
pub type Count = Int where 1 <= it <= max_count

// Turns of the wheel a second.
pub type Speed = Int where 1 <= it <= 200

// Flashes of the lamp a second.
pub type Rate = Int where 1 <= it <= 60

// A flash's place in its burst, from 0.
pub type Flash = u32

// The eye follows a band that lands within a sixth of a repeat of where it seemed to be.
const crawl_parts = 6

// How a band looks under the lamp. `copies` is how many times each of its motifs is seen.
pub table Look | copies: Size {
  frozen       | 1
  doubled      | 2
  tripled      | 3
  forward      | 1
  backward     | 1
  blurred      | 0
}

// How far past a whole number of repeats a band gets between flashes, in `rate`ths of a repeat.
pub fn slip(count: Count, speed: Speed, rate: Rate) -> Int { count * speed % rate }

pub fn look(count: Count, speed: Speed, rate: Rate) -> Look {
  // A band freezes exactly when it advances a whole number of repeats between flashes.
  claim (result == :frozen) == any repeats: Int { count * speed == repeats * rate }

  // It's doubled or tripled if it takes two flashes, or three, to do that.
  claim (result == :doubled) == (result != :frozen and 2 * count * speed % rate == 0)
  claim (result == :tripled) == (result != :frozen and 3 * count * speed % rate == 0)

  ahead = slip(count, speed, rate)
  behind = rate - ahead
  if ahead == 0 { return :frozen }
  if ahead == behind { return :doubled }
  if 3 * min(ahead, behind) == rate { return :tripled }
  if crawl_parts * ahead <= rate { return :forward }
  if crawl_parts * behind <= rate { return :backward }
  :blurred
}

// A band's look, and its pace if it crawls, in repeats a second.
pub data Motion { look: Look, pace: Int? = none }

pub fn motion(count: Count, speed: Speed, rate: Rate) -> Motion {
  claim result.look == look(count, speed, rate)
  claim (result.pace is not none) == (result.look is :forward | :backward)

  // The pace is the distance from count × speed to a multiple of the rate, and none is nearer.
  claim if result.pace is some(pace) {
    (any times: Int { (count * speed - times * rate).abs() == pace })
      and every times: Int { (count * speed - times * rate).abs() >= pace }
  }

  ahead = slip(count, speed, rate)

  // These are the multiples on either side.
  spec below = count * speed / rate
  prove (count * speed - below * rate).abs() == ahead
  prove (count * speed - (below + 1) * rate).abs() == rate - ahead

  match look(count, speed, rate) {
    :forward => Motion { look: :forward, pace: ahead }
    :backward => Motion { look: :backward, pace: rate - ahead }
    other => Motion { look: other }
  }
}

// Where a flash catches a band: how far past the top its next motif is, in `rate`ths of a repeat.
// With `later`, it's for the flash that comes so many after that one.
pub fn phase(count: Count, speed: Speed, rate: Rate, flash: Flash, later: u8 = 0) -> Int {
  // The wheel makes speed ÷ rate turns for each flash, and only whole repeats are left out.
  claim 0 <= result < rate
  claim any repeats: Int { count * speed * (flash + later) == repeats * rate + result }

  count * speed * (Int(flash) + later) % rate
}

// The phases that are blended into one picture of a band. Ghosts are listed from the top, and not
// as they're lit, since that order would tell a third over a whole repeat from a third under.
pub fn phases(count: Count, speed: Speed, rate: Rate, flash: Flash) -> List<Int> {
  claim result.size == look(count, speed, rate).copies
  claim every each in result { 0 <= each < rate }
  claim every later: u8 {
    if later < result.size { result.has(phase(count, speed, rate, flash, later: later)) }
  } by {
    ghosts_land_on_parts(count, speed, rate, flash, later)
  }

  match look(count, speed, rate) {
    :frozen | :forward | :backward => [phase(count, speed, rate, flash)]
    :doubled => [0, rate / 2]
    :tripled => [0, rate / 3, 2 * rate / 3]
    :blurred => []
  }
}

// The phases tell nothing of the speed but the look and the pace.
pub proof fn phases_follow_look(count: Count, one: Speed, other: Speed, rate: Rate, flash: Flash) {
  require motion(count, one, rate) == motion(count, other, rate)
  claim phases(count, one, rate, flash) == phases(count, other, rate, flash)

  // Each speed reaches its phase only by way of its slip.
  phase_follows_slip(count, one, rate, flash, 0)
  phase_follows_slip(count, other, rate, flash, 0)
}

// The word never contradicts the picture. A band that's called frozen is in the same place at each
// flash, no other band ever is, and one crawls just when it takes a short step that way.
pub proof fn looks_match_motion(count: Count, speed: Speed, rate: Rate, flash: Flash, next: Flash) {
  require next == flash + 1

  spec seen = look(count, speed, rate)
  spec step = phase(count, speed, rate, next) - phase(count, speed, rate, flash)
  claim (seen == :frozen) == (step == 0)
  claim (seen == :forward) == (0 < 6 * step.floor_mod(rate) <= rate)
  claim (seen == :backward) == (0 < 6 * (-step).floor_mod(rate) <= rate)

  prove step == slip(count, speed, rate) or step == slip(count, speed, rate) - rate
}

// No ghost hides behind another, which would make the player miscount. The flashes that are blended
// into one picture catch a band at least a third of a repeat apart.
pub proof fn ghosts_stand_apart(
  count: Count,
  speed: Speed,
  rate: Rate,
  flash: Flash,
  one: u8,
  other: u8,
) {
  require one < other < look(count, speed, rate).copies

  spec first = phase(count, speed, rate, flash, later: one)
  spec second = phase(count, speed, rate, flash, later: other)
  claim rate <= 3 * (second - first).abs() <= 2 * rate

  prove second == (first + (other - one) * slip(count, speed, rate)) % rate by {
    cases other == one + 1
  }
}

proof fn phase_follows_slip(count: Count, speed: Speed, rate: Rate, flash: Flash, later: u8) {
  claim phase(count, speed, rate, flash, later: later)
    == slip(count, speed, rate) * (flash + later) % rate
}

proof fn ghosts_land_on_parts(count: Count, speed: Speed, rate: Rate, flash: Flash, later: u8) {
  spec caught = phase(count, speed, rate, flash, later: later)
  claim if look(count, speed, rate) == :doubled { caught == 0 or 2 * caught == rate }
  claim if look(count, speed, rate) == :tripled {
    caught == 0 or 3 * caught == rate or 3 * caught == 2 * rate
  }

  phase_follows_slip(count, speed, rate, flash, later)
  multiples_of_a_part(slip(count, speed, rate), flash + later, rate)
}

proof fn multiples_of_a_part(part: Int, times: Size, rate: Rate) {
  spec left = part * times % rate
  claim if 2 * part == rate { left == 0 or 2 * left == rate }
  claim if 3 * part == rate or 3 * part == 2 * rate {
    left == 0 or 3 * left == rate or 3 * left == 2 * rate
  }
}
