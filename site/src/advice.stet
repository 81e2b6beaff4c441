// What the chart says when: the `standing`, and then the `words` for what `choose` gives.
import ./clues { Clue }
import ./evidence
import ./puzzle { Kind }
import ./round { Round }
import ./strobe { Count, Rate, Speed }

// With more speeds left than this, a forecast would be too long to take in.
const most_speeds_forecast = 10

pub type Advice =
  | work_it_out
  | fire_first
  | miscounted
  | nothing_more
  | out_of_bursts
  | count_first
  | divide_speed
  | check_counts
  | keep_trying
  | narrow_down
  | turn_dial
  | count_again
  // The groups that a burst at the tuned rate would sort the speeds into.
  | forecast(List<List<Speed>>)

// `known` is the clues that the chart goes by, and `possible` is the speeds that they leave.
pub fn choose(
  round: Round,
  is_helped: Bool,
  known: [Clue],
  possible: [Speed],
  tuned: Rate,
) -> Advice {
  // The player is told that no bursts are left just when that's so, and another could have helped.
  spec is_spent = not round.bursts.is_empty() and round.rates_left().is_empty()
  spec could_use_burst =
    possible.size > 1 or (possible.size == 1 and not evidence.unseen_motifs(round).is_empty())
  claim (result == :out_of_bursts) == (is_helped and is_spent and could_use_burst)

  // Once they're spent, nothing that's said asks for another.
  claim if is_spent {
    result is :work_it_out | :miscounted | :nothing_more | :out_of_bursts
  }

  if not is_helped { return :work_it_out }
  if round.bursts.is_empty() { return :fire_first }
  if possible.is_empty() { return :miscounted }
  if possible.size == 1 and evidence.unseen_motifs(round).is_empty() { return :nothing_more }

  // All the advice below this line counts on another burst.
  if round.rates_left().is_empty() { return :out_of_bursts }
  if known.is_empty() { return :count_first }
  if possible.size == 1 { return advice_on_blur(round, possible[0]) }
  if possible.size > most_speeds_forecast { return :narrow_down }

  groups = clues.lookalikes(possible, round.counts, tuned)
  if groups.size == 1 {
    return advice_on_tie(round.rates_left(), possible, round.counts)
  }

  :forecast(groups)
}

pub fn standing(known: [Clue], possible: [Speed]) -> Text {
  if known.is_empty() { return "" }
  match possible {
    [] => ""
    [only] => "If your counts are right, only {only} fits. "
    else => "{possible.size} speeds fit. "
  }
}

pub fn words(advice: Advice, kind: Kind, tuned: Rate) -> Text {
  tie = "At {tuned} the bands you've counted can't tell them apart."
  match advice {
    :work_it_out => "A band freezes when its count × the speed is a multiple of the flash rate. "
      + "A crawl's pace is how far that is from the nearest multiple."
    :fire_first => "Fire a burst and count a band. Speeds that don't fit will be crossed out."
    :miscounted => "No speed fits, so a count is wrong. Was a pale band doubled or tripled?"
    :nothing_more => ""
    :out_of_bursts => "No bursts are left, so count what they showed and give your best answer."
    :count_first => "Now count a band that you can see. If they're all a blur, try another rate."
    :divide_speed => "To see a band that's still a blur, try a rate that divides the speed."
    :check_counts =>
      "But one of your bursts would then have frozen every band, so check your counts."
    :keep_trying if kind == :ordinary =>
      "No rate of this lamp divides it, so a band that's still a blur may take a few tries."
    :keep_trying =>
      "No rate of this lamp divides it, so none is sure to freeze a band that's still a blur."
    :narrow_down => "Count another band, or try another rate."
    :turn_dial => "{tie} Turn the dial."
    :count_again =>
      "{tie} Nor can they at any other rate, so count another band, or check your counts."
    :forecast(_) => "A burst at {tuned} would sort them into"
  }
}

spec fn can_freeze_all(rates: [Rate], speed: Speed) -> Bool {
  any rate in rates {
    every count: Count { strobe.look(count, speed, rate) == :frozen }
  }
}

// How to see a band that has only been a blur, once the speed is known.
fn advice_on_blur(round: Round, speed: Speed) -> Advice {
  // The player is sent to find a rate just when they can fire one that would freeze any band at
  // all.
  claim (result == :divide_speed) == can_freeze_all(round.rates_left(), speed)

  // If they've already fired such a rate, the blur shows that this isn't the speed.
  claim if result != :divide_speed {
    result
      == if can_freeze_all(round.bursts, speed) { Advice.check_counts } else { Advice.keep_trying }
  }

  // A lone mark is the hardest band to freeze.
  prove every rate: Rate {
    (strobe.look(1, speed, rate) == :frozen) == (speed % rate == 0)
  }

  if round.rates_left().any(rate => speed % rate == 0) { return :divide_speed }
  if round.bursts.any(rate => speed % rate == 0) { :check_counts } else { :keep_trying }
}

// What to do when the tuned rate wouldn't tell these speeds apart.
fn advice_on_tie(rates_left: [Rate], speeds: [Speed], counts: [Count?]) -> Advice {
  // The player is sent to the dial just when it has a rate left that would tell two of them apart.
  spec would_work = any rate in rates_left {
    any one in speeds {
      any other in speeds { not clues.look_alike(one, other, counts, rate) }
    }
  }

  claim result == if would_work { Advice.turn_dial } else { Advice.count_again }

  can_sort = rates_left.any(rate => clues.lookalikes(speeds, counts, rate).size > 1)
  if can_sort { :turn_dial } else { :count_again }
}
