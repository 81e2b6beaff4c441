// What the player is told of a save that couldn't be read whole.
import json { Json }

pub type Loss =
  | save
  // A tab that was already open goes on from the save before.
  | latest_save
  | round
  | plates(Size)
  // Not even the number of plates could be read.
  | cabinet
  // Anything else, such as the chart's switch, or a name that the page doesn't know.
  | part

// `text` is the save, just as it was found.
pub data Damage { text: Text, losses: List<Loss> }

Loss is Json
Damage is Json
