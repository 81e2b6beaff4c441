// All that's kept between visits.
import json { Json }
import ./round { Round }

pub data Progress {
  round: Round? = none,
  // Whether the chart crosses out the speeds that don't fit.
  is_helped: Bool = true,
}

Progress is Json
