// All that's kept between visits.
import json { Json }
import ./round { Round }

pub data Progress { round: Round? = none }

Progress is Json
