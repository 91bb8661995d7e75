// Everything that the agronomist has entered. The rest is worked out from this.
import json { Json }
import ./grain { Settings }
import ./harvest { Harvest }
import ./log
import ./plan_text
import ./repairs { Repairs }
import ./route { Driving }

pub data Trial {
  name: Text = "",
  plan_text: Text = "",
  log_text: Text = "",
  settings: Settings = Settings {},
  driving: Driving = Driving {},
  repairs: Repairs = Repairs(),
}

pub Trial is Json

// Fails if the plan or the log can't be read.
pub fn Trial.harvest(self) -> Harvest {
  Harvest(plan_text.read(@plan_text), log.read(@log_text).weighings, @driving, @repairs, @settings)
}
