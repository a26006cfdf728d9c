// The safety officer's site file. The server doesn't start unless all of it makes sense.
import json { Json }
import ./no_work { NoWorkHours }
import ./tables { Tables }
import ./units { Name }

pub data Site is Json { tables: Tables, no_work_hours: NoWorkHours, sensors: Set<Name> }
