// The safety officer's site file. The server doesn't start unless all of it makes sense.
import json { Json }
import ./tables { Tables }
import ./units { Name }

pub data Site is Json { tables: Tables, sensors: Set<Name> }
