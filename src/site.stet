// The safety officer's site file. The server doesn't start unless all of it makes sense.
import json { Json }
import ./no_work { NoWorkHours }
import ./tables { Tables, Workload }
import ./units { Name }

// A reply names a location's failed sensors, and this keeps it within one packet.
const max_nearby_sensors = 24

pub const rest_task = "rest"

// A shelter that isn't listed is out of reach.
pub data Location { sensors: List<Name>, metres_to_shelter: Map<Name, Size> }
  where 1 <= sensors.size <= max_nearby_sensors, "must have 1 to 24 sensors"

type Tasks = Map<Name, Workload> where not it.has(rest_task), "can't include \"rest\""

pub data Site is Json {
  tables: Tables,
  no_work_hours: NoWorkHours,
  tasks: Tasks,
  crews: Set<Name>,
  sensors: Set<Name>,
  officers: Set<Name> = Set(),
  shelter_capacity: Map<Name, Size>,
  locations: Map<Name, Location>,
}
  where locations.all((_, location) => location.sensors.all(name => sensors.has(name))),
    "must list every sensor that a location names",
    locations.all(
      (_, location) => location.metres_to_shelter.all((name, _) => shelter_capacity.has(name))
    ), "must give a capacity for every shelter that a location names"

// The locations whose heat depends on this sensor.
pub fn Site.places_near(self, sensor: Name) -> List<Name> {
  claim every name, location in @locations { result.has(name) == location.sensors.has(sensor) }

  @locations.filter_map((name, location) => if location.sensors.has(sensor) { name } else { none })
}
