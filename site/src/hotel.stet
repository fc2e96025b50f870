// The hotels that can be played in. They differ in their skybridges, and in the length of their
// geared cables, which decides what floors the slow cars can reach.
import json { Json }
import ./building { Car, Floor }

// A skybridge has a door to every shaft from `west` to `east`.
pub data Bridge { floor: Floor, west: Car, east: Car }

pub table Hotel | title: Str      | blurb: Str {
  meridian      | "The Meridian"  | "Slow cars work the top half, so a trip down can lift a rival to the roof."
  belvedere     | "The Belvedere" | "Slow cars work the middle floors, and most bridges are short."
  orangery      | "The Orangery"  | "Slow cars reach the lobby, but their guests must change to go higher."
}

pub Hotel is Json

const meridian_bridges: List<Bridge> = [
  Bridge { floor: 2, west: 0, east: 5 },
  Bridge { floor: 4, west: 0, east: 5 },
  Bridge { floor: 6, west: 0, east: 5 },
]

const belvedere_bridges: List<Bridge> = [
  Bridge { floor: 2, west: 1, east: 4 },
  Bridge { floor: 4, west: 0, east: 2 },
  Bridge { floor: 4, west: 3, east: 5 },
  Bridge { floor: 5, west: 2, east: 3 },
  Bridge { floor: 6, west: 0, east: 5 },
]

const orangery_bridges: List<Bridge> = [
  Bridge { floor: 2, west: 0, east: 5 },
  Bridge { floor: 4, west: 1, east: 4 },
  Bridge { floor: 6, west: 0, east: 2 },
  Bridge { floor: 6, west: 3, east: 5 },
]

pub fn Hotel.bridges(self) -> [Bridge] {
  match self {
    :meridian => meridian_bridges
    :belvedere => belvedere_bridges
    :orangery => orangery_bridges
  }
}

pub table starting_floors(hotel: Hotel) -> [Floor; 6] {
  :meridian  => [4, 0, 8, 8, 0, 4]
  :belvedere => [4, 0, 6, 6, 0, 4]
  :orangery  => [4, 0, 4, 4, 0, 4]
}

// Whether a single bridge on this floor reaches both shafts.
pub fn Hotel.has_bridge(self, floor: Floor, first: Car, second: Car) -> Bool {
  @bridges().any(bridge => {
    bridge.floor == floor
      and bridge.west <= min(first, second)
      and max(first, second) <= bridge.east
  })
}
