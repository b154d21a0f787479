// The farm, and everyone who lives on it.
import ./egrets { Egret }
import ./farm { Farm }
import ./village { Village }

pub data World { farm: Farm, village: Village, birds: List<Egret> }

pub fn World.new(take farm: Farm) -> World {
  village = Village(farm)
  World { farm, village, birds: egrets.flock() }
}

pub fn World.tick(edit self, villagers_help: Bool) {
  @farm.tick()
  @village.tick(edit @farm, villagers_help)
  egrets.tick(edit @birds, @farm)
}
