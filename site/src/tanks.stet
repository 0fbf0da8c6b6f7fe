// How many tanks each farm has. The join is never told, so that can only raise or settle a doubt.
import json { Json }
import ./reading/farms { FarmKey }

pub const most_tanks = 9

pub type TankCount = Int where 1 <= it <= most_tanks

// `farm` is its heading, by which it's still listed once its dockets have gone.
pub data Setting { farm: Text, count: TankCount }

// Only the farms that have several tanks are kept.
pub data Tanks { by_farm: Map<FarmKey, Setting> = Map() }

pub Tanks is Json

pub fn Tanks.count(self, farm_key: FarmKey) -> TankCount { @by_farm.get(farm_key)?.count else 1 }

pub fn Tanks.with_setting(self, farm_key: FarmKey, setting: Setting) -> Tanks {
  claim result.count(farm_key) == setting.count
  claim every other: FarmKey { other == farm_key or result.count(other) == @count(other) }

  var by_farm = copy @by_farm
  if setting.count == 1 { _ = by_farm.swap_remove(farm_key) } else { by_farm[farm_key] = setting }
  Tanks { by_farm }
}
