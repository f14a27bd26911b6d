// What a band's temperature means for its farms.
import ./climate { Temperature, degree }

// From here up, meltwater pours off the highlands faster than the rivers can carry it.
pub const flood_point = 22 * degree

// A farm's crop grows by a ration for every two degrees, up to this temperature.
pub const best_crop_point = 12 * degree
const least_crop = 4
pub const best_crop = 10

pub table Condition | label: Str {
  frozen            | "Frozen"
  melting           | "Melting"
  thawed            | "Thawed"
  flooded           | "Flooded"
}

pub fn condition(temperature: Temperature) -> Condition {
  claim (result == :thawed) == (0 <= temperature < 2200)
  claim (result == :flooded) == (temperature >= 2200)
  claim (result == :frozen) == (temperature <= -1000)

  if temperature <= climate.ice_bound { return :frozen }
  if temperature < climate.thaw_point { return :melting }
  if temperature < flood_point { :thawed } else { :flooded }
}

// The rations that one farm grows in a year that ends at this temperature.
pub fn crop(temperature: Temperature) -> Size {
  claim result == spec_crop(temperature)
  claim result <= best_crop
  claim (result > 0) == (0 <= temperature < 2200)

  if condition(temperature) != :thawed { return 0 }
  least_crop + (best_crop - least_crop) * min(temperature, best_crop_point) / best_crop_point
}

// The README's rule, written apart from the code above and with its numbers spelled out.
pub spec fn spec_crop(temperature: Int) -> Int {
  if 0 <= temperature < 2200 { min(4 + temperature / 200, 10) } else { 0 }
}

// Farms wait out a frost, but each year of flood washes one away.
pub fn farms_left(farms: Size, temperature: Temperature) -> Size {
  claim result == if temperature >= 2200 and farms > 0 { farms - 1 } else { farms }

  if condition(temperature) == :flooded { max(farms - 1, 0) } else { farms }
}

expect [-1, 0, 199, 200, 1199, 1200, 2199, 2200].map(t => crop(t)) == [0, 4, 4, 5, 9, 10, 10, 0]
expect [-1000, -999, -1, 0].map(t => condition(t)) == [:frozen, :melting, :melting, :thawed]
