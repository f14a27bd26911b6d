// The bands, what the colony has built on them, and the credits that pay for it.
import json { Json }
import ./climate { Aid, Band }
import ./farming
import ./worlds { Latitude, World, band_count }

pub type Item = dust | mirror | greenhouse | farm
pub Item is Json

// The standing orders that a band can be given. What they do is in standing.stet.
pub table Standing | label: Str {
  keep_dusted      | "Keep dusted"
  hold             | "Hold at 12°"
}

pub Standing is Json

// The standing order that looks after an item, if there is one.
pub table standing_for(item: Item) -> Standing? {
  :dust                => :keep_dusted
  :mirror              => :hold
  :greenhouse or :farm => none
}

pub data Switches { keep_dusted: Bool = false, hold: Bool = false }

const first_credits = 120

// The prices are fixed, since saved games are replayed with them. Each new mirror costs more than
// the last, so it pays to move the old ones about.
const first_mirror_price = 40
const mirror_price_rise = 5
const dust_price = 6
const greenhouse_price = 24
const farm_price = 30
pub const greenhouse_refund = 12

pub type Obstacle = no_room | no_farmland | too_cold | under_water | too_dear(short_by: Int)

pub type Estate {
  pub readonly world: World,
  pub readonly bands: List<Band>,
  pub readonly farms: List<Size>,
  pub readonly switches: List<Switches>,
  pub readonly credits: Int,
  pub readonly parked_mirrors: Size,
  mirrors_bought: Size,
}
  claim @bands.size == band_count and @farms.size == band_count and @switches.size == band_count
  claim @credits >= 0
  claim every latitude: Latitude { @farms[Int(latitude)] <= @world.plots(latitude) }
  // Every mirror that was bought is either aimed at one band or parked.
  claim @mirrors_bought == @parked_mirrors + @bands.sum(band => band.aid.mirrors)
  claim every method { @world == old @world }
  claim every method except [switch] { @switches == old @switches }

pub fn Estate.new(world: World) -> Estate {
  claim result.world == world and result.farms.all(count => count == 0)
  claim result.bands.all(band => climate.is_abandoned_ice(band))
  claim result.credits == 120 and result.parked_mirrors == 0
  claim result.switches.all(it => not it.keep_dusted and not it.hold)

  Estate {
    world,
    bands: climate.without_aid(world.bands_at_dawn()),
    farms: List.filled(band_count, 0),
    switches: List.filled(band_count, Switches {}),
    credits: first_credits,
    parked_mirrors: 0,
    mirrors_bought: 0,
  }
}

pub fn Estate.band(self, at: Latitude) -> Band { @bands[Int(at)] }

pub fn Estate.count(self, item: Item, at: Latitude) -> Size {
  match item {
    :dust => @band(at).aid.dust
    :mirror => @band(at).aid.mirrors
    :greenhouse => @band(at).aid.greenhouses
    :farm => @farms[Int(at)]
  }
}

pub fn Estate.limit(self, item: Item, at: Latitude) -> Size {
  match item {
    :dust => climate.max_dust
    :mirror => climate.max_mirrors
    :greenhouse => climate.max_greenhouses
    :farm => @world.plots(at)
  }
}

pub fn Estate.price(self, item: Item) -> Int {
  // Nothing is free but aiming a mirror that's been paid for.
  claim if item == :mirror and @parked_mirrors > 0 { result == 0 } else { result > 0 }

  match item {
    :dust => dust_price
    :mirror if @parked_mirrors > 0 => 0
    :mirror => first_mirror_price + mirror_price_rise * @mirrors_bought
    :greenhouse => greenhouse_price
    :farm => farm_price
  }
}

// Why one more of an item can't go on a band, or none if it can.
pub fn Estate.obstacle(self, item: Item, at: Latitude) -> Obstacle? {
  if @limit(item, at) == 0 { return :no_farmland }
  if @count(item, at) >= @limit(item, at) { return :no_room }
  if item == :farm {
    match farming.condition(@band(at).temperature) {
      :frozen | :melting => return :too_cold
      :flooded => return :under_water
      :thawed => {}
    }
  }

  if @price(item) > @credits { :too_dear(@price(item) - @credits) } else { none }
}

pub spec fn same_temperatures(a: [Band], b: [Band]) -> Bool {
  a.size == b.size and every i in 0..a.size {
    a[i].temperature == b[i].temperature and a[i].sunlight == b[i].sunlight
  }
}

// Each band has the aid and the farms that it had, but for `change` more of one item on one band.
pub spec fn differs_only_by(
  was: Estate,
  now: Estate,
  change: Int,
  item: Item,
  at: Latitude,
) -> Bool {
  every i in 0..band_count {
    (had, has, here) = (was.bands[i].aid, now.bands[i].aid, if i == Int(at) { change } else { 0 })
    has.dust - had.dust == (if item == :dust { here } else { 0 })
      and has.mirrors - had.mirrors == (if item == :mirror { here } else { 0 })
      and has.greenhouses - had.greenhouses == (if item == :greenhouse { here } else { 0 })
      and now.farms[i] - was.farms[i] == (if item == :farm { here } else { 0 })
  }
}

pub fn Estate.add(edit self, item: Item, at: Latitude) -> Bool {
  spec has_room = old @count(item, at) < old @limit(item, at)
  spec is_fit = item != :farm or 0 <= old @band(at).temperature < 2200
  claim result == (has_room and is_fit and old @price(item) <= old @credits)
  claim if result { @credits == old @credits - old @price(item) } else { identical(self, old self) }
  claim if result { @count(item, at) == old @count(item, at) + 1 }
  claim if result { differs_only_by(old self, self, 1, item, at) }
  claim same_temperatures(@bands, old @bands)

  if @obstacle(item, at) is not none { return false }
  @credits -= @price(item)
  match item {
    :dust => @bands[Int(at)].aid.dust += 1
    :mirror => {
      if @parked_mirrors > 0 { @parked_mirrors -= 1 } else { @mirrors_bought += 1 }
      @bands[Int(at)].aid.mirrors += 1
    }
    :greenhouse => @bands[Int(at)].aid.greenhouses += 1
    :farm => @farms[Int(at)] += 1
  }

  true
}

// Parks a mirror, or takes a greenhouse down for scrap. Dust and farms can't be taken back.
pub fn Estate.remove(edit self, item: Item, at: Latitude) -> Bool {
  claim result == (item is :mirror | :greenhouse and old @count(item, at) > 0)
  claim if result {
    @count(item, at) == old @count(item, at) - 1
  } else {
    identical(self, old self)
  }

  claim if result { differs_only_by(old self, self, -1, item, at) }
  claim same_temperatures(@bands, old @bands)

  if @count(item, at) == 0 { return false }
  match item {
    :dust | :farm => return false
    :mirror => {
      @bands[Int(at)].aid.mirrors -= 1
      @parked_mirrors += 1
    }
    :greenhouse => {
      @bands[Int(at)].aid.greenhouses -= 1
      @credits += greenhouse_refund
    }
  }

  true
}

// Parks all of a band's mirrors, or sells all of its greenhouses.
pub fn Estate.remove_all(edit self, item: Item, at: Latitude) {
  require item is :mirror | :greenhouse
  claim differs_only_by_removal(old self, self, old @count(item, at), item, at)

  loop {
    invariant differs_only_by_removal(
      old self,
      self,
      old @count(item, at) - @count(item, at),
      item,
      at,
    )

    if not @remove(item, at) { return }
  }
}

// This many of a band's mirrors have been parked, or of its greenhouses sold.
spec fn differs_only_by_removal(
  was: Estate,
  now: Estate,
  count: Int,
  item: Item,
  at: Latitude,
) -> Bool {
  differs_only_by(was, now, -count, item, at)
    and same_temperatures(now.bands, was.bands)
    and now.parked_mirrors == was.parked_mirrors + (if item == :mirror { count } else { 0 })
    and now.credits == was.credits + (if item == :greenhouse { 12 * count } else { 0 })
}

pub fn Estate.is_on(self, standing: Standing, at: Latitude) -> Bool {
  match standing {
    :keep_dusted => @switches[Int(at)].keep_dusted
    :hold => @switches[Int(at)].hold
  }
}

// One switch is now as it's given here, and all else is as it was.
pub spec fn differs_only_by_switch(
  was: Estate,
  now: Estate,
  standing: Standing,
  at: Latitude,
  is_on: Bool,
) -> Bool {
  identical(now, Estate { ..was, switches: now.switches }) and every other: Standing {
    every band: Latitude {
      now.is_on(other, band)
        == if other == standing and band == at { is_on } else { was.is_on(other, band) }
    }
  }
}

// Returns false if the switch is that way already.
pub fn Estate.switch(edit self, standing: Standing, at: Latitude, is_on: Bool) -> Bool {
  claim result == (old @is_on(standing, at) != is_on)
  claim differs_only_by_switch(old self, self, standing, at, is_on)
  claim if not result { identical(self, old self) }

  if @is_on(standing, at) == is_on { return false }
  match standing {
    :keep_dusted => @switches[Int(at)].keep_dusted = is_on
    :hold => @switches[Int(at)].hold = is_on
  }

  true
}

pub spec fn differs_only_by_credits(was: Estate, now: Estate, change: Int) -> Bool {
  now.credits == was.credits + change and identical(now, Estate { ..was, credits: now.credits })
}

pub fn Estate.earn(edit self, income: Size) {
  claim identical(self, Estate { ..old self, credits: old @credits + income })

  @credits += income
}

// What these farms grow in a year that leaves the bands like this.
pub spec fn spec_harvest(farms: [Size], bands: [Band]) -> Int {
  require farms.size <= bands.size

  range_list(0, farms.size).sum(at => farms[at] * farming.spec_crop(bands[at].temperature))
}

// A year takes one farm from each band that it leaves flooded, and adds none.
pub spec fn only_floods_took_farms(was: Estate, now: Estate) -> Bool {
  every at in 0..band_count {
    now.farms[at] == max(was.farms[at] - if now.bands[at].temperature >= 2200 { 1 } else { 0 }, 0)
  }
}

// Runs the climate for a year, and returns the harvest at the end of it.
pub fn Estate.pass_year(edit self) -> Size {
  claim @bands == climate.after_a_year(old @bands) and @credits == old @credits
  claim result == spec_harvest(old @farms, @bands)
  claim only_floods_took_farms(old self, self)

  @bands = climate.after_a_year(@bands)
  var harvest = 0
  for at in 0..band_count {
    invariant harvest
      == range_list(0, at).sum(i => (old @farms)[i] * farming.spec_crop(@bands[i].temperature))

    temperature = @bands[at].temperature
    harvest += @farms[at] * farming.crop(temperature)
    @farms[at] = farming.farms_left(@farms[at], temperature)
  }

  harvest
}
