// The colonists and their food. Only this file can change either, so its claims cover every way
// that anyone wakes, eats or goes back to sleep. One ration feeds one person for a year.

pub const first_crew = 12

// This is fixed, since saved games are replayed with it.
pub const rations_a_sale = 10

pub type Headcount = Int where 0 <= it <= 10_000

pub type Colony {
  pub readonly original: Headcount,
  pub readonly awake: Headcount,
  pub readonly asleep: Headcount,
  pub readonly food: Size,
}
  claim @awake + @asleep == @original
  claim every method { @original == old @original }

pub fn Colony.new(colonists: Headcount, food: Size) -> Colony {
  require colonists >= first_crew
  claim result.original == colonists and result.awake == first_crew and result.food == food

  Colony { original: colonists, awake: first_crew, asleep: colonists - first_crew, food }
}

// The most sleepers that can be woken now. Those already awake have first call on the stores.
pub fn Colony.wakeable(self) -> Headcount {
  claim every count in 1..=10_000 {
    (count <= result) == (count <= @asleep and @awake + count <= @food)
  }

  (@food - @awake).clamp(0, @asleep)
}

// Returns false, and wakes nobody, unless the stores cover a year for everyone who'd be awake.
pub fn Colony.wake(edit self, count: Int) -> Bool {
  claim result == (1 <= count <= old @asleep and old @awake + count <= old @food)
  claim if result { @awake == old @awake + count and @food == old @food }
  claim if not result { identical(self, old self) }

  if not (1 <= count <= @wakeable()) { return false }
  @awake += count
  @asleep -= count
  true
}

// Serves a year's rations. Nobody starves: those who get none go back to the vault, and their
// number is returned.
pub fn Colony.feed(edit self) -> Headcount {
  claim result == max(old @awake - old @food, 0)
  claim @awake == old @awake - result and @food == old @food - @awake

  unfed = max(@awake - @food, 0)
  @awake -= unfed
  @asleep += unfed
  @food -= @awake
  unfed
}

pub fn Colony.store(edit self, harvest: Size) {
  claim @food == old @food + harvest and @awake == old @awake

  @food += harvest
}

// How many rations the next sale would take. It's for the game to say whether there may be one.
pub fn Colony.sellable(self) -> Size {
  claim result == min(@food, 10)

  min(@food, rations_a_sale)
}

// Takes one sale's rations out of the stores, and returns how many that was.
pub fn Colony.sell(edit self) -> Size {
  claim result == old @sellable()
  claim identical(self, Colony { ..old self, food: old @food - result })

  sold = @sellable()
  @food -= sold
  sold
}
