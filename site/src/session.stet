// The game that's being played, and what the views work out from it.
import storage
import widgets/toasts
import ./campaign { Campaign }
import ./chronicle
import ./estate { Standing }
import ./food
import ./forecast { Prospect }
import ./game { Order }
import ./outlook
import ./standing
import ./unaided
import ./worlds { Latitude, World }

live saved = storage.slot("cold-planet.campaign", Campaign())

pub live current = @saved.value.game()
pub live is_over = @current.outcome() is not none
pub live can_undo = @saved.value.can_undo()
pub live fastest_wins = @saved.value.fastest_wins

// A new game stands in for such a save. Playing ends the notice, even if nothing could be saved.
pub live is_save_unreadable = @saved.is_unreadable and not @saved.has_failed

pub var selected = Latitude.equator

// The estate as this year will run, once the standing orders have been carried out.
pub live prepared = standing.carried_out(@current.estate)

pub live future = forecast.as_it_stands(Prospect(@current), forecast.horizon)
pub live outlooks = outlook.of_each_band(@current)
pub live holds_unaided = unaided.holds_unaided(@current.estate.bands)
pub live next_harvest = food.next_harvest(@current.estate)

pub fn select(at: Latitude) { @selected = at }

pub fn give(order: Order) { _ = @saved.change(it => it.give(order)) }

pub fn flip(which: Standing, at: Latitude) {
  give(:switch(which, at, not @current.estate.is_on(which, at)))
}

pub fn end_year() {
  if not @saved.change(it => it.give(:end_year)) { return }
  news = chronicle.news_of(@current, @current.past.size)
  if news.is_empty() { return }
  kind: toasts.Kind = if news.all(item => item.is_good) { :success } else { :warning }
  toasts.show(chronicle.told(news), kind: kind, duration: 4s)
}

pub fn start(world: World) {
  // A slot writes only a change, and the chosen world may be the one that stands in for an
  // unreadable save. So an order replaces that save first, and the new game then drops it.
  if @saved.is_unreadable { give(:end_year) }
  @saved.change(it => it.start(world))
  @selected = :equator
}

pub fn undo() { @saved.change(it => it.undo()) }

pub fn rewind(years: Size) { @saved.change(it => it.rewind(years)) }
