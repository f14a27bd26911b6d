// The four things that can be put on a band, and the switches of its standing orders.
import ./band_list { ItemIcon }
import ./climate
import ./estate { Item, Standing }
import ./farming
import ./session
import ./words
import ./worlds { Latitude }

table title(item: Item) -> Str {
  :dust       => "Dark dust"
  :mirror     => "Mirrors"
  :greenhouse => "Greenhouses"
  :farm       => "Farms"
}

pub view Shop(at: Latitude) {
  <div class="shop">
    for item in Item.all key item.name { <Offer item={item} at={at}/> }
  </div>
}

view Offer(item: Item, at: Latitude) {
  live count = session.current.estate.count(item, at)
  live limit = session.current.estate.limit(item, at)
  live obstacle = session.current.estate.obstacle(item, at)

  <div id={item.name} class="offer" role="group" aria-label={title(item)}>
    <h3><ItemIcon item={item}/>{title(item)}<span class="count">"{@count}/{@limit}"</span></h3>
    <p>{effect(item, at)}</p>
    <div class="buttons">
      <button
        class="small add"
        disabled={session.is_over or @obstacle is not none}
        on.click={session.give(:add(item, at))}
      >
        if @obstacle is some(reason) { {words.obstacle(reason)} } else { {add_label(item)} }
      </button>
      // This stays when there's none left, or one click too many would land on the other button.
      if remove_label(item) is some(label) {
        <button
          class="small remove"
          disabled={session.is_over or @count == 0}
          on.click={session.give(:remove(item, at))}
        >
          {label}
        </button>
      }
    </div>
    if estate.standing_for(item) is some(which) { <Switch which={which} at={at}/> }
  </div>
}

view Switch(which: Standing, at: Latitude) {
  <label>
    <input
      type="checkbox"
      role="switch"
      checked={session.current.estate.is_on(which, at)}
      disabled={session.is_over}
      on.change={session.give(:switch(which, at, checked))}
    />
    {which.label}
  </label>
}

fn effect(item: Item, at: Latitude) -> Text {
  match item {
    :dust if climate.ice_cover(session.current.estate.band(at).temperature) == 0 =>
      "Does nothing here, with no ice left to darken."
    :dust => "Darkens ice. Snow buries one load a year."
    :mirror => "Adds {climate.mirror_watts} W of light. Free to park and aim again."
    :greenhouse => "Keeps in {climate.greenhouse_watts} W, over ice or open ground."
    :farm if session.current.estate.limit(:farm, at) == 0 =>
      "Grows nothing here, however warm it gets."
    :farm => match farming.crop(session.future[1][Int(at)].temperature) {
      0 => "Grows up to {farming.best_crop} rations a year, but none this year."
      crop => "Each will grow {crop} rations this year."
    }
  }
}

fn add_label(item: Item) -> Text {
  price = session.current.estate.price(item)
  match item {
    :dust => "Spread for {price}"
    :mirror if price == 0 => "Aim ({session.current.estate.parked_mirrors} free)"
    :mirror => "Launch for {price}"
    :greenhouse => "Build for {price}"
    :farm => "Sow for {price}"
  }
}

fn remove_label(item: Item) -> Text? {
  match item {
    :mirror => "Park"
    :greenhouse => "Sell +{estate.greenhouse_refund}"
    :dust | :farm => none
  }
}
