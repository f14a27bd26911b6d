// A button for each band, laid out so that each is level with its stripe of the globe.
import icons { Icon }
import ./estate { Item }
import ./farming
import ./session
import ./words
import ./worlds { Latitude }

pub view BandList() {
  <div class="bands" role="group" aria-label="Bands of latitude">
    for at in Latitude.all key at.name { <BandButton at={at}/> }
  </div>
}

view BandButton(at: Latitude) {
  live temperature = session.current.estate.band(at).temperature
  live plots = session.current.estate.limit(:farm, at)
  live status =
    words.status(@temperature, session.outlooks[Int(at)], session.holds_unaided[Int(at)])

  <button
    id="band-{at.name}"
    class="plain band is-{farming.condition(@temperature).name}"
    aria-pressed={session.selected == at}
    on.click={session.select(at)}
  >
    <span class="line">
      <span class="name">{at.label}</span>
      if @plots > 0 {
        <span class="farms">
          <ItemIcon item={:farm}/>
          "{session.current.estate.count(:farm, at)}/{@plots}"
          <span class="sr-only">" plots farmed"</span>
        </span>
      }
      <span class="degrees">{words.degrees(@temperature)}</span>
    </span>
    <span class="line">
      <span class="outlook" class.alarm={@status.is_warning}>{@status.text}</span>
      <span class="holdings">
        for item in [Item.dust, :mirror, :greenhouse] key item.name {
          <Holding item={item} at={at}/>
        }
      </span>
    </span>
  </button>
}

// An item that a standing order looks after is marked, even while the band has none of it.
view Holding(item: Item, at: Latitude) {
  live count = session.current.estate.count(item, at)

  if estate.standing_for(item) is some(which) and session.current.estate.is_on(which, at) {
    <span class="standing" data-tip={which.label}>
      <ItemIcon item={item}/>"{@count}"<span class="sr-only">" {item.name}, {which.label}"</span>
    </span>
  } else if @count > 0 {
    <span><ItemIcon item={item}/>"{@count}"<span class="sr-only">" {item.name}"</span></span>
  }
}

pub view ItemIcon(item: Item) {
  match item {
    :dust => <Icon name={icons.grip}/>
    :mirror => <Icon name={icons.satellite}/>
    :greenhouse => <Icon name={icons.warehouse}/>
    :farm => <Icon name={icons.wheat}/>
  }
}
