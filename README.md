# Waking the Cold Planet

A game about thawing a frozen world on a small budget. You have twelve workers, a vault of sleepers,
and forty years. Pick a band of latitude, pile dust, mirrors and greenhouses on it, and end the
year. Once a band passes its tipping point it stays thawed by itself, and you can farm it, wake more
people, and move your mirrors on before they flood it. You win when everyone is awake and three
harvests in a row have been enough for them all.

The chart forecasts ten years for the chosen band, and warns of floods and refreezing. There are
three worlds and no chance. Anything but a new game can be undone, and the game is kept in the
browser. Help lists the keys.

    stet run --watch    # serves it at http://127.0.0.1:8080
    stet test           # needs Node 22.15 or later, and Chromium
    stet prove
    stet release        # writes the site to site/dist

It's written in Stet, whose pages are experimental. It has been tried only in Chromium.

## The rules

Each year, a band at T °C warms by a tenth of a degree for each watt of

    (sunlight + 30 × mirrors) × (1 − reflection)    light absorbed
    − (225 + 3 × T − 10 × greenhouses)              heat lost
    + ½ × (T of the neighbor − T), for each one     heat from its neighbors

Open ground reflects 25%. Ice reflects 65%, less 4 for each load of dust, and one load is buried each
year. The ice goes evenly between −10° and 0°.

- A farm grows 4 rations at 0°, rising to 10 at 12°, by the temperature at the end of the year. Below
  0° it grows nothing. From 22° it grows nothing, and the band loses a farm each year.
- A worker eats one ration as the year begins, and earns 2 credits.

Where the brief was silent, these were decided:

- "Stored food covers their first year" means a ration for each sleeper woken, on top of one for
  each worker who's already awake.
- Nobody dies, since the head count has to add up. Workers who get no ration go back to sleep, and
  nobody earns that year. The game is lost if they all do, or when year 40 ends without a win.
- "Holds unaided" means that a band would stay thawed for a century with no aid on the whole planet.

## What's proved

`stet prove` shows these for every possible game.

- Awake and sleeping colonists always add up to the world's original number.
- While a game is on, sleepers wake when asked if, and only if, there are that many and the stores
  hold a year's food for everyone who'd then be awake. Waking never leaves anyone hungry that year,
  and nobody goes back to sleep while there's a ration for them.
- Temperatures change only as a year ends, and then just as the formula above says, in whole
  hundredths of a degree. Nothing clamps them, and they stay between −75° and 90°.
- There's no scripted thaw: a planet that's all at −20° or colder, with no aid, stays so.
- More aid or more warmth anywhere never leaves a band colder a year later.
- Credits never go below zero, no band has more farms than plots, every mirror is aimed or parked,
  and an order that's refused changes nothing.
- The chart's main forecast runs the same climate as the game. If a band that can be farmed is going
  to flood or freeze in a list of forecast temperatures, a warning is worked out. Picking out the
  band's list, and showing the warning, are only tested.

## What's only tested

Harvests, prices and wages, winning and losing, the tipping point and "Holds unaided", the food
forecast, the advice and the news, saving and undoing, and all that the page shows. Tests play each
world to a win, and read back the page's figures and pixels of the globe and the chart. The domes
and town lights on the globe have only been looked at.

## The code

It's all in site/src.

| Files | What they hold |
|-|-|
| climate, colony, farming, worlds, estate, game | The rules and their claims |
| forecast, plot, advice, chronicle, words | What's worked out from a game, for the player |
| campaign, session, keys | The saved list of orders, and the page's state |
| noise, terrain, surface, sphere, sky, works, chart_drawing | The two canvases' pictures |
| app, and the files that have a style sheet | The views |

A saved game is a list of orders that's replayed, so changing a rule's numbers changes saved games.

The page uses Stet's look, icons, dialogs, toasts, tooltips and shortcuts, and extra/data_table for
the logbook. The list of bands isn't a data table, since its rows are buttons that have to stay level
with the globe's stripes. extra/undo isn't needed, since undoing is dropping the last order. The
terrain has its own noise, because extra/perlin took over a second to make a map in a browser.
