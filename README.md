# Waking the Cold Planet

A game about thawing a frozen world on a small budget. You have twelve workers, a vault of sleepers,
and forty years. Pick a band of latitude, pile dust, mirrors and greenhouses on it, and end the
year. Once a band passes its tipping point it stays thawed by itself, and you can farm it, wake more
people, and move your mirrors on before they flood it. Standing orders can take over the chores of
replacing dust and moving mirrors, and selling rations trades food for time. You win when everyone
is awake and three harvests in a row have been enough for them all.

The chart forecasts ten years for the chosen band, warns of floods and refreezing, and dims what
comes after the end of year 40. There are three worlds and no chance. Undo takes back an order or a
step back in time, though not a new game, so choosing a world warns of a game that's on or lost. The
game is kept in the browser, and Help lists the keys.

If the saved game can't be read, the page says so and shows a new one. The notice and the saved text
are kept until the player chooses a world, or gives an order that's allowed.

    stet run --watch    # serves it at http://127.0.0.1:8080
    stet test --scripts # needs Node 22.15 or later, and Chromium
    stet prove
    stet release        # writes the site to site/dist

It's written in Stet, whose pages are experimental. It has been tried only in Chromium.

## The rules

Each year, a band at T °C warms by a tenth of a degree for each watt of

    (sunlight + 30 × mirrors) × (1 − reflection)    light absorbed
    − (225 + 3 × T − 10 × greenhouses)              heat lost
    + ½ × (T of the neighbor − T), for each one     heat from its neighbors

Open ground reflects 25%. Ice reflects 65%, less 4 for each load of dust, and one load is buried each
year. The ice goes evenly between −10° and 0°.

- A farm grows 4 rations at 0°, rising to 10 at 12°, by the temperature at the end of the year. Below
  0° it grows nothing. From 22° it grows nothing, and the band loses a farm each year.
- A worker eats one ration as the year begins, and earns 2 credits.
- Sleepers wake only when stored food covers their first year. Whatever else is ordered in a year in
  which any are woken, everyone awake is fed that year.
- Rations can be sold for a credit each, and can't be bought.

**The three worlds' numbers and the prices are fixed.** A saved game is a list of orders that's
replayed, and doesn't record its rules, so changing any of them would change saved games. That means
each world's colonists, each band's plots and sunlight, and these prices: dust 6, a farm 30, a
greenhouse 24 and 12 back when it's sold, a mirror 40 and 5 more for each one bought before it, and
1 for a ration, sold ten at a time.

### Selling rations

"Sell 10", beside the rations, sells ten at once, and its key is R. With fewer in store it sells
those, and says how many. With none, or once the game is over, it's disabled and R does nothing.

A sale is an order, and is saved, undone and wound back like any other. Standing orders never make
one. The forecasts, the advice and the cost of standing orders follow it at once. The logbook's
"Earned" is wages alone.

In a year in which anyone has been woken, a sale is allowed only if it leaves a ration for everyone
awake. Otherwise the button is disabled, R does nothing, and a note over the button says why. In
other years, running short is the player's gamble, so nothing asks them to confirm.

An old save with a sale that breaks this rule opens without it, and without any later order that's
then not allowed. Each of those may still use up an Undo, but going back counts only the years that
are still played.

### Standing orders

Each band has two switches, which start off. Switching one is a free order that moves nothing, and
is saved, undone and wound back like any other. Orders by hand work as before on every band.

Standing orders are carried out when the player ends the year, before anything else, wages included.
Dust goes first. Each serves its bands from the warmest to the coldest, and the northern first in a
tie. One Undo takes back the year's end with all that they did in it.

- **Keep dusted** tops a band up to five loads, at the usual price, as far as the credits go. On a
  band at 0° or above it buys nothing, but stays on.
- **Hold at 12°** shares out the parked mirrors and those on held bands. Each held band gets the
  fewest, perhaps none, with which it would end the year at 12° or above. If it can't get there, it
  gets as many as are left, up to six. The rest are parked. It never launches a mirror, takes one
  from a band that isn't held, or touches a greenhouse, so a held band can still flood.

The keys are K and H. The list of bands marks a standing order by showing the band's dust or mirrors
in amber. What the dust will cost is shown by End year, as an alarm if the credits won't stretch.

Every forecast shows what would happen if the player did nothing but end years, as though the game
never stopped. So it counts the standing orders, and the wages or the hunger that decide what they
can buy. "Dust kept up" is that forecast with Keep dusted switched on for the chosen band. "Holds
unaided", "No aid" and the tipping point ignore standing orders.

### Decisions and advice

Where the brief was silent, these were decided:

- "Stored food covers their first year" means a ration for each sleeper woken, on top of one for
  each worker who's already awake.
- Nobody dies, since the head count has to add up. Workers who get no ration go back to sleep, and
  nobody earns that year. The game is lost if they all do, or when year 40 ends without a win.
- "Holds unaided" means that a band would stay thawed for a century with no aid on the whole planet.
  Any other farmable band with no warning "Needs aid", which may be its neighbors'.
- A band's tipping point is the lowest temperature from which it would be thawed at the end of that
  century, starting with its neighbors as they are. The chart says "Can't hold unaided" if that
  would take more than both 22° and the band's own temperature.
- A thaw, flood, frost or draining is told only if it comes by the end of year 40, and the advice
  blames a flood on the neighbors' aid only if taking that away helps by then. "Holds unaided" and
  the tipping point keep their century.
- From year 31, food that will last through year 40 reads "Enough to the end". Once that year is
  over, it still does if everyone was fed in it, and otherwise reads "Short this year".
- An order that would leave a switch as it is gets refused, so that Undo always has an effect.
- With fonts from 16 to 24 pixels, in windows of 390 by 600 or more, every control can be reached
  and every row read, scrolling if need be. A larger font is laid out as a smaller window would be,
  so the sizes below are for the usual font of 16 pixels, and grow with it.
- The list shows farms out of plots, and never covers the globe. Its rows are level with the globe's
  stripes, except in a window of 640 pixels or less, where they go under the globe.
- In a window of 1000 pixels or less, the advice sits on top of the bottom bar. Both stay in view
  as the page is scrolled, unless the window is under 320 wide or 600 high.
- With the usual font, in any window of 390 by 600 or more, all of the advice shows whenever End
  year does. At 390 by 800, it and the whole globe can be seen without scrolling. Long advice, or a
  note on a sale or on standing orders, can leave the list's last rows to be scrolled to.

The advice gives the first of these that applies:

1. With no rations at all, that ending the year loses the game. It says to undo the sale if one
   emptied the stores this year, even if other orders came after it, and otherwise to go back.
2. That too few years are left to win, when the run of full harvests plus the years left, counting
   this one, is less than three. A win may be out of reach sooner than this tells.
3. That the workers outnumber the rations, followed by any warning of flood or frost.
4. A flood or a frost within three years, or farms that are under water.
5. A tip on what to do next.

It warns of a coming flood or frost only on a band that's thawed and dry now.

To cool a band, it says to park one of its mirrors, or else to sell one of its greenhouses, or else
to take the aid off its neighbors if that would spare it a flooded year. Last, it sees whether
switching off both neighbors' standing orders, parking their mirrors and selling their greenhouses
would, and if so says to. It looks ten years ahead, or to the end of year 40. That's its limit:
"Nothing nearby can cool it in time" means that this wouldn't help, and it tries nothing else, such
as a part of it, or a change to a band that's further off.

It never suggests selling rations. Nor does it ask for what a standing order will do, or would undo:

- It doesn't ask for a mirror to be parked on a held band, or on a held neighbor unless it also says
  to switch the hold off.
- A held band that will freeze is told to get greenhouses, or more mirrors for the held bands to
  share.
- Before the first thaw, tips go by where the standing orders will put the aid, and say to switch
  off any on other bands that would take the credits or the mirrors. Later, they tell of a thaw that
  standing orders will bring, and don't ask for a held band to be warmed to 12°.

## What's proved

`stet prove` shows these for every possible game.

**The colonists and their food**

- Awake and sleeping colonists always add up to the world's original number.
- While a game is on, sleepers wake when asked if, and only if, there are that many and the stores
  hold a year's food for everyone who'd then be awake. Nobody wakes unasked. Whatever else is
  ordered in a year in which anyone is woken, everyone awake is fed that year. Nobody goes back to
  sleep while there's a ration for them.
- The stores start at 120 rations, and change only by a sale that the player orders, or as a year
  ends: down by one for each worker fed, and up by just what the farms grew under the rule above. A
  colony with no farms gains no food.
- A sale is allowed just when the game is on, there's a ration in store and, if anyone has been
  woken this year, it leaves one for everyone awake. It takes ten, or all that are left, and adds
  just as many credits. It changes nothing on the planet, nobody's sleep and no past year's record.
- A game is won if, and only if, its last three years each had everyone awake and a harvest that was
  enough for them. Otherwise it ends just when everyone is asleep, or year 40 is over.

**The planet**

- Temperatures change only as a year ends, and then just as the formula above says, with the aid
  where the standing orders left it, in whole hundredths of a degree. Nothing clamps them, and they
  stay between −75° and 90°.
- Aid and farms come only from the player's orders, standing ones included. An order by hand adds or
  removes one of the thing that it names, on the band that it names. After the standing orders, a
  year's end takes only a load of dust from each band, and a farm from each that's flooded.
- There's no scripted thaw. Every world starts with no aid and at −20° or colder, and stays that
  cold in any game in which no dust, mirror or greenhouse is ordered, and Keep dusted is never on.
- In the climate, more aid or more warmth anywhere never leaves a band colder, in that year or a
  later one. With standing orders on it can, since they may then buy less dust or aim fewer mirrors.

**The standing orders**

- Every switch starts off, and only its own order throws it. That order changes nothing else, and is
  refused just when the game is over or the switch is that way already.
- Keep dusted and Hold at 12° do just what the rules above say, in the order that they give.
- They change nothing but dust, the credits that pay for it at 6 a load, and where the mirrors are.
  With no switch on they change nothing at all.
- The cost shown by End year is what they'll spend. It's less than the price of all the dust that
  they want just when there are too few credits.

**The budget and the saved game**

- Credits start at 120, and change only by a purchase, by hand or by Keep dusted, the sale of a
  greenhouse or of rations, or the wages above. They never go below zero, and no buying and selling
  within a year makes a profit, counting a ration in store as a credit.
- While a game is on, a purchase is allowed just when there's room and credit for it, and for a
  farm, thawed and dry ground. An order that's refused changes nothing.
- No band has more farms than plots, and every mirror is aimed or parked.
- A game is its saved orders, taken in turn, and nothing else. Giving an order saves that one alone,
  and only if it's allowed. Going back drops orders to the start of a year, which is as many years
  earlier as was asked, or else the first.
- Undo puts the game back just as it was before the latest order or going back, and can be repeated.

**The forecasts**

Here and under the advice, a band is "farmable" if it's now at 0° or above and below 22°, even if it
has no plots.

- A band is found to hold unaided if, and only if, it would stay at 0° or above for a century with no
  aid anywhere. Such a band never freezes again, whatever the player orders, but it can still flood.
- From the tipping point or above, a band ends a century with no aid at 0° or above, and from any
  lower it doesn't. A band that holds unaided always has a tipping point, and has reached it.
- A player who only ends years gets just the planet, credits and colony that "As it stands" is drawn
  from, for as long as the game goes on. "Dust kept up" is the same forecast with that switch on.
- The chart's lines, warnings and tipping point are the chosen band's own. A warning gives the first
  year of the flood or the frost. A farmable band gets one if, and only if, it would flood or freeze
  as things stand, within ten years and by the end of year 40. No band's forecast has a thaw, flood,
  frost or draining after that.
- For a farmable band, the list of bands warns of whichever danger comes first.
- The next harvest that's forecast is what the farms will grow if the year is ended now.
- Until year 40 is over, the food is found to be short this year just when the workers outnumber the
  rations, or none is awake, and it's never said to run out after that year.
- Until then too, if the player only ends years, the food lasts for as long as the note by the
  rations says. Where that's an exact number of years, it's short in the next. The note by Wake uses
  the same forecast, but it's only tested that it counts the sleepers who'd be woken.

**The advice, while a game is on**

- If ending the year would send anyone back to sleep, the advice begins by saying so, or else says
  that too few years are left to win. It says that no food is left just when everyone would go, and
  then says to undo the sale just when there's been one this year.
- While there's any food, it says that too few years are left just when three full harvests in a row
  no longer fit, and then no orders can win the game.
- While there's food and time to win, if any farmable band will flood or freeze within three years,
  the advice is a warning about the one that will do so soonest. What the warning says, and whether
  its remedy is right, are only tested, but for the next point.
- It never says that nothing nearby can cool a band which would be spared a flooded year, within ten
  years and by the end of year 40, with its neighbors' standing orders off, their mirrors parked and
  their greenhouses sold.
- Each tip for the first thaw says to switch off the other bands' standing orders whenever Keep
  dusted is on for a band that it isn't about. Which tip is given, when it says that of a hold, and
  that it otherwise doesn't say it, are only tested.

### Where the proofs stop

They run from a list of orders to the figures that are worked out for the page. None covers the
views, session.stet, the canvases or the browser's storage. So it's only tested that a click gives
the right order, that the browser keeps it, that each view and the advice use the right band's
forecast, and that each figure is put into the right words and drawn.

They're about calls that return, and only the climate is proved never to panic. Elsewhere, an index
or a sum that isn't proved safe is checked as the page runs. `stet prove` assumes that eight
functions return where claims call them. Each only repeats work that the game or a forecast does.

## What's only tested

Each world's sunlight, plots and colonists, the prices, the records of wins, the goals, the news,
that the logbook's "Earned" is wages alone, the advice's other words and tips, including that they
respect the standing orders and never suggest selling rations, the chart's scale, when its dust line
is left out, and all that the page shows, including its layout on a phone.

That the standing orders' work could be done by hand is tested too. Games with random switches are
played to their end beside a player who does the chores by allowed orders, and compared each year.

Tests spell out every one of the fixed numbers and prices, and play each world to a win. In the page,
they read back what's saved after buying aid on every band and after ending years up to the fortieth
on every world, and open saves that are old or unreadable. They also read back the page's figures,
each band's warnings and tipping point, and pixels of the globe and the chart, including which bands
have domes and town lights. How many of those a band has isn't tested.

A page test can't set the browser's font, so the scripts in test/ open the built site in Chromium.
They try eleven scenes, dialogs included, in some 45 fonts and windows each, with and without a
touch screen. They look for a control that can't be reached, text that overlaps or spills, and End
year without the advice.

## The code

It's all in site/src, but for the scripts in test/.

| Files | What they hold |
|-|-|
| climate, colony, farming, worlds, estate, standing, game | The rules and their claims |
| forecast, plot, advice, chronicle, words | What's worked out from a game, for the player |
| campaign, session, keys | The saved list of orders, and the page's state |
| noise, terrain, surface, sphere, sky, works, chart_drawing | The two canvases' pictures |
| app, and the files that have a style sheet | The views |

The page uses Stet's look, icons, dialogs, toasts, tooltips and shortcuts, and extra/data_table for
the logbook. The list of bands isn't a data table, since its rows are buttons that stay level with
the globe's stripes. extra/undo isn't needed, since the saved orders are the history. The terrain
has its own noise, because extra/perlin took over a second to make a map in a browser.
