# Waking the Cold Planet

This is a game about thawing a frozen world on a small budget, and it's played in a web page. You
have twelve workers, a vault of sleepers and forty years. You pile dust, mirrors and greenhouses on
one band of latitude until it thaws and stays warm by itself. Then you farm it, wake more people,
and move your mirrors on before they flood it. You win by waking everyone, and growing enough to
feed them.

## Running it

Run this in the project's folder, and open http://127.0.0.1:8080.

    stet run --watch

You need Stet, whose pages are experimental, and Node 22.15 or later. The game has been tried only
in Chromium.

## Your first years

These steps are for a first visit. If you've played before, click **New game** at the top right and
choose **Hibernia**, in place of clicking Begin.

1. Click **Begin**. It's year 1 on Hibernia, and the panel shows the Equator, which is at −31.2°.
   The bottom bar has 12 awake and 288 asleep, with 120 credits and 120 rations.
2. Click **Launch for 40** and then **Launch for 45**, to aim two mirrors at the Equator. That
   leaves 35 credits. The Equator's row in the list still says "Frozen", since the mirrors aren't
   enough.
3. Switch on **Keep dusted**, which buys dark dust for the band each year. The row now says "Thaws
   in 6 years", and the note by End year says "Standing orders: 30 credits".
4. Click **End year**. The Equator warms to −20.3°. The dust has been bought, and the workers have
   eaten and earned, so you have 29 credits and 108 rations.
5. Click **End year** five more times. In year 7 the Equator is at 3.0°, and its row says "Holds
   unaided". You have 119 credits, but only 48 rations.
6. Click **Sow for 30** three times. That leaves 29 credits, and the next harvest is 24. The advice
   says "The farms can feed 12 more. Wake them, and they'll earn their keep."
7. Click **Wake 12** and then **End year**. In year 8 you have 24 awake, 77 credits and 48 rations,
   which are "Enough for 10+ years". Two of the four goals along the top are met.

From here, sow the last plot, **Park** the mirrors, and choose a Tropic in the list to aim them at.
The advice suggests a next step each year, **Undo** takes back a mistake, and **Help** lists the
keys.

## What's proved

`stet prove` shows these for every possible game. The rules that they name come further down.

- **The colonists.** Awake and sleeping always add up to the original number. Sleepers wake just
  when they're ordered to and the rule allows it, and everyone awake is then fed that year. Nobody
  goes back to sleep while there's a ration for them. Games are won and lost just as the rules say.
- **The food.** The stores change only by sales, meals and harvests, and by just the amounts in the
  rules. A colony with no farms gains no food. A sale is allowed just when the rules say, and
  changes only the rations and the credits.
- **The climate.** Temperatures follow the formula exactly, and stay between −75° and 90° with no
  clamp. There's no scripted thaw: every world stays at −20° or colder until aid is ordered, by hand
  or by Keep dusted. In the climate itself, more aid or warmth anywhere never leaves a band colder,
  then or later. With standing orders on it can, since they may then do less.
- **Aid, farms and credits.** A purchase is allowed just when the rules say. An order by hand
  changes only what it names, on the band that it names, and a refused one changes nothing. After
  the standing orders, a year's end takes only buried dust and flooded farms. No band has more farms
  than plots, and no mirror is lost. Credits change only by purchases, sales and wages, and never go
  below zero. No trading within a year makes a profit, counting a ration as a credit.
- **The standing orders.** They and their switches do just what the rules say, in that order, and
  nothing else. The cost that's worked out is what they'll spend, and it falls short of what they
  want just when there are too few credits.
- **The saved game.** A game is its saved orders and nothing else. Giving an order saves that one
  alone, and only if it's allowed. Undo restores the game exactly, and going back lands on the right
  year.
- **The forecasts.** While the game goes on, a player who only ends years gets just the planet,
  credits, colony and next harvest that are forecast. The chart's lines, warnings and tipping point
  are the chosen band's own. A farmable band gets a warning if, and only if, it would flood or
  freeze within sight. The years that are told, the list's choice of warning, "Holds unaided" and
  the tipping point are just as the rules say. A band that holds unaided has reached its tipping
  point, and never freezes again, whatever the player orders. Until year 40 is over, the food is
  found short just when the rules say, and otherwise lasts as long as is forecast. Where that's an
  exact number of years, it's short in the next.
- **The advice, while a game is on.** It tells of no food, of too few years and of hunger just when
  the rules say, and blames a sale just when there's been one this year. Once it says that too few
  years are left, no orders can win. With food and time left, a flood or frost within three years on
  a farmable band brings a warning about the soonest. It never gives up on a band that its last
  remedy would help. Every tip for the first thaw says to switch off the other bands' standing
  orders if Keep dusted is on for one of them.

The proofs run from a list of orders to the figures and the advice that are worked out for the page.
They're about calls that return, and only the climate is proved never to panic. Elsewhere, an index
or a sum that isn't proved safe is checked as the page runs. `stet prove` assumes that eight
functions return where claims call them. Each only repeats work that the game or a forecast does.

## What's only tested

No proof covers the views, session.stet, the canvases or the browser's storage. So it's only tested
that a click gives the right order, that the browser keeps it, that each view and the advice use the
right band's forecast, and that each figure is put into the right words and drawn. Tests play the
steps above, open old and unreadable saves, and read back the page's figures and the pixels of the
globe and the chart. They see which bands have domes and town lights, but not how many.

The worlds' numbers and the prices are only tested, by spelling out each one and by playing each
world to a win. So are the records of wins, the goals, the news, the logbook, the chart's scale,
when its dust line is left out, and that the note by Wake counts the sleepers who'd be woken. The
rest of the advice is only tested too: a warning's words and remedy, which tip is given, when else
it says to switch off standing orders, and what it never asks for.

That the standing orders' work could be done by hand is only tested. Games with random switches are
played to their end beside a player who does the chores by allowed orders, and compared each year.

The layout is only tested. A page test can't set the browser's font, so the scripts in test/ open
the built site in Chromium. They try eleven scenes, dialogs included, in some 45 fonts and windows
each, with and without a touch screen. They look for a control that can't be reached, text that
overlaps or spills, and End year without the advice.

## The rules

### Winning and losing

There are three worlds, and no chance. A game starts with 12 workers awake, 120 rations, 120 credits
and no aid. It's won when three years in a row have each had everyone awake, and a harvest that was
enough for them. It's lost if everyone goes back to sleep, or when year 40 ends without a win. A
game that's over takes no more orders.

### The climate

Temperatures are kept in whole hundredths of a degree. As each year ends, a band at T °C warms by a
tenth of a degree for each watt of

    (sunlight + 30 × mirrors) × (1 − reflection)    light absorbed
    − (225 + 3 × T − 10 × greenhouses)              heat lost
    + ½ × (T of the neighbor − T), for each one     heat from its neighbors

Open ground reflects 25%. Ice reflects 65%, less 4 for each load of dust, and one load is buried
each year. The ice goes evenly between −10° and 0°. A band is thawed from 0° and flooded from 22°.
Between the two it's called farmable here, even if it has no plots.

### Aid and farms

Dust, mirrors and greenhouses are called aid. A purchase is allowed when there's room and credit for
it, and a farm also needs a farmable band.

| To buy | Credits | Room on a band | Taking it off |
|-|-|-|-|
| A load of dust | 6 | 5 | It can't be taken off. |
| A mirror | 40, and 5 more for each one bought before it | 6 | It's parked, and can be aimed again for nothing. |
| A greenhouse | 24 | 4 | It's sold for 12. |
| A farm | 30 | One for each plot | It can't be taken off. |

A farm grows 4 rations at 0°, rising to 10 at 12°, by the temperature at the end of the year. Below
0° it grows nothing. From 22° it grows nothing, and the band loses a farm each year.

### Colonists and food

A worker eats one ration as the year begins, and earns 2 credits. The logbook's "Earned" is those
wages alone. Nobody dies. Workers who get no ration go back to sleep, and nobody earns that year.

Sleepers wake only when the stores cover their first year. That takes a ration for each sleeper
woken, on top of one for each worker who's already awake.

Rations can't be bought, but they can be sold for a credit each. "Sell 10", or the key R, sells ten
at once. With fewer in store it sells those, and says how many. In a year in which anyone has been
woken, a sale has to leave a ration for everyone awake, and a note over the button says so when that
stops one. In other years, running short is the player's gamble, so nothing asks them to confirm.
Whenever no sale can be made, the button is disabled and R does nothing.

### Standing orders

Each band has two switches, which start off, and whose keys are K and H. Throwing one is a free
order that moves nothing. An order that would leave a switch as it is gets refused, so that Undo
always has an effect. Orders by hand work on every band, whatever its switches.

Standing orders are carried out when the player ends the year, before anything else, wages included.
Dust goes first. Each serves its bands from the warmest to the coldest, and the northern first in a
tie. They never sell rations.

- **Keep dusted** tops a band up to five loads, at the usual price, as far as the credits go. On a
  band at 0° or above it buys nothing, but stays on.
- **Hold at 12°** shares out the parked mirrors and those on held bands. Each held band gets the
  fewest, perhaps none, with which it would end the year at 12° or above. If it can't get there, it
  gets as many as are left, up to six. The rest are parked. It never launches a mirror, takes one
  from a band that isn't held, or touches a greenhouse, so a held band can still flood.

The list of bands marks a standing order by showing the band's dust or mirrors in amber. What the
dust will cost is shown by End year, as an alarm if the credits won't stretch.

### Forecasts

A forecast shows what would happen if the player did nothing but end years, as though the game never
stopped. So it counts the standing orders, and the wages or the hunger that decide what they can
buy. The forecasts, the advice and the cost of the standing orders follow each order at once.

The chart forecasts ten years for the chosen band, warns of floods and refreezing, and dims what
comes after the end of year 40. "Dust kept up" is its forecast with Keep dusted switched on for that
band. A thaw, flood, frost or draining is told by its first year, and only if that's within sight,
which means within ten years and by the end of year 40. The list of bands warns of whichever danger
comes first.

"No aid", "Holds unaided" and the tipping point suppose that the whole planet has no aid and no
standing orders. The last two look a century ahead, whatever the year.

- A band "Holds unaided" if it would stay thawed for all of that century, though it can still flood.
  Any other farmable band with no warning "Needs aid", which may be its neighbors'.
- A band's tipping point is the lowest temperature from which it would be thawed at the end of that
  century, starting with its neighbors as they are. The chart says "Can't hold unaided" if that
  would take more than both 22° and the band's own temperature.

The food is "Short this year" when the workers outnumber the rations, or none is awake. It's never
said to run out after year 40. From year 31, food that will last through year 40 reads "Enough to
the end". Once that year is over, it still does if everyone was fed in it, and otherwise reads
"Short this year".

### The advice

While a game is on, the advice gives the first of these that applies.

1. With no rations at all, it says that ending the year loses the game. It says to undo the sale if
   one emptied the stores this year, even if other orders came after it, and otherwise to go back.
2. It says that too few years are left to win, when the run of full harvests plus the years left,
   counting this one, is less than three. A win may be out of reach sooner than this tells.
3. It says that the workers outnumber the rations, followed by any warning of flood or frost.
4. It warns of a flood or a frost within three years on a band that's farmable now, or else of farms
   that are under water.
5. It gives a tip on what to do next.

To cool a band, it says to park one of its mirrors, or else to sell one of its greenhouses, or else
to take the aid off its neighbors if that would spare it a flooded year within sight. Its last
remedy is to switch off both neighbors' standing orders, park their mirrors and sell their
greenhouses, if that would. "Nothing nearby can cool it in time" means that this wouldn't help
either. It tries nothing else, such as a part of that remedy, or a change to a band that's further
off.

It never suggests selling rations. Nor does it ask for what a standing order will do, or would undo.

- It doesn't ask for a mirror to be parked on a held band, or on a held neighbor unless it also says
  to switch the hold off.
- A held band that will freeze is told to get greenhouses, or more mirrors for the held bands to
  share.
- Before the first thaw, tips go by where the standing orders will put the aid, and say to switch
  off any on other bands that would take the credits or the mirrors. The tip to top up the dust asks
  for no mirrors, so it leaves a hold unmentioned.
- Later tips tell of a thaw that standing orders will bring, and don't ask for a held band to be
  warmed to 12°.

### Undo and saved games

Every order that's allowed is saved, undone and wound back alike. Going back drops orders to the
start of a year, which is as many years earlier as was asked, or else the first. Undo puts the game
back as it was before the latest order or going back, and can be repeated. A year's end is one
order, with all that the standing orders did in it. Undo can't take back a new game, so choosing a
world warns of a game that's on or lost.

The game is kept in the browser, as a list of orders that's replayed. That list doesn't record its
rules, so **the prices and the three worlds' numbers are fixed.** That covers each world's
colonists, each band's plots and sunlight, the prices in the table, and the price and size of a sale
of rations.

A saved order that the rules refuse is skipped. So an old save with a sale that left too few rations
in a year of waking opens without it, and without any later order that's then not allowed. Each of
those may still use up an Undo, but going back counts only the years that are still played.

If the saved game can't be read, the page says so and shows a new one. The notice and the saved text
are kept until the player chooses a world, or gives an order that's allowed.

### The layout

With fonts from 16 to 24 pixels, in windows of 390 by 600 or more, every control can be reached and
every row read, scrolling if need be. A larger font is laid out as a smaller window would be, so the
sizes below are for the usual font of 16 pixels, and grow with it.

- The list shows farms out of plots, and never covers the globe. Its rows are level with the globe's
  stripes, except in a window of 640 pixels or less, where they go under the globe.
- In a window of 1000 pixels or less, the advice sits on top of the bottom bar. Both stay in view as
  the page is scrolled, unless the window is under 320 wide or 600 high.
- With the usual font, in any window of 390 by 600 or more, all of the advice shows whenever End
  year does. At 390 by 800, it and the whole globe can be seen without scrolling. Long advice, or a
  note on a sale or on standing orders, can leave the list's last rows to be scrolled to.

## The code

    stet test --scripts  # runs the tests and the scripts, which need Chromium
    stet prove           # proves the claims
    stet release         # writes the site to site/dist

The files are in site/src, unless a folder is given. A module's tests are in the .tests file of the
same name.

| Files | What they hold |
|-|-|
| climate, colony, farming, worlds, estate, standing, game | The rules and their claims |
| forecast | Running the years forward |
| outlook, food, unaided, remedies | Coming thaws and floods, how long the food lasts, the century with no aid, and ways to spare a flood |
| advice, advice_words | Which advice is given, and how it's worded |
| goals, plot, chronicle, words | The goals, the chart's figures, the news, and how figures are worded |
| campaign, session, keys | The saved list of orders, and the page's state |
| noise, terrain, surface, sphere, sky, works, chart_drawing | The two canvases' pictures |
| app, and the other files that have a style sheet | The views |
| site/style.css | The shared colors, and what each layout is for |
| bill, rations, sales, old_saves, damaged_saves, layout, walkthrough (.tests) | Page tests of subjects that have no module of their own |
| helpers, page_helpers (.tests) | The plans that tests play, and how they open and read the page |
| test/, test/support, test/plans | The scripts, what they share, and a winning plan for each world |

The page uses Stet's look, icons, dialogs, toasts, tooltips and shortcuts, and extra/data_table for
the logbook. The list of bands isn't a data table, since its rows are buttons that stay level with
the globe's stripes. extra/undo isn't needed, since the saved orders are the history. The terrain
has its own noise, because extra/perlin took over a second to make a map in a browser.
