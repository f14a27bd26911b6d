# Reviews

The five bugs below have been mended, and the owner has settled the questions. README.md has the
rules as they now stand.

## 2027-01-09, of 99ce1ae

Two bugs, both in the advice on floods. None was found in the rules, the figures or the saved game.

Plans are in the notation of site/src/helpers.tests, with "/" between years, and stop before the last
year is ended.

### What was tried

The built page was played in Chromium beside a model written apart from it.

- About 7,000 random clicks and keys on all three worlds, with sales, switches, Undo, going back and
  reloads. The temperatures, warnings, stores, bill and saved orders always matched the model. So did
  270 tipping points, and the note by Wake.
- A search of the model's games for advice that isn't true. All that's listed below was then seen in
  the page.
- A win on each world, undone and won again, and a double tap on "Choose a world". Two tabs, full
  storage, a save that's cut short, a save of 5,000 orders, 167 sales in a row, and sorting the
  logbook. Windows from 320 to 1920 pixels wide.

### Bugs

**1. The advice gives up on a band that switching off a neighbor's Keep dusted would save.**

- Input: Ember, `first_years(:ember, 13)`, then `. / . / +3d3 / . / . / +k3`. It's year 19. The
  Equator has seven farms, and the North Tropic has no aid but Keep dusted.
- The page says "The Equator will flood in 3 years. Nothing nearby can cool it in time, so farm
  elsewhere." After ten more years, all seven farms are gone.
- It shouldn't say that nothing nearby can help. Switch off Keep dusted on the North Tropic, which is
  free, and the Equator at once reads "Holds unaided". Ten years later it still has all seven farms.
  README.md makes an exception for a neighbor's hold, but none for Keep dusted.

**2. It also gives up on a band that selling a neighbor's greenhouses would save.**

- Input: Ember, `first_years(:ember, 9)`, then `. / . / +5d3 / +h3 -1g4`. It's year 13. The Equator
  has seven farms. The South Tropic has three greenhouses and two mirrors, and isn't held.
- The page says "The Equator will flood in 3 years. Nothing nearby can cool it in time, so farm
  elsewhere." If years are just ended, two farms are washed away and the game is lost in year 16.
- It should blame the neighbor's aid. Sell the South Tropic's three greenhouses, and the Equator at
  once reads "Holds unaided". Ten years later it still has all seven farms.

### For the owner to decide

1. **Should the advice say "Nothing nearby can cool it" when a neighbor's hold is the cause?**
   README.md chooses not to suggest switching a hold off, but these words deny that it would help.
   On Ember, `first_years(:ember, 14)`, then `+h3 / -6m1 / . / .`, they're said of the Equator, which
   goes on to lose its seven farms. With the North Tropic's hold off and its mirrors parked, it loses
   none.
2. **Should the advice stay in view from 641 to 1000 pixels wide?** At 700 by 700, 960 by 700 and
   1000 by 800, sell twelve times in a new game. End year shows, but "Ending this year loses the
   game" is hidden, and only the bar's "Short this year" and "No pay this year" hint at it. It's the
   fault that was mended for phones.
3. **Should the advice warn of a flood on a band that's frozen or under water now?** Its fourth rule
   reads as if it does, but it doesn't. On Thule, `first_years(:thule, 25)`, then `. / . / -4g1 / .`,
   the North Barrens have four farms, and will drain and then flood again in 2 years. The list says
   "Drains this year", and the advice is to wake 30 more. Only the chart tells of the flood until the
   next year.
4. **Should a band with no farmland outrank farms that are being lost?** On Thule,
   `first_years(:thule, 19)`, then `+4g4 +4d4` and six years ended, the advice warns of a flood on
   the Equator, which has no plots. It doesn't mention the farms under water on both Tropics.
5. **Should the tip say "Thaw another band" once all the farmland has thawed?** On Hibernia,
   `first_years(:hibernia, 22)`, then `-1m7`, the farms grow 299 of 300. The tip is to thaw another
   band or warm a cool one to 12°. Only the Caps are frozen, and they have no plots, and every other
   band is at 12° or more. What's needed is to put that mirror back.
6. **Should rations that let sleepers wake be sold that same year?** The spec has sleepers wake only
   when their first year is covered. In a new game, `w108 r1` and End year sends ten back to sleep,
   and nobody is paid. The advice does warn of it, and README.md calls it the player's gamble.

## 2027-01-09, a second look, at c94002e

Three more bugs: one in the layout, one in a tip, and a slip of grammar. Again none was found in the
rules, the figures or the saved game. The code hasn't changed, so the two above are still open.
Plans are written as above.

### What was tried

This looked where the first review didn't, in the built page in Chromium.

- Games played in four earlier builds, back to 09dfb8e, on each world. Each opened in today's build
  just as it was left, and eleven Undos gave the same games in both.
- Storage that's blocked, coming back by the browser's Back button after playing in another tab, and
  a new game in one tab while the logbook is open in another.
- Keys with Ctrl, Alt and Caps Lock, on other keyboard layouts, held down, behind each dialog, and
  with the focus on the slider or on a button that has gone. Double clicks and taps on six buttons
  that open or close a dialog, at 13 sizes of window.
- Touch screens, clicks on each stripe of the globe, and whether the controls can be reached at 16
  sizes of window, with the browser's font at 16, 20 and 24 pixels.
- The tips. About 1,500 random games were opened at 390 by 800 with touch, and the globe, the advice
  and End year always fit. A separate model searched some 500,000 positions for advice that does
  harm when it's followed. A flood's remedy never spoiled a win that would have come before the
  flood.

### Bugs

**1. With a larger font, the buttons for farms and greenhouses are hidden behind the bottom bar.**

- Input: set Chromium's font size to Large, which is 20 pixels, with a page of 1366 by 650 as on a
  small laptop. On Hibernia, `first_years(:hibernia, 5)`, then `-2m4`. The advice is "The Equator
  has open ground. Sow farms there."
- "Sow for 30", "Build for 24" and "Sell +12" lie behind the bar, all but a sliver of 4 pixels, and
  the page doesn't scroll. At 1280 by 600 they're wholly hidden, even when scrolled to the end. The
  keys still work, but a player with only a mouse or a touch screen can't farm, and so can't win.
- They should be in view, or be reached by scrolling, as they are at 16 pixels.
- At 24 pixels it also happens at 1280 by 720 and 1536 by 730. At 20 pixels and 1024 by 768 those
  buttons show, but the list's rows cover each other's warnings, and the slider by Wake has no width.

**2. The tip before a thaw says to save credits, and not to switch off the orders that spend them.**

- Input: Hibernia, `+2m4 +k4 +k3 +k5 / . / . / . / .`. It's year 5, with 29 credits.
- In years 5 and 6 the advice is just "The Equator is about to thaw. Save some credits for farms."
  The player buys nothing, but Keep dusted on the Tropics takes the wages. In year 7 the Equator has
  thawed, there are still 29 credits, and a farm is "1 credit short".
- It should say to switch those off, as it did in year 4. README.md says that before the first thaw,
  tips "say to switch off any on other bands that would take the credits". With the Tropics switched
  off in year 5, there are 65 credits in year 7, enough for two farms.

**3. A game that's lost in its first year reads "After 1 years".**

- Input: in a new game, sell twelve times and end the year.
- The top bar reads "Hibernia · After 1 years". It should read "After 1 year".

### For the owner to decide

1. **Should the news cover Undo on a phone?** On a touch screen of 390 by 800 or 360 by 740, the top
   bar's buttons wrap to a second row. After case 4 of TICKET.md the advice says to go back, but for
   four seconds the news lies over Undo and Back a year, and a tap on the middle of Undo does
   nothing. It doesn't happen in a window of that size with a mouse.
2. **Should a tip say to switch off "the other bands' standing orders" when there are none?** After
   `+2m4 +k4 +1d3` it does, though the only switch that's on is the Equator's own Keep dusted. It
   also goes on saying so to a player who has switched the others off, while their dust lasts.
3. **Should "The farms can feed 36 more" look past the next harvest?** On Hibernia,
   `first_years(:hibernia, 16)`, then `-4g6`, the food is "Enough for 10+ years" and the tip is to
   wake 36. Wake them and only end years, and in year 19 four go back to sleep and nobody is paid.
   The note by Wake does warn, with "Food is then enough for 2 years".
