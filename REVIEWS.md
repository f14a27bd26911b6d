# Reviews

## 2027-01-09, of 99ce1ae

Two bugs, both in the advice on floods. None was found in the rules, the figures or the saved game.

Plans are in the notation of site/src/helpers.tests, with "/" between years, and stop before the last
year is ended.

### What was tried

The built page was played in Chromium beside a model written apart from it.

- About 7,000 random clicks and keys on all three worlds, with sales, switches, Undo, going back and
  reloads. The temperatures, warnings, stores, bill and saved orders always matched the model. So did
  270 tipping points, and the note by Wake.
- A search of the model's games for advice that isn't true. All that's listed below was then seen in
  the page.
- A win on each world, undone and won again, and a double tap on "Choose a world". Two tabs, full
  storage, a save that's cut short, a save of 5,000 orders, 167 sales in a row, and sorting the
  logbook. Windows from 320 to 1920 pixels wide.

### Bugs

**1. The advice gives up on a band that switching off a neighbor's Keep dusted would save.**

- Input: Ember, `first_years(:ember, 13)`, then `. / . / +3d3 / . / . / +k3`. It's year 19. The
  Equator has seven farms, and the North Tropic has no aid but Keep dusted.
- The page says "The Equator will flood in 3 years. Nothing nearby can cool it in time, so farm
  elsewhere." After ten more years, all seven farms are gone.
- It shouldn't say that nothing nearby can help. Switch off Keep dusted on the North Tropic, which is
  free, and the Equator at once reads "Holds unaided". Ten years later it still has all seven farms.
  README.md makes an exception for a neighbor's hold, but none for Keep dusted.

**2. It also gives up on a band that selling a neighbor's greenhouses would save.**

- Input: Ember, `first_years(:ember, 9)`, then `. / . / +5d3 / +h3 -1g4`. It's year 13. The Equator
  has seven farms. The South Tropic has three greenhouses and two mirrors, and isn't held.
- The page says "The Equator will flood in 3 years. Nothing nearby can cool it in time, so farm
  elsewhere." If years are just ended, two farms are washed away and the game is lost in year 16.
- It should blame the neighbor's aid. Sell the South Tropic's three greenhouses, and the Equator at
  once reads "Holds unaided". Ten years later it still has all seven farms.

### For the owner to decide

1. **Should the advice say "Nothing nearby can cool it" when a neighbor's hold is the cause?**
   README.md chooses not to suggest switching a hold off, but these words deny that it would help.
   On Ember, `first_years(:ember, 14)`, then `+h3 / -6m1 / . / .`, they're said of the Equator, which
   goes on to lose its seven farms. With the North Tropic's hold off and its mirrors parked, it loses
   none.
2. **Should the advice stay in view from 641 to 1000 pixels wide?** At 700 by 700, 960 by 700 and
   1000 by 800, sell twelve times in a new game. End year shows, but "Ending this year loses the
   game" is hidden, and only the bar's "Short this year" and "No pay this year" hint at it. It's the
   fault that was mended for phones.
3. **Should the advice warn of a flood on a band that's frozen or under water now?** Its fourth rule
   reads as if it does, but it doesn't. On Thule, `first_years(:thule, 25)`, then `. / . / -4g1 / .`,
   the North Barrens have four farms, and will drain and then flood again in 2 years. The list says
   "Drains this year", and the advice is to wake 30 more. Only the chart tells of the flood until the
   next year.
4. **Should a band with no farmland outrank farms that are being lost?** On Thule,
   `first_years(:thule, 19)`, then `+4g4 +4d4` and six years ended, the advice warns of a flood on
   the Equator, which has no plots. It doesn't mention the farms under water on both Tropics.
5. **Should the tip say "Thaw another band" once all the farmland has thawed?** On Hibernia,
   `first_years(:hibernia, 22)`, then `-1m7`, the farms grow 299 of 300. The tip is to thaw another
   band or warm a cool one to 12°. Only the Caps are frozen, and they have no plots, and every other
   band is at 12° or more. What's needed is to put that mirror back.
6. **Should rations that let sleepers wake be sold that same year?** The spec has sleepers wake only
   when their first year is covered. In a new game, `w108 r1` and End year sends ten back to sleep,
   and nobody is paid. The advice does warn of it, and README.md calls it the player's gamble.
