# Reviews

## 2027-01-08, of 64449e5

**No bug found.**

I read the rules, their claims and the views, and drove the built page in Chromium:

- Eight whole games of random budgets, pledges, "Win the vote" and runs, on eight seeds. The votes, the dividends, the chest, what was paid on pledges, each run's lines and its sentence all added up, and each game came back after a reload.
- Runs through lean years and into year 60, a double click, a reload during a run, runs in two tabs at once, and a move in another tab while "Start over?" was open.
- Storage that was full, freed again or blocked, and seventeen saves that were malformed, doubled, edited or had huge sums.
- Odd text in a pledge's field, sorting and paging the Chronicle, and a phone's width. Adopting year 59 took under 0.1 s.

### For the owner to decide

Each of these follows a rule or a gap that README.md names, or could fairly be wanted, but could hurt a player.

1. **A run's lines can stay cut for the rest of the run, though the chest could pay.** This is README.md's open question, and it can happen in a first run. In year 1, set fences to 7,500 and the dividend to 0, press "Win the vote" (10,400 dh a year), and run. Year 2 is short, and cuts fences to 4,500. Years 3, 4 and 5 could each pay for all 7,500, but only two households are for that, so they stay at 4,500 while the pledges that bought them are still being paid. The news says just "The run cut your budget in years 2, 3, 4 and 5." The ticket says that lines come back "as soon as they can". Should the run stop there, or at least say that the assembly refused?
2. **One dry year at the end can still change the verdict,** though "How to play" says that it shouldn't. I tried this on the rules, with the tests' `play_well` on seeds 0 to 39. In four games, fair rain in year 60 would have given another verdict. With seed 7, thin rain leaves 14 families better off and not 15. With seed 19 it helps, and lifts the oil from 851 to 972. A run's cut counts too. With seed 31, a run from year 59 cuts year 60's fodder from 13,000 to 6,000, and the oil falls from 1,122 to 862 and is missed. As the ticket asks, the ending says nothing of a cut.
3. **After "Dismiss", failed saves are silent.** Open the thriving game's first 10 budgets, fill the browser's storage, adopt a year, and dismiss "Your changes couldn't be saved on this device." Six more years then play with no notice, and the save still has 10. When another tab then adopted a year, all seven unsaved years went without a word. Should each failed save bring the notice back?
4. **A garbled name inside a saved budget can lose that line or its pledges, with no notice.** In year 1, set the dividend to 15,000, pledge 100 to Amghar and adopt. Change `pledges` to `p1edges` in the save, and reload. The game opens as sound, and the 400 dh that Amghar was owed is gone. Garbling the thriving game's last `fences` passes too. README.md says that an edit which leaves every budget passing can't be told from play, but an unknown name could be.
5. **Votes can be bought with pledges that are never paid in full.** Open the thriving game's first 55 budgets, set every line to 0, pledge 6,600 to each of the first eight households, and run. It passes by their eight votes, and the ending says that 72,768 dh will never be paid.

## 2027-01-08, of 9dcf930

**No bug found.** The five cases above are still open, and I didn't try them again.

I read the rules and the views, and drove the page in Chromium where the last review hadn't:

- **Lopsided games.** Five whole games each pushed one way: fences, fodder, presses, the dividend, or hoarding. A sixth was random. They reached ten fences, a chest of 563,132 dh and a debt of 34,920 dh. In every year, the picture, the charts' figures, the hopes, the news, the Families table and all fifteen households' sums agreed with each other and with the year before.
- **Saves from older versions.** I built b75b61b, 936440c and 7c445ce, played two random games in each, and opened their saves in today's release after 30 and 60 years. The fortunes, hopes, news and verdicts were the same.
- **The released site.** The ticket's seven runs gave its figures. I also tried the Back button after another tab had moved and in the middle of a run, and each dialog left open while a run ended the game.
- **The rules as JavaScript.** `stet test --js` passes, though it skips the page tests. In 33 answers of "Win the vote", taking 100 dh off any pledge lost the vote. With 543,512 dh in the chest, it took under 0.1 s.
- Starting over from the Chronicle's last page, clicking one spot repeatedly at four window sizes, the mouse wheel over a pledge, dark mode and very narrow screens.

### For the owner to decide

1. **"By need" can't tell the poor from the ruined.** Every household that owns less than 600 dh for each mouth has the same weight, however deep its debt. Adopt the first game's first 54 budgets as they're offered, and choose "By need". The page says "most to the poorest", but fourteen households get 268 or 269 dh. Bounit is 24,793 dh in debt with eight goats and eight mouths, and gets 269. Afoulki is 3,439 dh in debt with seven goats and five mouths, and gets 268. This meets README.md's rule, but in a failing village the button does almost nothing. Changing the weights would change saved games. Should the page say where need stops counting?
2. **At 320 pixels wide, the budget doesn't fit.** From year 1, it spills out of its panel and makes the page 332 pixels wide. The four "+" buttons and the ends of the sums are partly off the screen until the page is scrolled sideways or zoomed out. It fits at 344. Is so narrow a screen meant to work?
