# Reviews

## 2027-01-09, of commit 75e08ad

Two bugs, both with a rare kind of old save. I found none in a game that's begun on today's page.
Aims run from 0 at the left rail to 440 at the right.

### What I tried

- In Chromium: the moves of the ticket's seven cases, reloading, Back during the attendant's work,
  two tabs, blocked storage, damaged saves, odd addresses, and double clicks and double taps on the
  summary. A finished game with all three second chances used opened in under a second.
- The counter with an order of $1.12 and "with help", at 110 sizes, with a mouse and with touch.
- 600 random games that mix drops, peeks, second chances and the attendant. The total, the count,
  the reserve and the attendant's payments matched my own sums, each game replayed the same, and
  none needed the brake.
- Saves made by building two earlier commits, 14ea6e1 and d73d5d0, and playing them.

### Bugs

**1. An old game that was under way opens as lost, and its star is gone.** This takes a save from
before commit 96f9211, in which the dealer had fallen back on a 1¢ order. Whoever changed the dealer
warned that these would replay differently, and counted 23 such orders in about 54,000.

- Input: on the page of commit 14ea6e1, play shift 692 with the nine drops below. Or put this in
  local storage under "progress", as that page does. Then open `?shift=692` on today's page.

      {"number":692,"moves":[{"drop_coin":["nickel",340]},{"drop_coin":["dime",20]},
      {"drop_coin":["penny",360]},{"drop_coin":["penny",60]},{"drop_coin":["penny",360]},
      {"drop_coin":["penny",180]},{"drop_coin":["quarter",380]},{"drop_coin":["quarter",60]},
      {"drop_coin":["dime",300]}]}

- Right answer: the third customer is owed 35¢, with 5¢ fallen, 9¢ in reserve and one star. README.md
  says that a game from before there were bonuses "opens just as it was left, to the cent".
- It showed the first customer, owed 25¢, with "Your reserve is gone" and "0 of 8 paid exactly".
  Nothing said that the game had changed.
- It happens the other way too. On the same shift, a half at 220, a quarter at 100, nickels at 300
  and 60, a dime at 380 and a penny at 200 had broken the reserve. Today that game is under way with
  14¢, though README.md says that it "stays ended if it had ended".

**2. "Try it again" doesn't throw that game away.**

- Input: open bug 1's save, and press "Try it again". Then reload, or press "Next shift" and
  "Previous shift".
- Right answer: a fresh shift 692, with 24 coins. README.md says that the button throws the game
  away, and no other tab is open.
- It showed a fresh shift at first, and then the ended game came back, both ways.

### For the owner to decide

1. **Should "Try it again" ask while a second chance is left?** One stray input throws away a game
   that could have gone on. At 1280 by 800, pick the half on shift 1, and click at (640, 254) once a
   second. Two coins drop, the summary appears under the pointer, and the fifth click erases the
   game. That button also takes the focus, so pressing Space to scroll to the queue erases it too.
2. **May an older game go without its bonus?** The ticket promises 5¢, and README.md makes this
   exception. Take just one peek at shift 1 on the page of commit d73d5d0, and drop a quarter at 35
   on today's. The verdict ends "but the house is empty", and the reserve is 40¢, not 45¢. The queue
   still says "25¢ in par". "How to play" doesn't mention this, or that starting over cures it.
3. **Should a tab warn before it replaces a game that has got further?** Open shift 1 in two tabs,
   and earn a star in one with a nickel at 40. Press Peek in the other, and reload the first. Its
   star and bonus are gone, with no warning. README.md gives this as the rule.

I also saw two gaps that earlier tickets have accepted.

- The guide's green can be wrong. On shift 22, with 6¢ owed, a quarter at 25 shows a green "At least
  6¢ will fall", and 16¢ falls. That was 8 of 462 green aims on the first shelves of shifts 1 to 25.
- The 1¢ order with no par may be unpayable, and the page doesn't say so. The moves for shift 5049 in
  site/src/counter.tests lead to one. None came up in the 600 games.

## 2027-01-09, a second review, of commit fb08b7d

One new bug, which is rare but loses a game. The code hasn't changed since the review above, so its
bugs and questions stand, and I didn't try them again.

### What I tried

- All 9,999 shifts, on the rules alone. Every first order has a par, and the attendant serves all
  eight customers with at least six coins to spare. On 102 of them I compared the page in Chromium,
  and it ended with the same money on the shelf and with the customers.
- Each shift again, with the coins dropped down one line, smallest first, which made 182,685 drops.
  In both runs no coin came to rest on another or outside a rail, and every order had a par.
- The brake, which ordinary play can reach. On shift 4993 it ends the fifth "Show me", and it came
  on once more, on shift 7225. Neither did harm: with a minute more, no coin would have fallen or
  moved a quarter of a unit.
- 24 games of random keys in Chromium, pressed also during pushes, verdicts and the attendant's
  work. The total held in every frame, and each game was the same after a reload.
- Windows from 667 by 375 to 1920 by 939 with a desktop's scroll bar, fresh and with the fullest
  summary. All fitted.
- A shift that ends behind a dialog, an ending with storage full, Ctrl and Caps Lock, and Back and
  Forward with a dialog open. A stylus, swipes, short phones and larger text were only emulated.

### Bugs

**1. "Start over" on one shift can throw away another shift's game.** It takes leaving the page while
the question is open, from an address with no shift in it.

- Input: on shift 1, drop a nickel at 40. Open `/`, which shows that game, and press "Start over".
  Without answering, go to `/?shift=2` in the same tab, and drop a half at 360. Press the browser's
  Back button. "Give up this shift?" is still open, so press "Give it up".
- Right answer: shift 2 keeps its game, with 16¢ owed and 5¢ in reserve. "Start over" was pressed on
  shift 1, and README.md says that it throws away "only that shift's".
- Shift 2's game was erased, and shift 1's was kept. The question names no shift, and the only sign
  was that the dimmed page behind it had changed to shift 2.
- The same happens if you leave by Back, play shift 2 in another tab, and return by Forward.

### For the owner to decide

1. **Should a swipe that scrolls the page also move the chute?** On a short upright phone, Drop is
   below the window, and the machine fills most of it. At 375 by 553 or 390 by 664, on shift 1, tap to
   aim a nickel at 40. Swipe up from the middle of the machine to reach Drop, and press it. The
   chute has jumped to 220, so 1¢ falls. Scrolled without touching the machine, the same drop pays
   25¢ in par. The chute and the guide do show the new aim.
2. **Should a stylus only aim, as a finger does?** On a touch screen the page says "drag to aim, and
   press Drop". A stylus that does so drops the coin as soon as it's lifted, and so does its tap.
3. **Must everything still fit when the browser's text is larger?** README.md promises it from 667 by
   375 up. At that size, with a touch screen and 20-pixel text in place of 16, Again, Show me, Peek
   and Drop are below the window. At 1280 by 800, Drop is in view even with 24-pixel text.
4. **May the notice that a game couldn't be saved cover the buttons?** With storage full, at 667 by
   375, the first drop brings it up over those same four, and it stays until it's dismissed.
