# Reviews

## 2027-01-08, at d99fa01 (barrier timers)

Two bugs, both in the page. No wrong figure was found.

### What was tried

All of it was on the built page, in Chromium, with real mouse, touch and key events.

- **Figures.** After each of 350 random steps in two tabs, 1440 and 390 pixels wide, both tabs matched a model written for this review: the sign, totals, log, barriers, bars, comparison and week. The timers never moved the clock or the baseline.
- **Rotas.** Seven searches, six with timers, matched replaying every rota. They had FULL at 160 and 240, ties, and two or no free times. No search took over two seconds, even after ten interrupted ones, and one that failed to load worked when tried again.
- **Saved work.** Plans from before the timers, damaged plans, full storage, a frozen tab, Back, and another tab's change during a drag or the baseline's question. A tab that still runs the old build doesn't drop the timers: it says that it can't save.
- **Input.** Odd numbers of days, odd plates, a held Enter, the log's last page as it shrinks, and double clicks on adding, removing and the two questions.

### Bugs

**1. A double click or double tap on Start over's question changes the sign setting, and saves it.**

- Input: in a window 390 by 800, set FULL at 190, counts at 08:00 and 15:00, and timers on. Scroll until the "Sign says FULL at" slider is level with where the question's buttons will be: its middle 466 pixels from the top, or 485 on a touch screen. Press Start over, and then double-click Cancel, with 150 ms between the clicks.
- Right answer: her plan is unchanged, and misleads 50 on Tuesday, as it does after one click. After Reset all, it's current practice, as the question says. The chart and the bars already ignore such a second click.
- What it did: her plan became FULL at 207, which misleads 23, with no notice, and a reload kept it. Reset all gave "FULL at 229, hand count at 15:00", so her plan misled 50 beside the baseline's 126. A double tap gave 204 and 227, and a mouse in a window 683 by 700 gave 210 and 221.
- The time slider takes the second click too. At 1920 by 1080, unscrolled, turn the timers on, press Start over and double-click Reset all. The clock goes from 13:20 to 12:52.

**2. In a tab that's already open, the notice of an unreadable plan or baseline is false.** It's minor, since the saved text has to be damaged from outside.

- Input: open the page with a saved plan of FULL at 190, a count at 08:00 and timers, and a baseline of FULL at 180 with no counts. In a second tab's console, run `localStorage.plan = "{"; localStorage.baseline = "{"`.
- Right answer: both give way to current practice, as README.md says. Failing that, the notice says what's really shown, as the week's does.
- What it did: the first tab says "Your saved plan and baseline couldn’t be read, so current practice is shown instead", and goes on showing her two plans and their figures.

### For the owner to decide

- **Should the advice say when a count does harm?** On Saturday, with FULL at 240 and one count at 10:30, 183 drivers are misled. Moving that count to 06:30, or removing it, makes it 155. With its pin in hand, the suggestion is only "The 10:30 count spares no drivers, wherever it’s moved", which reads as if moving it changed nothing. Only its red bar shows the harm.
- **Should a count at a busy time always be offered a move?** README.md says that it gets the best move to a free time, "even if it misleads more". If 10:30 is busy in that same plan, no move is offered, since none beats leaving the count out.
- On a touch screen 390 pixels wide, the log's "Barriers and counts" button sticks out past its card. It can still be read and pressed.

## 2027-01-08, at 08aab1b (a second look)

Three more bugs, each of which saves a setting that she didn't choose. No wrong figure was noticed. The code hasn't changed since the review above, so its bugs are still open.

### What was tried

All of it was on the built page, in Chromium, with mouse, key and emulated touch events. The three bugs also show in the site that `stet release` writes. The figures weren't compared with a model again.

- **Touch and layout.** Scrolling from the sliders, chart, pins, bars and switch, and tapping the narrow bars. Controls that move after a press, from 390 to 2560 pixels wide. A drag that meets a right click and ends outside the window, and a fast drag of the sign's slider with a second tab open.
- **Keys and fields.** The tab order, shortcuts from each kind of control and under a question, and moving and removing counts by key. A number of days that's typed during play, left unentered before a search or a rota, or stepped past its limit.
- **The browser.** Back, with and without its page cache, after another tab started over. Blocked storage, which gets a notice. Dark mode, forced colors, and play on a processor slowed six times.
- **The chart's range.** Both lines stayed within it on all three days, under six plans with FULL at 160 or 240.

### Bugs

**1. Scrolling with a finger that lands on the sign's slider changes her plan, and saves it.**

- Input: on a touch screen 390 by 800, set FULL at 190, counts at 08:00 and 15:00, and timers on. Find the best rotas. Put a finger on the "Sign says FULL at" track, 300 pixels from the screen's left edge and well clear of the thumb, and swipe 200 pixels straight up.
- Right answer: the page scrolls, and her plan still misleads 50, 33 and 76, and 309 in the week. She was only scrolling, and the same swipe from the chart, a bar or the timers' switch changes nothing.
- What it did: the page scrolled, and her plan became FULL at 227, which misleads 30, 0 and 148, and 268 in the week. The rotas were cleared. There was no notice, and a reload kept 227. A finger that lands 20 pixels below the track's middle does it too.
- The time slider does the same. On a first visit that swipe took the clock from 13:20 to 19:13, and during play it also paused.
- A bare slider in Chromium acts this way too. But this one spans the phone's only column, which she has to scroll through to reach her week, the log and the comparison. It wasn't tried on a real phone.

**2. Near the top of the page, the busy times jump from under the pointer, so the next click marks the wrong time.**

- Input: on a first visit in a window 1920 by 1080, unscrolled, click the busy time 15:00. Half a second later, click where 15:30 was.
- Right answer: 15:00 and 15:30 are busy, as they are if the page is first scrolled by 130 pixels or more. The test "the warning doesn't move the times from under her pointer" asks for that too.
- What it did: the warning about her 15:00 count appeared, and the times moved down by 56 pixels. The second click marked 06:30, which was saved, and 15:30 stayed free. It also happens with the page scrolled by 100 pixels, and there in a window 950 high too.

**3. A double click on "Plan the rota for your week" can change her week.** It's minor, since the second click has to land on a field's arrows.

- Input: on a first visit in a window 1920 by 1080, scroll until that link's middle is 250 pixels from the top. Double-click its middle, with 150 ms between the clicks.
- Right answer: the page goes to her week, which still has four Tuesdays and misleads 750. A second click that lands on a busy time is already ignored.
- What it did: it saved five Tuesdays, with no notice, and both weeks became 876. With the link at 260 pixels it saved three, and they became 624.

### For the owner to decide

- **Should the advice offer a move that spares nobody?** On Tuesday, with FULL at 200 and counts at 09:00 and 15:00, tab to the 09:00 pin. It says "Move the 09:00 count to 08:30: from 30 drivers misled to 30 over the day". That follows README.md's rule that the earliest of equal times wins, but the count is already at one of the best.
- **Does the page have to work in forced colors,** as with Windows' high contrast? There the ribbons keep their colors, but all four keys in their legend are black, and so are the keys for the chart's two lines. The bars of drivers spared and the barriers' hatching aren't drawn, though their numbers and times are.
