# Reviews

## 2027-01-08, at d99fa01 (barrier timers)

Two bugs, both in the page. No wrong figure was found.

### What was tried

All of it was on the built page, in Chromium, with real mouse, touch and key events.

- **Figures.** After each of 350 random steps in two tabs, 1440 and 390 pixels wide, both tabs matched a model written for this review: the sign, totals, log, barriers, bars, comparison and week. The timers never moved the clock or the baseline.
- **Rotas.** Seven searches, six with timers, matched replaying every rota. They had FULL at 160 and 240, ties, and two or no free times. No search took over two seconds, even after ten interrupted ones, and one that failed to load worked when tried again.
- **Saved work.** Plans from before the timers, damaged plans, full storage, a frozen tab, Back, and another tab's change during a drag or the baseline's question. A tab that still runs the old build doesn't drop the timers: it says that it can't save.
- **Input.** Odd numbers of days, odd plates, a held Enter, the log's last page as it shrinks, and double clicks on adding, removing and the two questions.

### Bugs

**1. A double click or double tap on Start over's question changes the sign setting, and saves it.**

- Input: in a window 390 by 800, set FULL at 190, counts at 08:00 and 15:00, and timers on. Scroll until the "Sign says FULL at" slider is level with where the question's buttons will be: its middle 466 pixels from the top, or 485 on a touch screen. Press Start over, and then double-click Cancel, with 150 ms between the clicks.
- Right answer: her plan is unchanged, and misleads 50 on Tuesday, as it does after one click. After Reset all, it's current practice, as the question says. The chart and the bars already ignore such a second click.
- What it did: her plan became FULL at 207, which misleads 23, with no notice, and a reload kept it. Reset all gave "FULL at 229, hand count at 15:00", so her plan misled 50 beside the baseline's 126. A double tap gave 204 and 227, and a mouse in a window 683 by 700 gave 210 and 221.
- The time slider takes the second click too. At 1920 by 1080, unscrolled, turn the timers on, press Start over and double-click Reset all. The clock goes from 13:20 to 12:52.

**2. In a tab that's already open, the notice of an unreadable plan or baseline is false.** It's minor, since the saved text has to be damaged from outside.

- Input: open the page with a saved plan of FULL at 190, a count at 08:00 and timers, and a baseline of FULL at 180 with no counts. In a second tab's console, run `localStorage.plan = "{"; localStorage.baseline = "{"`.
- Right answer: both give way to current practice, as README.md says. Failing that, the notice says what's really shown, as the week's does.
- What it did: the first tab says "Your saved plan and baseline couldn’t be read, so current practice is shown instead", and goes on showing her two plans and their figures.

### For the owner to decide

- **Should the advice say when a count does harm?** On Saturday, with FULL at 240 and one count at 10:30, 183 drivers are misled. Moving that count to 06:30, or removing it, makes it 155. With its pin in hand, the suggestion is only "The 10:30 count spares no drivers, wherever it’s moved", which reads as if moving it changed nothing. Only its red bar shows the harm.
- **Should a count at a busy time always be offered a move?** README.md says that it gets the best move to a free time, "even if it misleads more". If 10:30 is busy in that same plan, no move is offered, since none beats leaving the count out.
- On a touch screen 390 pixels wide, the log's "Barriers and counts" button sticks out past its card. It can still be read and pressed.
