import widgets/dialog
import widgets/shortcuts { Command }
import ../rules/day { patience }
import ../rules/plan { capacity }

pub type Shortcut = play_or_pause | replay | step(minutes: Int) | help

pub const commands: List<Command<Shortcut>> = [
  Command { id: :play_or_pause, label: "Play or pause", keys: "k" },
  Command { id: :replay, label: "Replay from opening", keys: "r" },
  Command { id: :step(-15), label: "Back 15 minutes", keys: "j" },
  Command { id: :step(15), label: "Forward 15 minutes", keys: "l" },
  Command { id: :step(-1), label: "Back a minute", keys: "," },
  Command { id: :step(1), label: "Forward a minute", keys: "." },
  Command { id: :help, label: "Show this help", keys: "?" },
]

pub view Help(on.close) {
  <dialog.Dialog aria-labelledby="help-title" on.close={on.close()}>
    <div class="stack">
      <h2 id="help-title" tabindex="-1" autofocus>"How the count drifts"</h2>
      <p>
        "The sign can’t see the {capacity} spaces. It knows only a counter, which adds a car at the "
        "entry and takes one off at the exit. That misses a car which tailgates another, and every "
        "car that passes a barrier which has been left up."
      </p>
      <p>
        <b>"Missed exits"</b>
        " leave the counter too high, so drivers are turned away despite free spaces. "
        <b>"Missed entries"</b>
        " leave it too low, so drivers are admitted with nowhere to park. They "
        "circle until a space comes free, or give up after {patience} minutes. Both kinds count as "
        <b>"misled"</b> "."
      </p>
      <p>
        <b>"A hand count"</b>
        " sets the counter right from that moment on. It helps most after a fault "
        "and before the garage fills. Every plan faces the same arrivals, and all of them are invented."
      </p>
      <p>
        <b>"Barrier timers"</b>
        " lower a raised barrier after ten minutes, at both gates and on every day, though "
        "tailgaters are still missed. They’re part of your plan, and go with it when you make it "
        "the baseline."
      </p>
      <p>
        <b>"Your week"</b>
        " is so many days like each of the three, from 1 to 7 in all. Its figure is each day’s "
        "drivers misled times that number, added up. "
        <b>"Busy times"</b>
        " apply to every day. No count can be added at one or moved to one, though a count that’s "
        "already there is still made."
      </p>
      <p>
        <b>"The best rotas"</b>
        " of one to four counts mislead the fewest drivers in your week, at the free times, with "
        "your sign setting and timers. A tie goes to the earliest, and a rota is offered only if it "
        "beats fewer counts. Using one replaces all your counts. Changing the sign setting, the "
        "timers, the week or the busy times clears the rotas."
      </p>
      <shortcuts.Sheet commands={commands}/>
      <button on.click={on.close()}>"Close"</button>
    </div>
  </dialog.Dialog>
}
