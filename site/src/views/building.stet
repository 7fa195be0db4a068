// A cross-section of the garage, which shows what the counter can't see.
import ../rules/barriers { Gate, raised_at }
import ../rules/decks { Level, deck_names, spaces_per_deck }
import ../state/playback
import ../state/replays

const deck_height = 24

pub view Building() {
  live circling = playback.figures.circling()

  <svg
    viewBox="0 0 306 130"
    role="img"
    aria-label="The five decks, with {playback.figures.free_spaces()} free"
  >
    <path class="lamp" d="M49 34V3h9 M259 34V3h-9"/>
    <rect class="walls" x="49" y="33" width="210" height={4 * deck_height}/>
    for level in 0..deck_names.size { <Deck level={level}/> }
  </svg>
  <ul class="gates">
    for gate in Gate.all { <Barrier gate={gate}/> }
    <li class.circling={@circling > 0}>"{@circling} circling"</li>
  </ul>
}

view Deck(level: Level) {
  live parked = decks.parked_on(level, playback.figures.inside)

  <g class="deck" transform="translate(0 {106 - level * deck_height})">
    <text y="15">{deck_names[level]}</text>
    for space in 0..spaces_per_deck {
      <path
        class="space"
        class.taken={space < @parked}
        d="M{54.5 + F64(space / 2 * 10)} {19 - space % 2 * 9}v-3.5l1.5 -.5l1.2 -2.5h3.6l1.2 2.5l1.5 .5v3.5z"
      />
    }
    <rect class="slab" x="46" y="21" width="216" height="3"/>
    <text class="vacancy" class.empty-deck={@parked == 0} x="306" y="15" text-anchor="end">
      {vacancy(spaces_per_deck - @parked)}
    </text>
  </g>
}

fn vacancy(free: Int) -> Text {
  if free == 0 { "Full" } else if free == spaces_per_deck { "Empty" } else { "{free} free" }
}

view Barrier(gate: Gate) {
  live is_raised = raised_at(replays.barriers, playback.minute).has(gate)

  <li class.raised={@is_raised}>
    <svg viewBox="0 0 26 20" width="26" aria-hidden="true">
      <rect class="slab" x="1" y="11" width="6" height="9"/>
      <path class="arm" d="M4 13h21"/>
    </svg>
    if @is_raised { "{gate.title} left up" } else { "{gate.title} OK" }
  </li>
}
