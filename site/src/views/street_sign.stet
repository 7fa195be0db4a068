import ../rules/sign
import ../state/playback
import ../state/settings

pub view StreetSign() {
  live spaces = playback.figures.spaces_on_sign(settings.plan.closes_at)
  live truth = sign.truth(playback.figures, settings.plan.closes_at)

  <div class="street-sign" role="group" aria-label="Street sign">
    <span class="parking" aria-hidden="true">"P"</span>
    <span class="name">"Alder St" <small>"Spaces"</small></span>
    <span id="sign" class="lamps" class.full={@spaces == 0}>
      if @spaces == 0 { "FULL" } else { "{@spaces}" }
    </span>
  </div>
  <p id="truth" class="truth truth-{@truth.name}">
    {sign.explain(playback.figures, settings.plan.closes_at)}
  </p>
}
