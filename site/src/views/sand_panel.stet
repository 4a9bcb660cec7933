// The colors of sand, and the count of its grains.
import icons { Icon }
import ../paint/sand_picture
import ../rules/sand { Pigment }
import ../state/toolbox
import ../state/tray

pub view SandPanel() {
  live is_bare = tray.pile.grains.is_empty()

  <section class="step" aria-labelledby="sand-title">
    <header>
      <h2 id="sand-title">"Pour the sand"</h2>
      <small class="muted" role="status">
        if tray.is_full { "the plate is full" }
      </small>
    </header>
    <div class="jars" role="group" aria-label="Color">
      for pigment in Pigment.all { <Jar pigment={pigment}/> }
    </div>
    <div class="pair">
      <button disabled={tray.is_full} on.click={tray.sprinkle()}>
        <Icon name={icons.sparkles}/>"Sprinkle all over"
      </button>
      <button disabled={@is_bare} on.click={tray.tip_off()}>
        <Icon name={icons.wind}/>"Tip it off"
      </button>
    </div>
    <Tally/>
  </section>
}

fn take_jar(pigment: Pigment) {
  tray.choose_pigment(pigment)
  toolbox.choose_tool(:pour)
}

view Jar(pigment: Pigment) {
  color = sand_picture.color_of(pigment)

  <button class="plain tile" aria-pressed={tray.pigment == pigment} on.click={take_jar(pigment)}>
    <span class="heap" style.background-color="rgb({color.red} {color.green} {color.blue})"></span>
    {pigment.label}
  </button>
}

view Tally() {
  <dl class="tally">
    <div><dt>"on the plate"</dt><dd>{tray.pile.grains.size.with_commas()}</dd></div>
    <div><dt>"spilled"</dt><dd>{tray.pile.spilled.with_commas()}</dd></div>
    <div><dt>"poured"</dt><dd>{tray.pile.poured.with_commas()}</dd></div>
  </dl>
}
