// The panel beside the map: the score, the ledger and the controls.
import ./figures { Unit, time_of }
import ./game
import ./keeper
import ./limit_slider { LimitSlider }
import ./tools { Tool }
import ./trial_panel { TrialPanel }

pub view Panel() {
  <aside class="stack">
    <h1>"One Train Brakes, Another Starts"</h1>
    if keeper.state.warning() is some(warning) {
      <p class="alert warning" role="alert">{warning}</p>
    }
    <p class="score">
      <strong>"{game.world.percent_saved()}%"</strong>"of braking energy saved lately"
    </p>
    <div class="tools">
      for tool in Tool.all {
        <button aria-pressed={game.tool == tool} on.click={game.choose(tool)}>{tool.label}</button>
      }
      <button class="ghost" disabled={not game.history.can_undo()} on.click={game.take_back()}>
        "Undo"
      </button>
      <button class="ghost" disabled={game.is_town} on.click={game.start_over()}>
        "Start over"
      </button>
    </div>
    <p class="hint">{game.tool.hint}</p>
    <LimitSlider/>
    <Accounts/>
    <TrialPanel/>
    <p class="muted">
      "Gold sparks run to trains, and blue ones to and from flywheels. Joined sections share a tint. Red marks show where energy found no taker."
    </p>
    <p id="keys" class="muted">
      "On the map, the arrow keys move a ring, faster with the Shift key. Enter clicks, Space begins or ends a drag, and Escape takes it back."
    </p>
  </aside>
}

view Accounts() {
  live ledger = game.world.meter.ledger
  live summary = if @ledger.recovered == 0 {
    "Nothing recovered"
  } else {
    "{Unit.share.text(@ledger.share_saved())} saved"
  }

  <dl>
    <dt>"Recovered"</dt><dd>{Unit.energy.text(@ledger.recovered)}</dd>
    <dt class="used">"Used by trains"</dt><dd>{Unit.energy.text(@ledger.used)}</dd>
    <dt class="stored">"In flywheels"</dt><dd>{Unit.energy.text(@ledger.stored())}</dd>
    <dt class="heat">"Heat"</dt><dd>{Unit.energy.text(@ledger.heat())}</dd>
  </dl>
  <div class="meter">
    <p>"{@summary} in {time_of(game.world.meter.beats)}"</p>
    // A keyboard's drag would be taken back if the map lost the focus. And while one finger is
    // dragging, a browser makes no click of another's tap.
    <button
      class="small"
      on.click={game.reset_figures()}
      on.mousedown={if game.drag is not none { event.prevent_default() }}
      on.pointerup={if event.touch and game.drag is not none { game.reset_figures() }}
    >
      "Reset figures"
    </button>
  </div>
}
