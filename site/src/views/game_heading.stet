// The game's title and player counts, which stay in sight at every step.
import widgets/range_slider { Range }
import ../rules/need { PlayerCount, Players, most_players }
import ../rules/wording
import ../state

pub view GameHeading() {
  <div class="game-heading screen-only">
    <label class="title">
      "Game title"
      <input
        id="title"
        placeholder="Name your game"
        autocomplete="off"
        value={state.project.title}
        on.input={state.change(it => it.title = copy value, gesture: "title")}
      />
    </label>
    <PlayerSlider players={state.project.players}/>
  </div>
}

view PlayerSlider(players: Players) {
  var range = Range { low: players.fewest, high: players.most }
  live chosen = Players { fewest: PlayerCount(@range.low), most: PlayerCount(@range.high) }

  // A thumb jumps to a finger before the browser knows whether that will drag it or scroll the
  // page. So a finger's choice waits for its pointerup, which never comes if it scrolls.
  var is_touched = false

  fn show_saved() { @range = Range { low: players.fewest, high: players.most } }

  // The thumbs also follow a change that's made elsewhere, as by Undo.
  task follow {
    restart on players

    show_saved()
  }

  fn store() {
    next = @chosen
    if next != players { state.change(it => it.players = next, gesture: "players") }
  }

  fn end_touch(is_kept: Bool) {
    if not @is_touched { return }
    @is_touched = false
    if is_kept { store() } else { show_saved() }
  }

  <div class="players" class.apart={@range.low < @range.high}>
    <p>"Plays with " <output>{wording.player_range(@chosen)}</output></p>
    <range_slider.Slider
      aria-label="Player counts"
      low_label="Fewest players"
      high_label="Most players"
      min={1}
      max={most_players}
      value={edit @range}
      on.input={if not @is_touched { store() }}
      on.touchstart={@is_touched = true}
      on.pointerup={end_touch(true)}
      on.pointercancel={show_saved()}
      on.touchend={end_touch(false)}
      on.touchcancel={end_touch(false)}
    />
    <div class="scale" aria-hidden="true">
      for count in 1..=most_players {
        <span class.supported={@range.low <= count <= @range.high}>{count}</span>
      }
    </div>
  </div>
}
