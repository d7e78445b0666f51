// The game's title and player counts, which stay in sight at every step.
import widgets/range_slider { Range }
import ../rules/need { PlayerCount, Players, most_players }
import ../rules/wording
import ../state

pub view GameHeading() {
  <div class="game-heading screen-only">
    <label class="title">
      "Game title"
      <input
        id="title"
        placeholder="Name your game"
        autocomplete="off"
        value={state.project.title}
        on.input={state.change(it => it.title = copy value, gesture: "title")}
      />
    </label>
    <PlayerSlider players={state.project.players}/>
  </div>
}

view PlayerSlider(players: Players) {
  var range = Range { low: players.fewest, high: players.most }

  // The thumbs also follow a change that's made elsewhere, as by Undo.
  task follow {
    restart on players

    @range = Range { low: players.fewest, high: players.most }
  }

  fn store() {
    chosen = Players { fewest: PlayerCount(@range.low), most: PlayerCount(@range.high) }
    state.change(it => it.players = chosen, gesture: "players")
  }

  <div class="players" class.apart={@range.low < @range.high}>
    <p>"Plays with " <output>{wording.player_range(players)}</output></p>
    <range_slider.Slider
      aria-label="Player counts"
      low_label="Fewest players"
      high_label="Most players"
      min={1}
      max={most_players}
      value={edit @range}
      on.input={store()}
    />
    <div class="scale" aria-hidden="true">
      for count in 1..=most_players {
        <span class.supported={players.fewest <= count <= players.most}>{count}</span>
      }
    </div>
  </div>
}
