// A bar for each supported player count, which shows how many of a part it needs.
import ../rules/need { Players }
import ../rules/parts { Part }
import ../rules/wording
import ./piece

pub view NeedBars(part: Part, players: Players) {
  peak = part.need.peak(players)

  <ol class="need-bars" data-tone={piece.tone(part.id)}>
    for count in players.counts() {
      needed = part.need.at(count)
      <li
        class.peak={needed == peak}
        class.short={part.listed is some(listed) and listed < needed}
        aria-label="{needed} with {wording.player_counts([count])}"
      >
        <span class="bar" style.height="{100 * needed / max(peak, 1)}%"></span>
        <b>{needed}</b>
        <small>"{count}p"</small>
      </li>
    }
  </ol>
}
