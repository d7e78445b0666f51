// A bar for each supported player count, which shows how many of a part it needs.
import ../rules/need { Players }
import ../rules/parts { Part }
import ../rules/wording
import ./piece

pub view NeedBars(part: Part, players: Players) {
  (peak, counts) = (part.need.peak(players), players.counts())

  // More than six bars go in two even rows.
  columns = if counts.size > 6 { counts.size.ceil_div(2) } else { counts.size }

  <ol class="need-bars" style.--columns={columns} data-tone={piece.tone(part.id)}>
    for count in counts {
      needed = part.need.at(count)
      <li
        class.peak={needed == peak}
        class.short={part.listed is some(listed) and listed < needed}
        aria-label="{needed} with {wording.player_counts([count])}"
      >
        <span class="bar" style.height="{100 * needed / max(peak, 1)}%"></span>
        <b>{needed}</b>
        <small>"{count}p"</small>
      </li>
    }
  </ol>
}
