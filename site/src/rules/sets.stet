// How a part in player colors is split among the colors.
import ./colors { ColorCount }
import ./need { Need, PlayerCount, Players, Quantity }

// The player counts that a game supports, and the colors that it comes in. Everyone can have one.
pub data Lineup { players: Players, colors: ColorCount } where players.most <= colors

pub data Split { each_color: Quantity, neutral: Quantity }

pub fn Split.total(self, colors: ColorCount) -> Size {
  claim result == @neutral + colors * @each_color

  @each_color * colors + @neutral
}

// The need is neutral up to the number that's in every game.
pub spec fn neutral_at(need: Need, count: PlayerCount) -> Int { min(need.at(count), need.shared) }

// The rest is shared out among the players, rounded up.
pub spec fn share_at(need: Need, count: PlayerCount) -> Int {
  (need.at(count) - neutral_at(need, count) + count - 1) / count
}

// Players may pick any colors, so every color has the largest share.
pub fn needed(need: Need, players: Players) -> Split {
  claim every count in players.fewest..=players.most {
    share_at(need, count) <= result.each_color and neutral_at(need, count) <= result.neutral
  }

  claim any count in players.fewest..=players.most { share_at(need, count) == result.each_color }
  claim any count in players.fewest..=players.most { neutral_at(need, count) == result.neutral }

  // The total can always be entered on the parts list, even in twelve colors.
  claim result.total(12) <= 15_000

  var set = 0
  for count in players.fewest..=players.most {
    set = max(set, max(need.at(count) - need.shared, 0).ceil_div(count))
  }

  Split { each_color: set, neutral: min(need.peak(players), need.shared) }
}

// A longer list adds spares, which are rounded up until every color has the same number.
pub fn to_order(need: Need, lineup: Lineup, listed: Quantity?) -> Split {
  spec least = needed(need, lineup.players)
  claim result.neutral == least.neutral and result.each_color >= least.each_color
  claim result.total(lineup.colors) >= (listed else 0)
  claim result == least or result.total(lineup.colors) - lineup.colors < (listed else 0)

  split = needed(need, lineup.players)
  in_colors = max((listed else 0) - split.neutral, 0)
  Split { ..split, each_color: max(split.each_color, in_colors.ceil_div(lineup.colors)) }
}
