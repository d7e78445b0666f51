// How many of a piece the game's rules call for, and so how many to order.
import ./bounds

pub const most_players = 12

pub type PlayerCount = Int where 1 <= it <= most_players

// The player counts that a game supports.
pub data Players { fewest: PlayerCount, most: PlayerCount } where fewest <= most

// A number in a rule, such as the 12 of "12 coins for each player".
pub type Amount = Int where bounds.amount.least <= it <= bounds.amount.most

// A number of pieces in one box. It has room for any need that Amounts can add up to.
pub type Quantity = Int where bounds.quantity.least <= it <= bounds.quantity.most

// An exception replaces the usual sum at one player count, as for a deck that's only used solo.
pub data Need {
  shared: Amount = 0,
  per_player: Amount = 0,
  exceptions: Map<PlayerCount, Amount> = Map(),
}

pub fn Players.counts(self) -> List<PlayerCount> {
  claim result.size == @most - @fewest + 1 and (every i, count in result { count == @fewest + i })

  List.filled_by(@most - @fewest + 1, step => PlayerCount(@fewest + step))
}

pub fn Need.usual_at(self, count: PlayerCount) -> Quantity { @shared + @per_player * count }

pub fn Need.at(self, count: PlayerCount) -> Quantity {
  claim if @exceptions.has(count) { @exceptions.get(count) == result }
  claim if not @exceptions.has(count) { result == @shared + @per_player * count }

  @exceptions.get(count) else @usual_at(count)
}

// Sets the need at one player count, or with none goes back to the usual sum.
pub fn Need.set_exception(edit self, count: PlayerCount, amount: Amount?) {
  if amount is some(exception) {
    @exceptions[count] = exception
  } else {
    @exceptions.retain((other, _) => other != count)
  }
}

// The largest need. An exception can put it at any player count, so each one is tried.
pub fn Need.peak(self, players: Players) -> Quantity {
  claim every count in players.fewest..=players.most { @at(count) <= result }
  claim any count in players.fewest..=players.most { @at(count) == result }

  var busiest = players.fewest
  for count in players.fewest..=players.most {
    if @at(count) > @at(busiest) { busiest = count }
  }

  @at(busiest)
}

// The designer's own parts list can add spares, but it can never take the order below a need.
pub fn Need.to_order(self, players: Players, listed: Quantity?) -> Quantity {
  claim every count in players.fewest..=players.most { @at(count) <= result }
  claim result >= (listed else 0)

  // Nothing is ordered that neither the rules nor the list asked for.
  claim listed == result or (any count in players.fewest..=players.most { @at(count) == result })

  max(@peak(players), listed else 0)
}

// The supported player counts at which this many pieces would run out.
pub fn Need.counts_short_of(self, players: Players, quantity: Int) -> List<PlayerCount> {
  claim every count: PlayerCount {
    result.has(count) == (players.fewest <= count <= players.most and @at(count) > quantity)
  }

  counts = players.counts()
  prove every count in players.fewest..=players.most { counts[count - players.fewest] == count }
  counts.filter(count => @at(count) > quantity)
}
