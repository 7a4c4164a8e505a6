// Finds plays without reading all of them.
part of game

// `held` and `queried` are just sets of plays, but an index needs a key. With the same one for
// every play, a lookup gives the whole set, oldest first.
const only_key = ""

pub data PlayIndexes {
  time: store.Index<(Int, Int)>,  // by each reading of the first report
  held: store.Index<Text>,
  held_leaving: store.Index<(Text, Text)>,  // by team and player
  held_entering: store.Index<(Text, Text)>,
  queried: store.Index<Text>,
  fouler: store.Index<(Text, Text)>,  // the fouls as they count now, by team and player
}

pub PlayIndexes is store.Indexes<PlayId, Play> {
  fn add_keys(edit self, _id: PlayId, play: Play) {
    claim every key: (Int, Int) {
      @time.has(key) == ((old @time).has(key) or play.is_between(key.0, key.1, key.1))
    }

    claim every key: (Text, Text) {
      @held_leaving.has(key) == ((old @held_leaving).has(key) or play.held_leaving().has(key))
        and @held_entering.has(key)
          == ((old @held_entering).has(key) or play.held_entering().has(key))
    }

    claim every team: Team, player: Player {
      @fouler.has((team.name, player))
        == ((old @fouler).has((team.name, player))
          or (play.is_by(player) and play.fouls_by(team) == 1))
    }

    @time.add((play.first.sent.stamp.period, play.first.sent.stamp.left))
    if play.first.last_stop?.stamp is some(stop) { @time.add((stop.period, stop.left)) }
    if play.status is :held(_) { @held.add(only_key) }
    if play.is_queried { @queried.add(only_key) }
    if play.counts_as() is some(details) and details.call is :foul(player) {
      @fouler.add((details.team.name, player))
    }

    add_each(edit @held_leaving, play.held_leaving())
    add_each(edit @held_entering, play.held_entering())
  }
}

fn add_each(edit index: store.Index<(Text, Text)>, keys: [(Text, Text)]) {
  claim every key: (Text, Text) { index.has(key) == ((old index).has(key) or keys.has(key)) }

  for added in keys { index.add(added) }
}

pub fn Game.held_count(self) -> Int { @plays.count_by(it => it.held, only_key) }

// The oldest substitutions that wait for the referee.
pub fn Game.oldest_held(self, limit: Size) -> List<(PlayId, Play)> {
  @plays.all_with_key(it => it.held, only_key).limit(limit).to_list()
}

// The oldest baskets and fouls that the referee is asked to check.
pub fn Game.oldest_queried(self, limit: Size) -> List<(PlayId, Play)> {
  @plays.all_with_key(it => it.queried, only_key).limit(limit).to_list()
}

// How many fouls count for a player now, over the whole game.
pub fn Game.foul_count(self, team: Team, player: Player) -> Int {
  // The store counts no higher than this.
  claim result == min(fouls_on(@plays.entries(), team, player), 1 << 50) by {
    @counts_each_foul(team, player, @plays.rows_with(it => it.fouler, (team.name, player)))
  }

  @plays.count_by(it => it.fouler, (team.name, player))
}

fn Game.plays_near(self, stamp: Stamp) -> List<PlayId> {
  claim every id: PlayId {
    if @plays.row(id) is some(play)
        and play.is_between(stamp.period, stamp.left - 30, stamp.left + 30) {
      result.has(id)
    }
  }

  // A proof can't follow a range of an index, since `add_keys` adds keys in a loop.
  var nearby = List<PlayId>()
  for left in stamp.left - same_play_window..stamp.left + same_play_window + 1 {
    invariant every id: PlayId {
      if @plays.row(id) is some(play) and play.is_between(stamp.period, stamp.left - 30, left - 1) {
        nearby.has(id)
      }
    }

    nearby.append(@plays.all_with_key(it => it.time, (stamp.period, left)).keys())
  }

  nearby
}

// Whether a substitution overlaps a held one. Making it would settle that without the referee.
fn Game.is_in_doubt(self, team: Team, swap: Swap) -> Bool {
  claim result == @spec_is_in_doubt(team, swap)

  @plays.count_by(it => it.held_leaving, (team.name, swap.leaving)) > 0
    or @plays.count_by(it => it.held_entering, (team.name, swap.entering)) > 0
}
