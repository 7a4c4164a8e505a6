// The game record, and what each event does to it.
import server/store
import ./clock { GameClock }
import ./court { Court, earlier_ones_stay, fits, includes, replay, Substitution, swapped }
import ./event {
  Call, ClockChange, Correction, Details, Event, foul_limit, Lineup, PlayId, Player, referee,
  Refusal, Ruling, Stamp, Swap, Team,
}
import ./play {
  CorrectionEntry, Doubt, fouls_in, fouls_on, Play, points_in, Reading, Report, Rewind,
  same_play_window, Status,
}

part game_terms

// What came of an event.
pub type Outcome =
  | done
  | recorded(PlayId)  // It's a new play.
  | merged(PlayId)    // Another console has already reported this play.
  | held(PlayId)      // It's a substitution that waits for the referee.
  | refused(Refusal)

pub data Tally { points: Int = 0, fouls: Int = 0 }

// With `times` of -1, this takes the call off again.
pub fn Tally.add(edit self, call: Call, times: Int = 1) {
  match call {
    :basket(_, points) => @points += times * points
    :foul(_) => @fouls += times
    :substitution(_) => {}
  }
}

pub data PlayIndexes {
  time: store.Index<(Int, Int)>,  // by each reading of the first report
  held: store.Index<Text>,
  held_leaving: store.Index<(Text, Text)>,  // by team and player
  held_entering: store.Index<(Text, Text)>,
  queried: store.Index<Text>,
  fouler: store.Index<(Text, Text)>,  // the fouls as they count now, by team and player
}

pub PlayIndexes is store.Indexes<PlayId, Play> {
  fn add_keys(edit self, _id: PlayId, play: Play) {
    claim every key: (Int, Int) {
      @time.has(key) == ((old @time).has(key) or play.is_between(key.0, key.1, key.1))
    }

    claim every key: (Text, Text) {
      @held_leaving.has(key) == ((old @held_leaving).has(key) or play.held_leaving().has(key))
        and @held_entering.has(key)
          == ((old @held_entering).has(key) or play.held_entering().has(key))
    }

    claim every team: Team, player: Player {
      @fouler.has((team.name, player))
        == ((old @fouler).has((team.name, player))
          or (play.is_by(player) and play.fouls_by(team) == 1))
    }

    @time.add((play.first.stamp.period, play.first.stamp.left))
    if play.first.whistle?.stamp is some(whistle) { @time.add((whistle.period, whistle.left)) }
    if play.status is :held(_) { @held.add("") }
    if play.is_queried { @queried.add("") }
    if play.counts_as() is some(details) and details.call is :foul(player) {
      @fouler.add((details.team.name, player))
    }

    add_each(edit @held_leaving, play.held_leaving())
    add_each(edit @held_entering, play.held_entering())
  }
}

fn add_each(edit index: store.Index<(Text, Text)>, keys: [(Text, Text)]) {
  claim every key: (Text, Text) { index.has(key) == ((old index).has(key) or keys.has(key)) }

  for added in keys { index.add(added) }
}

type StampKey = (Int, Int, Int)

fn key_of(stamp: Stamp) -> StampKey { (stamp.period, stamp.left, stamp.version) }

pub type Game {
  pub readonly clock: GameClock = GameClock.new(),
  pub readonly plays: store.Table<PlayId, Play, store.InMemory, PlayIndexes> = store.Table(),
  pub readonly rewinds: store.Table<Size, Rewind> = store.Table(),  // by the clock's new version
  pub readonly courts: store.Table<Text, Court> = store.Table(),    // by team, once it has starters
  pub readonly home: Tally = Tally {},
  pub readonly away: Tally = Tally {},
  pub readonly corrections: store.Table<Int, CorrectionEntry> = store.Table(),  // numbered from 1
  // For each stamp that a rewind or a new period has set, where the clock had last stopped running.
  whistles: store.Table<StampKey, Stamp> = store.Table(),
}

pub Game is store.Tables

pub fn Game.new() -> Game { Game {} }

pub fn Game.held_count(self) -> Int { @plays.count_by(it => it.held, "") }

// The oldest substitutions that wait for the referee.
pub fn Game.oldest_held(self, limit: Size) -> List<(PlayId, Play)> {
  @plays.all_with_key(it => it.held, "").limit(limit).to_list()
}

// The oldest baskets and fouls that the referee is asked to check.
pub fn Game.oldest_queried(self, limit: Size) -> List<(PlayId, Play)> {
  @plays.all_with_key(it => it.queried, "").limit(limit).to_list()
}

// How many fouls count for a player now, over the whole game.
pub fn Game.foul_count(self, team: Team, player: Player) -> Int {
  // The store counts no higher than this.
  claim result == min(fouls_on(@plays.entries(), team, player), 1 << 50) by {
    @counts_each_foul(team, player, @plays.rows_with(it => it.fouler, (team.name, player)))
  }

  @plays.count_by(it => it.fouler, (team.name, player))
}

pub fn Game.apply(edit self, console: Str, event: Event, now: Moment) -> Outcome {
  claim @tallies_follow_plays(old self)
  claim @keeps_record_of(old self)
  claim if (old self).is_valid() { @is_valid() }

  // **The score.** Apart from a correction, only a new basket or foul changes a tally, and only its
  // own team's.
  claim if event.action is :play(team, call) and result is :recorded(_) {
    (was, tally) = if team is :home { (old @home, @home) } else { (old @away, @away) }
    tally.points == was.points + (if call is :basket(_, points) { points } else { 0 })
      and tally.fouls == was.fouls + (if call is :foul(_) { 1 } else { 0 })
      and if team is :home { @away == old @away } else { @home == old @home }
  } else {
    event.action is :correct(..) or (@home == old @home and @away == old @away)
  }

  // **Corrections.** Whatever its stamp, one is refused only for these reasons, in this order.
  claim if event.action is :correct(id, correction) {
    result == (old self).outcome_of_correction(console, id, correction)
  }

  // One that's done changes just its own play and the tallies, and is added to the end of the
  // record. Nothing else is.
  claim if event.action is :correct(id, correction) and result is :done {
    @has_corrected(old self, CorrectionEntry { play: id, stamp: event.stamp, correction })
  } else {
    identical(@corrections, old @corrections)
  }

  // Nothing but the referee's correction of it changes what a basket or a foul counts for, or
  // clears its query.
  claim every id: PlayId {
    (console == referee and event.action is :correct(named, _) and named == id)
      or @leaves_standing(old self, id)
  }

  // **Queries.** A basket's or a foul's report raises one on its own play, in just two cases.
  // Nothing else raises one.
  claim every id: PlayId {
    if event.action is :play(team, call)
        and call is not :substitution(_)
        and result is :recorded(filed) | :merged(filed) | :held(filed)
        and filed == id {
      report = (old self).report_of(console, event.stamp, call)
      @is_queried(id) == match (old @plays).row(id) {
        some(earlier) => earlier.is_queried or not earlier.knows_of(team, call)
        none => (old self).has_lookalike(report)
      }
    } else {
      if @is_queried(id) { (old self).is_queried(id) }
    }
  }

  // **Rewinds.** No change to the clock touches a foul, the score or a lineup.
  claim if event.action is :clock(_) {
    identical(self, Game { ..old self, clock: @clock, rewinds: @rewinds, whistles: @whistles })
  }

  claim if event.action is not :clock(_) {
    identical(@clock, old @clock) and identical(@whistles, old @whistles)
  }

  // A clock event is `:done` if it's one that the clock accepts, and then it has reached the clock.
  claim if event.action is :clock(change) {
    if (old @clock).accepts(console, event.stamp, change) {
      result is :done and @clock.results_from(old @clock, event.stamp, change, now)
    } else {
      result is :refused(_)
    }
  }

  // A rewind is added to the record, and nothing else is.
  claim if event.action is :clock(:rewind(to) | :rewind_in(_, to)) and result is :done {
    from = if @clock.period < (old @clock).period { 0 } else { (old @clock).left_at(event.stamp) }
    @rewinds.differs_only_at(old @rewinds, @clock.version)
      and (old @rewinds).row(@clock.version) is none
      and @rewinds.row(@clock.version) is some(rewind)
      and rewind == Rewind { period: @clock.period, from, to }
  } else {
    identical(@rewinds, old @rewinds)
  }

  // Only the referee's rewind goes back a period, or sets the clock to more than it had at its
  // latest start or stop.
  claim if @clock.is_set_back_from(old @clock) {
    console == referee and event.action is :clock(:rewind(_) | :rewind_in(..)) and result is :done
  }

  claim if result is :refused(_) { identical(self, old self) }

  // **Doubts.** Nothing that a scorer sends releases a held substitution.
  claim if console != referee {
    every id: PlayId {
      if (old self).is_held(id) { @is_held(id) }
    }
  }

  // No new play takes a choice from the referee. Each account of a held substitution that fitted
  // the lineup still does.
  claim if result is :recorded(_) {
    every id: PlayId, team: Team, swap: Swap {
      if (old self).holds_account(id, team, swap) and (old self).has_room_for(team, swap) {
        @has_room_for(team, swap)
      }
    }
  }

  // **Fouling out.** No new play and no ruling puts a player with five fouls in a lineup.
  claim if event.action is :rule(..)
      or (result is :recorded(id) | :merged(id) | :held(id) and (old @plays).row(id) is none) {
    every team: Team, player: Player {
      if (old self).has_fouled_out(team, player) and @is_on_court(team, player) {
        (old self).is_on_court(team, player)
      }
    }
  }

  // That's the reason for a hold or a refusal just when the substitution fits and isn't in doubt.
  // Being another account is the last reason of all.
  claim if event.action is :play(team, :substitution(swap))
      and result is :held(id)
      and (old @plays).row(id) is none {
    is_clear = (old self).has_room_for(team, swap) and not (old self).is_in_doubt(team, swap)
    is_out = (old self).has_fouled_out(team, swap.entering)
    (@plays.row(id)?.status == :held(:fouled_out)) == (is_clear and is_out)
      and (@plays.row(id)?.status == :held(:other_account)) == (is_clear and not is_out)
  }

  claim (result == :refused(:fouled_out))
    == (event.action is :rule(id, :make(swap))
      and console == referee
      and (old self).is_held(id)
      and (old @plays).row(id) is some(play)
      and (old self).has_room_for(play.team, swap)
      and (old self).has_fouled_out(play.team, swap.entering))

  // A new substitution is held unless its departing player is on court, and then changes no lineup.
  claim if event.action is :play(team, :substitution(swap)) and result is :recorded(_) {
    (old @courts).row(team.name) is some(court) and court.players.has(swap.leaving)
  }

  claim if result is :held(id) {
    @is_held(id) and if (old @plays).row(id) is none { identical(@courts, old @courts) }
  }

  // When a report disagrees about who left, the substitution is held, and is taken back if it had
  // been made. Any other report of a recorded play leaves the lineups and the statuses alone.
  claim if event.action is :play(team, call) and result is :merged(id) | :held(id) {
    if call is :substitution(rival) and (old self).is_disputed_by(id, rival) {
      result is :held(_) and @has_taken_back(old self, team, id, rival)
    } else {
      identical(@courts, old @courts) and @keeps_statuses_of(old self)
    }
  }

  // A new substitution is made if it fits, its players aren't in doubt, the one who enters hasn't
  // fouled out, and it isn't another account of a made one. Otherwise it's held. No other new play
  // touches a lineup.
  claim if event.action is :play(team, call)
      and result is :recorded(id) | :held(id)
      and (old @plays).row(id) is none {
    report = (old self).report_of(console, event.stamp, call)
    @keeps_statuses_of(old self) and match call {
      :substitution(swap)
        if (old self).allows(team, swap)
          and not (old self).is_in_doubt(team, swap)
          and not (old self).is_other_account(team, report) =>
            result is :recorded(_) and @has_made(old self, team, Substitution { play: id, swap })
      :substitution(_) => result is :held(_) and identical(@courts, old @courts)
      else => result is :recorded(_) and identical(@courts, old @courts)
    }
  }

  // No player leaves twice at one moment, or enters twice, unless a console has reported both.
  claim if event.action is :play(team, call)
      and call is :substitution(swap)
      and result is :recorded(_)
      and (old self).is_valid() {
    report = (old self).report_of(console, event.stamp, call)
    every made in (old self).made_for(team) {
      if (old @plays).row(made.play) is some(play) and play.is_open_to(report) {
        made.swap.leaving != swap.leaving and made.swap.entering != swap.entering
      }
    }
  }

  // **Rulings.** One is accepted if it's the referee's, it fits, and it brings on nobody who has
  // fouled out. It settles just the play that it names, and makes just the substitution that it
  // names.
  claim if event.action is :rule(id, ruling) {
    if (old self).accepts_ruling(console, id, ruling) {
      result is :done
    } else {
      result is :refused(_)
    }
  }

  claim if event.action is :rule(id, ruling) and result is :done {
    @plays.differs_only_at(old @plays, id)
      and @plays.row(id) is some(play)
      and play.status == :ruled(ruling)
      and match ruling {
        :make(swap) => @has_made(old self, play.team, Substitution { play: id, swap })
        :dismiss => identical(@courts, old @courts)
      }
  }

  // **Starters.** The first to be named take the court, and any later ones change nothing.
  claim if event.action is :starters(team, starters) {
    if (old @courts).row(team.name) is none {
      result is :done
        and identical(self, Game { ..old self, courts: @courts })
        and @courts.differs_only_at(old @courts, team.name)
        and @courts.row(team.name) is some(court)
        and court.starters == starters
        and court.players == starters
    } else {
      identical(self, old self)
    }
  }

  // **Merging.** A report that's merged adds nothing, and the play came from another console.
  claim if result is :merged(id) {
    @home == old @home
      and @away == old @away
      and identical(@courts, old @courts)
      and (old @plays).row(id) is some(play)
      and play.first.console != console
      and every report in play.others { report.console != console }
  }

  // Each report is filed under exactly one play, which the outcome names.
  claim if event.action is :play(team, call) {
    report = (old self).report_of(console, event.stamp, call)
    result is :recorded(id) | :merged(id) | :held(id) and @has_filed(old self, id, team, report)
  } else {
    every id: PlayId { @plays.row(id)?.others == (old @plays).row(id)?.others }
  }

  // A console that hasn't reported a play adds none by saying, at that play's moment, just what the
  // referee ruled or corrected.
  claim if event.action is :play(team, call) and (old self).is_valid() {
    report = (old self).report_of(console, event.stamp, call)
    every id: PlayId {
      if (old @plays).row(id) is some(play)
          and play.is_open_to(report)
          and play.is_settled_as(team, call) {
        result is :merged(joined) | :held(joined) and (old @plays).row(joined) is not none
      }
    }
  }

  // No report of a play is refused, and a new play is recorded just as it was reported.
  claim if event.action is :play(team, call) {
    result is :merged(_)
      or result is :held(_)
      or (result is :recorded(id)
        and (old @plays).row(id) is none
        and @plays.row(id) is some(play)
        and play.team == team
        and play.first.call == call)
  }

  // A substitution is never merged with one that names someone else, unless the referee has ruled.
  claim if event.action is :play(_, call) and call is :substitution(_) and result is :merged(id) {
    @plays.row(id) is some(play) and (play.first.call == call or play.status is :ruled(_))
  }

  match event.action {
    :clock(change) => {
      @change_clock(console, event.stamp, change, now) catch reason { return :refused(reason) }
      :done
    }
    :play(team, call) => @report_play(team, @report_of(console, event.stamp, call))
    :starters(team, starters) => @name_starters(team, starters)
    :rule(id, ruling) => @rule(console, id, ruling)
    :correct(id, correction) => @correct(console, event.stamp, id, correction)
  }
}

// Nothing calls this. It proves, in the spec's own terms, that if one console's substitution is
// made and the next report disagrees with it, then both teams' lineups are as they were before
// either.
pub fn disagreement_restores_lineups(
  edit game: Game,
  first: (Text, Event),
  second: (Text, Event),
  now: Moment,
) -> ProofOnly<Bool> {
  claim result

  spec was = game
  :recorded(id) = game.apply(first.0, first.1, now) else return proof_only(true)
  if game.apply(second.0, second.1, now) != :held(id) { return proof_only(true) }
  proof {
    if was.is_valid()
        and first.1.action is :play(team, :substitution(swap))
        and second.1.action is :play(_, :substitution(rival))
        and was.courts.row(team.name) is some(court) {
      earlier_ones_stay(court.starters, court.made, id, swap, rival)
    }
  }

  proof_only(
    if was.is_valid() {
      every team: Team {
        game.courts.row(team.name)?.players == was.courts.row(team.name)?.players
      }
    }
  )
}

fn Game.name_starters(edit self, team: Team, starters: Lineup) -> Outcome {
  claim if (old self).is_valid() { @is_valid() }

  if @courts.get(team.name) is some(court) {
    return if court.starters.sorted() == starters.sorted() {
      :done
    } else {
      :refused(:other_starters)
    }
  }

  @courts.insert(team.name, Court(starters))
  :done
}

fn Game.change_clock(edit self, console: Str, stamp: Stamp, change: ClockChange, now: Moment) {
  (period, left) = (@clock.period, @clock.left_at(stamp))
  last_stop = @clock.whistle_at(stamp) else @whistles.get(key_of(@clock.shown(now)))
  @clock.change(console, stamp, change, now)
  if change is not :start | :stop and last_stop is some(whistle) {
    @whistles.insert(key_of(@clock.shown(now)), whistle)
  }

  if change is :rewind(to) | :rewind_in(_, to) {
    from = if @clock.period == period { left } else { 0 }  // The period before had run out.
    @rewinds.insert(@clock.version, Rewind { period: @clock.period, from, to })
  }
}

fn Game.report_of(self, console: Str, stamp: Stamp, call: Call) -> Report {
  // The claims about events call this too, so these say what's in a report.
  claim result.console == console and result.stamp == stamp and result.call == call
  claim result.replayed_since == @replayed_since(stamp) and result.other_team is none
  claim result.whistle?.stamp == @whistles.row(key_of(stamp))
  claim if result.whistle is some(stop) { stop.replayed_since == @replayed_since(stop.stamp) }

  whistle = @whistles.get(key_of(stamp))
    .map(stop => Reading { stamp: stop, replayed_since: @replayed_since(stop) })
  Report { console, stamp, call, replayed_since: @replayed_since(stamp), whistle }
}

fn Game.report_play(edit self, team: Team, report: Report) -> Outcome {
  claim @tallies_follow_plays(old self)
  claim if (old self).is_valid() { @is_valid() }

  id = match @find_same_play(team, report) {
    :same(id) => id
    :new(has_lookalike, is_other_account) =>
      return @add_play(team, report, is_queried: has_lookalike, is_other_account)
  }

  play = @play(id)
  @plays.put(id, play.joined_by(team, report))
  if report.call is :substitution(rival)
      and report.call != play.first.call
      and play.status is not :ruled(_) {
    @dispute(team, id, rival)
    return :held(id)
  }

  if play.status is :held(_) { :held(id) } else { :merged(id) }
}

// Which play a report is of. A new basket or foul has a lookalike if it may be a slip for a
// recorded one, and a new substitution may be another account of one that has been made.
type Found = same(PlayId) | new(has_lookalike: Bool, is_other_account: Bool)

// Of the plays that a report could be, takes the oldest of those that rank best.
fn Game.find_same_play(self, team: Team, report: Report) -> Found {
  claim if result is :same(id) { @is_best_match(id, team, report) }
  claim if result is :new(is_doubtful, clashes) {
    is_doubtful == @has_lookalike(report)
      and clashes == @is_other_account(team, report)
      and every id: PlayId { not @has_match(id, team, report) }
  }

  var nearby = @plays_near(report.stamp)
  if report.whistle is some(whistle) { nearby.append(@plays_near(whistle.stamp)) }
  nearby.sort()
  nearby.dedup()  // Each play could have been found four times.

  var best: (Int, PlayId)? = none, has_lookalike = false, is_other_account = false
  for done, id in nearby {
    invariant if best is some((preference, chosen)) {
      @plays.row(chosen) is some(play)
        and play.matches(team, report)
        and preference == play.preference(team, report.call)
    }

    invariant every seen in nearby[..done] {
      if @plays.row(seen) is some(play) and play.matches(team, report) {
        best is some(best_rank) and best_rank <= (play.preference(team, report.call), seen)
      }
    }

    invariant has_lookalike == any seen in nearby[..done] { @has_near_match(seen, report) }
    invariant is_other_account == any seen in nearby[..done] { @has_clash(seen, team, report) }

    play = @play(id)
    if play.looks_like(report) { has_lookalike = true }
    if play.is_overlapped_by(team, report) { is_other_account = true }
    if not play.could_be(team, report) { continue }
    rank = (play.rank_for(team, report.call), id)
    if best is some(best_rank) and best_rank < rank { continue }
    best = rank
  }

  if best is some((_, id)) { :same(id) } else { :new(has_lookalike, is_other_account) }
}

fn Game.plays_near(self, stamp: Stamp) -> List<PlayId> {
  claim every id: PlayId {
    if @plays.row(id) is some(play)
        and play.is_between(stamp.period, stamp.left - 30, stamp.left + 30) {
      result.has(id)
    }
  }

  // A proof can't follow a range of an index, since `add_keys` adds keys in a loop.
  var nearby = List<PlayId>()
  for left in stamp.left - same_play_window..stamp.left + same_play_window + 1 {
    invariant every id: PlayId {
      if @plays.row(id) is some(play) and play.is_between(stamp.period, stamp.left - 30, left - 1) {
        nearby.has(id)
      }
    }

    nearby.append(@plays.all_with_key(it => it.time, (stamp.period, left)).keys())
  }

  nearby
}

// Whether a console had seen the rewind with this version, and made its stamp in the restored time.
spec fn Game.is_replay(self, version: Size, stamp: Stamp) -> Bool {
  version <= stamp.version
    and @rewinds.row(version) is some(rewind)
    and rewind.restored(version, stamp)
}

fn Game.replayed_since(self, stamp: Stamp) -> Size {
  claim result == 0 or @is_replay(result, stamp)
  claim every version: Size {
    if @is_replay(version, stamp) { version <= result }
  }

  for row in @rewinds.all().through(stamp.version).reversed() {
    invariant every version: Size {
      if @is_replay(version, stamp) { _rest.rows_left().has(version) }
    }

    if row.value().restored(row.key(), stamp) { return row.key() }
  }

  0
}

fn Game.play(self, id: PlayId) -> Play { @plays.get(id) else panic("a play is never removed") }

fn Game.add_play(
  edit self,
  team: Team,
  report: Report,
  is_queried: Bool,
  is_other_account: Bool,
) -> Outcome {
  proved require if is_queried { report.call is not :substitution(_) }
  claim @tallies_follow_plays(old self)
  claim if (old self).is_valid() { @is_valid() }

  id = @plays.size() + 1
  var play = Play { team, first: report, is_queried }
  if report.call is :substitution(swap) {
    if @overlaps_held(team, swap) {
      play.status = :held(:player_in_doubt)
    } else if @substitute(team, Substitution { play: id, swap }, is_other_account) is some(doubt) {
      play.status = :held(doubt)
    }
  }

  @insert_play(id, play)
  if play.status is :held(_) { :held(id) } else { :recorded(id) }
}

fn Game.insert_play(edit self, id: PlayId, play: Play) {
  claim @tallies_follow_plays(old self)

  @plays.insert(id, play)
  @add_to_tally(play, 1)
}

fn Game.add_to_tally(edit self, play: Play, times: Int) {
  Details { team, call } = play.counts_as() else return
  edit tally = if team is :home { @home } else { @away }
  tally.add(call, times)
}

fn Game.correct(
  edit self,
  console: Str,
  stamp: Stamp,
  id: PlayId,
  correction: Correction,
) -> Outcome {
  claim @tallies_follow_plays(old self)
  claim if (old self).is_valid() { @is_valid() }

  if console != referee { return :refused(:not_referee) }
  was = @plays.get(id) else return :refused(:no_play)
  if not was.can_take(correction) { return :refused(:wrong_kind) }

  play = was.after(correction)
  @plays.put(id, play)
  @add_to_tally(was, -1)
  @add_to_tally(play, 1)
  @corrections.insert(@corrections.size() + 1, CorrectionEntry { play: id, stamp, correction })
  :done
}

// Making such a substitution would settle the held one without the referee.
fn Game.overlaps_held(self, team: Team, swap: Swap) -> Bool {
  claim result == @is_in_doubt(team, swap)

  @plays.count_by(it => it.held_leaving, (team.name, swap.leaving)) > 0
    or @plays.count_by(it => it.held_entering, (team.name, swap.entering)) > 0
}

// Makes a substitution, or returns the first reason not to.
fn Game.substitute(
  edit self,
  team: Team,
  substitution: Substitution,
  is_other_account: Bool = false,
) -> Doubt? {
  var court = @courts.get(team.name) else return :not_on_court
  if court.substitute(substitution) is some(doubt) { return doubt }

  // This isn't the court's job, since it also replays substitutions that later fouls mustn't undo.
  if @foul_count(team, substitution.swap.entering) >= foul_limit { return :fouled_out }
  if is_other_account { return :other_account }
  @courts.put(team.name, court)
  none
}

// The first report of a substitution is acted on at once, since a second may never come. If one
// does and it disagrees, the lineup goes back to what it was.
fn Game.dispute(edit self, team: Team, id: PlayId, rival: Swap) {
  claim @tallies_follow_plays(old self)
  claim @has_only_held(old self, id) and @has_taken_back(old self, team, id, rival)
  claim if (old self).lineups_follow_record() and (old @plays).row(id)?.team == team {
    @lineups_follow_record()
  }

  @set_status(id, :held(:disagreement))
  var court = @courts.get(team.name) else return
  dependents = court.take_back(id, rival)
  for done, (dependent, doubt) in dependents {
    invariant @tallies_follow_plays(old self)
    invariant @is_held(id) and every (earlier, _) in dependents[..done] { @is_held(earlier) }
    invariant every other: PlayId {
      identical(@plays.row(other), (old @plays).row(other))
        or (@has_only_held(old self, other)
          and (other == id or any (each, _) in dependents { each == other }))
    }

    @set_status(dependent, :held(doubt))
  }

  @courts.put(team.name, court)
}

// A ruling applies to the lineup as it is now, which is the one that the referee can see.
fn Game.rule(edit self, console: Str, id: PlayId, ruling: Ruling) -> Outcome {
  claim @tallies_follow_plays(old self)
  claim if (old self).is_valid() { @is_valid() }

  if console != referee { return :refused(:not_referee) }
  play = @plays.get(id) else return :refused(:not_held)
  if play.status is not :held(_) { return :refused(:not_held) }

  if ruling is :make(swap)
      and @substitute(play.team, Substitution { play: id, swap }) is some(doubt) {
    return :refused(match doubt {
      :not_on_court => :not_on_court
      :fouled_out => :fouled_out
      else => :already_on_court
    })
  }

  @set_status(id, :ruled(ruling))
  :done
}

fn Game.set_status(edit self, id: PlayId, status: Status) {
  claim @tallies_follow_plays(old self)

  @plays.put(id, Play { ..@play(id), status })
}
