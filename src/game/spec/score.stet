// What the claims say about the score and corrections. None of this runs.
part of game

// Apart from a correction, only a new basket or foul changes a tally, and only its own team's.
spec fn Game.scores_only_new_plays(self, step: Step, outcome: Outcome) -> Bool {
  Step { was, event, .. } = step
  if event.action is :play(team, call) and outcome is :recorded(_) {
    (earlier, tally) = if team is :home { (was.home, @home) } else { (was.away, @away) }
    tally.points == earlier.points + (if call is :basket(_, points) { points } else { 0 })
      and tally.fouls == earlier.fouls + (if call is :foul(_) { 1 } else { 0 })
      and if team is :home { @away == was.away } else { @home == was.home }
  } else {
    event.action is :correct(..) or (@home == was.home and @away == was.away)
  }
}

// Whatever its stamp, a correction is refused only for one of three reasons, and gets the first.
spec fn Step.refuses_correction_only_for_cause(self, outcome: Outcome) -> Bool {
  Step { was, console, event, .. } = self
  :correct(id, correction) = event.action else return true
  outcome == was.outcome_of_correction(console, id, correction)
}

// A correction that's done changes just its own play and the tallies, and is added to the end of
// the record. Nothing else is.
spec fn Game.makes_and_records_each_correction(self, step: Step, outcome: Outcome) -> Bool {
  Step { was, event, .. } = step
  if event.action is :correct(id, correction) and outcome is :done {
    @has_corrected(was, CorrectionEntry { play: id, stamp: event.stamp, correction })
  } else {
    identical(@corrections, was.corrections)
  }
}

// Nothing but the referee's correction of it changes what a basket or a foul counts for, or clears
// its query.
spec fn Game.leaves_uncorrected_plays_standing(self, step: Step) -> Bool {
  Step { was, console, event, .. } = step
  every id: PlayId {
    (console == referee and event.action is :correct(named, _) and named == id)
      or @leaves_standing(was, id)
  }
}

// ## The terms that those rules use

// Since `was`, the team's tally has changed by just as much as the plays that it adds up.
pub spec fn Game.tally_follows_plays(self, was: Game, team: Team) -> Bool {
  (earlier, tally) = if team is :home { (was.home, @home) } else { (was.away, @away) }
  @plays.sum_change(was.plays, play => play.points_for(team)) == tally.points - earlier.points
    and @plays.sum_change(was.plays, play => play.fouls_by(team)) == tally.fouls - earlier.fouls
    and @tally_error(team) == was.tally_error(team)
}

// How far the team's points and fouls are from the sums of its plays. The sheet's proof needs sums
// over a list, which the prover doesn't relate to the store's `sum_change`.
spec fn Game.tally_error(self, team: Team) -> (Int, Int) {
  tally = if team is :home { @home } else { @away }
  (tally.points - points_in(@plays.entries(), team), tally.fouls - fouls_in(@plays.entries(), team))
}

// The score and the fouls are the sums of the plays as they count now.
pub spec fn Game.adds_up(self) -> Bool {
  @tally_error(:home) == (0, 0) and @tally_error(:away) == (0, 0)
}

pub spec fn Game.tallies_follow_plays(self, was: Game) -> Bool {
  @tally_follows_plays(was, :home) and @tally_follows_plays(was, :away)
}

spec fn Game.outcome_of_correction(
  self,
  console: Str,
  id: PlayId,
  correction: Correction,
) -> Outcome {
  if console != referee { return :refused(:not_referee) }
  play = @plays.row(id) else return :refused(:no_play)
  call = if correction is :count_as(details) { details.call } else { play.first.call }
  match (play.first.call, call) {
    (:basket(..), :basket(..)) | (:foul(_), :foul(_)) => :done
    else => :refused(:wrong_kind)
  }
}

// Since `was`, this correction has been made and listed last. No report, lineup or other play has
// changed, and nor has the clock.
spec fn Game.has_corrected(self, was: Game, entry: CorrectionEntry) -> Bool {
  earlier = was.plays.row(entry.play) else return false
  play = @plays.row(entry.play) else return false
  number = was.corrections.count_in(:all) + 1
  stands = match entry.correction {
    :strike => play.is_struck and play.corrected == earlier.corrected
    :count_as(details) => not play.is_struck and play.corrected == details
  }

  stands
    and not play.is_queried
    and (play.team, play.first, play.others) == (earlier.team, earlier.first, earlier.others)
    and play.status == earlier.status
    and @plays.differs_only_at(was.plays, entry.play)
    and @corrections.differs_only_at(was.corrections, number)
    and @corrections.row(number) == entry
    and identical(self, Game {
      ..was,
      plays: @plays,
      home: @home,
      away: @away,
      corrections: @corrections,
    })
}

// If `was` had this play, it still counts for the same, and keeps any query.
spec fn Game.leaves_standing(self, was: Game, id: PlayId) -> Bool {
  if was.plays.row(id) is some(earlier) {
    @plays.row(id) is some(play)
      and (play.team, play.first) == (earlier.team, earlier.first)
      and (play.is_struck, play.corrected) == (earlier.is_struck, earlier.corrected)
      and if earlier.is_queried { play.is_queried }
  }
}

// If just a player's fouls are found, there are as many as the sheet counts.
proof fn Game.counts_each_foul(self, team: Team, player: Player, found: SpecMap<PlayId, Play>) {
  require every id: PlayId {
    found.has(id)
      == (@plays.row(id) is some(play) and play.is_by(player) and play.fouls_by(team) == 1)
  }

  claim found.size() == fouls_on(@plays.entries(), team, player)

  spec fouls =
    @plays.entries().filter(((_, play)) => play.is_by(player) and play.fouls_by(team) == 1)
  pigeonhole(fouls, ((id, _)) => id, found.keys())
  pigeonhole(found.keys(), id => id, fouls.map(((id, _)) => id))
}
