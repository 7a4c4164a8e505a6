// The game record, and what each event does to it.
import server/store
import ./clock { GameClock }
import ./court { Court, earlier_ones_stay, fits, includes, replay, Substitution, swapped }
import ./event {
  Call, ClockChange, Correction, Details, Event, foul_limit, Lineup, Period, PlayId, Player,
  referee, Refusal, Ruling, Stamp, Swap, Team, Tenths,
}
import ./play { Doubt, fouls_in, fouls_on, Play, points_in, Status }
import ./report { Reading, Report, same_play_window }

part game/clock_history, game/filing, game/indexes, game/lineups, game/score
part game/spec/clock_history, game/spec/filing, game/spec/lineups, game/spec/record, game/spec/score

// What came of an event.
pub type Outcome =
  | done
  | recorded(PlayId)  // It's a new play.
  | merged(PlayId)    // Another console has already reported this play.
  | held(PlayId)      // It's a substitution that waits for the referee.
  | refused(Refusal)

pub type Game {
  pub readonly clock: GameClock = GameClock.new(),
  pub readonly plays: store.Table<PlayId, Play, store.InMemory, PlayIndexes> = store.Table(),
  pub readonly rewinds: store.Table<Size, Rewind> = store.Table(),  // by the clock's new version
  pub readonly courts: store.Table<Text, Court> = store.Table(),    // by team, once it has starters
  pub readonly home: Tally = Tally {},
  pub readonly away: Tally = Tally {},
  pub readonly corrections: store.Table<Int, CorrectionEntry> = store.Table(),  // numbered from 1
  // For each stamp that a rewind or a new period has set, where the clock had last stopped running.
  last_stops: store.Table<StampKey, Stamp> = store.Table(),
}

pub Game is store.Tables { last_stops as "whistles" }

pub fn Game.new() -> Game { Game {} }

pub fn Game.apply(edit self, console: Str, event: Event, now: Moment) -> Outcome {
  claim @tallies_follow_plays(old self)
  claim @keeps_record_of(old self)
  claim if (old self).is_valid() { @is_valid() }

  // **The score.** Apart from a correction, only a new basket or foul changes a tally, and only its
  // own team's.
  claim if event.action is :play(team, call) and result is :recorded(_) {
    (was, tally) = if team is :home { (old @home, @home) } else { (old @away, @away) }
    tally.points == was.points + (if call is :basket(_, points) { points } else { 0 })
      and tally.fouls == was.fouls + (if call is :foul(_) { 1 } else { 0 })
      and if team is :home { @away == old @away } else { @home == old @home }
  } else {
    event.action is :correct(..) or (@home == old @home and @away == old @away)
  }

  // **Corrections.** Whatever its stamp, one is refused only for these reasons, in this order.
  claim if event.action is :correct(id, correction) {
    result == (old self).outcome_of_correction(console, id, correction)
  }

  // One that's done changes just its own play and the tallies, and is added to the end of the
  // record. Nothing else is.
  claim if event.action is :correct(id, correction) and result is :done {
    @has_corrected(old self, CorrectionEntry { play: id, stamp: event.stamp, correction })
  } else {
    identical(@corrections, old @corrections)
  }

  // Nothing but the referee's correction of it changes what a basket or a foul counts for, or
  // clears its query.
  claim every id: PlayId {
    (console == referee and event.action is :correct(named, _) and named == id)
      or @leaves_standing(old self, id)
  }

  // **Queries.** A basket's or a foul's report raises one on its own play, in just two cases.
  // Nothing else raises one.
  claim every id: PlayId {
    if event.action is :play(team, call)
        and call is not :substitution(_)
        and result is :recorded(filed) | :merged(filed) | :held(filed)
        and filed == id {
      report = (old self).report_of(console, event.stamp, call)
      @is_queried(id) == match (old @plays).row(id) {
        some(earlier) => earlier.is_queried or not earlier.spec_knows_of(team, call)
        none => (old self).spec_has_lookalike(report)
      }
    } else {
      if @is_queried(id) { (old self).is_queried(id) }
    }
  }

  // **Rewinds.** No change to the clock touches a foul, the score or a lineup.
  claim if event.action is :clock(_) {
    identical(self, Game { ..old self, clock: @clock, rewinds: @rewinds, last_stops: @last_stops })
  }

  claim if event.action is not :clock(_) {
    identical(@clock, old @clock) and identical(@last_stops, old @last_stops)
  }

  // A clock event is `:done` if it's one that the clock accepts, and then it has reached the clock.
  claim if event.action is :clock(change) {
    if (old @clock).accepts(console, event.stamp, change) {
      result is :done and @clock.results_from(old @clock, event.stamp, change, now)
    } else {
      result is :refused(_)
    }
  }

  // A rewind is added to the record, and nothing else is.
  claim if event.action is :clock(change) and change.rewind_time() is some(to) and result is :done {
    from = if @clock.period < (old @clock).period { 0 } else { (old @clock).left_at(event.stamp) }
    @rewinds.differs_only_at(old @rewinds, @clock.version)
      and (old @rewinds).row(@clock.version) is none
      and @rewinds.row(@clock.version) is some(rewind)
      and rewind == Rewind { period: @clock.period, from, to }
  } else {
    identical(@rewinds, old @rewinds)
  }

  // Only the referee's rewind goes back a period, or sets the clock to more than it had at its
  // latest start or stop.
  claim if @clock.is_set_back_from(old @clock) {
    console == referee
      and event.action is :clock(change)
      and change.rewind_time() is not none
      and result is :done
  }

  claim if result is :refused(_) { identical(self, old self) }

  // **Doubts.** Nothing that a scorer sends releases a held substitution.
  claim if console != referee {
    every id: PlayId {
      if (old self).is_held(id) { @is_held(id) }
    }
  }

  // No new play takes a choice from the referee. Each account of a held substitution that fitted
  // the lineup still does.
  claim if result is :recorded(_) {
    every id: PlayId, team: Team, swap: Swap {
      if (old self).holds_account(id, team, swap) and (old self).has_room_for(team, swap) {
        @has_room_for(team, swap)
      }
    }
  }

  // **Fouling out.** No new play and no ruling puts a player with five fouls in a lineup.
  claim if event.action is :rule(..)
      or (result is :recorded(id) | :merged(id) | :held(id) and (old @plays).row(id) is none) {
    every team: Team, player: Player {
      if (old self).has_fouled_out(team, player) and @is_on_court(team, player) {
        (old self).is_on_court(team, player)
      }
    }
  }

  // That's the reason for a hold or a refusal just when the substitution fits and isn't in doubt.
  // Being another account is the last reason of all.
  claim if event.action is :play(team, :substitution(swap))
      and result is :held(id)
      and (old @plays).row(id) is none {
    is_clear = (old self).has_room_for(team, swap) and not (old self).spec_is_in_doubt(team, swap)
    is_out = (old self).has_fouled_out(team, swap.entering)
    (@plays.row(id)?.status == :held(:fouled_out)) == (is_clear and is_out)
      and (@plays.row(id)?.status == :held(:other_account)) == (is_clear and not is_out)
  }

  claim (result == :refused(:fouled_out))
    == (event.action is :rule(id, :make(swap))
      and console == referee
      and (old self).is_held(id)
      and (old @plays).row(id) is some(play)
      and (old self).has_room_for(play.team, swap)
      and (old self).has_fouled_out(play.team, swap.entering))

  // A new substitution is held unless its departing player is on court, and then changes no lineup.
  claim if event.action is :play(team, :substitution(swap)) and result is :recorded(_) {
    (old @courts).row(team.name) is some(court) and court.players.has(swap.leaving)
  }

  claim if result is :held(id) {
    @is_held(id) and if (old @plays).row(id) is none { identical(@courts, old @courts) }
  }

  // When a report disagrees about who left, the substitution is held, and is taken back if it had
  // been made. Any other report of a recorded play leaves the lineups and the statuses alone.
  claim if event.action is :play(team, call) and result is :merged(id) | :held(id) {
    if call is :substitution(rival) and (old self).is_disputed_by(id, rival) {
      result is :held(_) and @has_taken_back(old self, team, id, rival)
    } else {
      identical(@courts, old @courts) and @keeps_statuses_of(old self)
    }
  }

  // A new substitution is made if it fits, its players aren't in doubt, the one who enters hasn't
  // fouled out, and it isn't another account of a made one. Otherwise it's held. No other new play
  // touches a lineup.
  claim if event.action is :play(team, call)
      and result is :recorded(id) | :held(id)
      and (old @plays).row(id) is none {
    report = (old self).report_of(console, event.stamp, call)
    @keeps_statuses_of(old self) and match call {
      :substitution(swap)
        if (old self).allows(team, swap)
          and not (old self).spec_is_in_doubt(team, swap)
          and not (old self).spec_has_other_account(team, report) =>
            result is :recorded(_) and @has_made(old self, team, Substitution { play: id, swap })
      :substitution(_) => result is :held(_) and identical(@courts, old @courts)
      else => result is :recorded(_) and identical(@courts, old @courts)
    }
  }

  // No player leaves twice at one moment, or enters twice, unless a console has reported both.
  claim if event.action is :play(team, call)
      and call is :substitution(swap)
      and result is :recorded(_)
      and (old self).is_valid() {
    report = (old self).report_of(console, event.stamp, call)
    every made in (old self).made_for(team) {
      if (old @plays).row(made.play) is some(play) and play.spec_is_open_to(report) {
        made.swap.leaving != swap.leaving and made.swap.entering != swap.entering
      }
    }
  }

  // **Rulings.** One is accepted if it's the referee's, it fits, and it brings on nobody who has
  // fouled out. It settles just the play that it names, and makes just the substitution that it
  // names.
  claim if event.action is :rule(id, ruling) {
    if (old self).accepts_ruling(console, id, ruling) {
      result is :done
    } else {
      result is :refused(_)
    }
  }

  claim if event.action is :rule(id, ruling) and result is :done {
    @plays.differs_only_at(old @plays, id)
      and @plays.row(id) is some(play)
      and play.status == :ruled(ruling)
      and match ruling {
        :make(swap) => @has_made(old self, play.team, Substitution { play: id, swap })
        :dismiss => identical(@courts, old @courts)
      }
  }

  // **Starters.** The first to be named take the court, and any later ones change nothing.
  claim if event.action is :starters(team, starters) {
    if (old @courts).row(team.name) is none {
      result is :done
        and identical(self, Game { ..old self, courts: @courts })
        and @courts.differs_only_at(old @courts, team.name)
        and @courts.row(team.name) is some(court)
        and court.starters == starters
        and court.players == starters
    } else {
      identical(self, old self)
    }
  }

  // **Merging.** A report that's merged adds nothing, and the play came from another console.
  claim if result is :merged(id) {
    @home == old @home
      and @away == old @away
      and identical(@courts, old @courts)
      and (old @plays).row(id) is some(play)
      and play.first.console != console
      and every report in play.others { report.console != console }
  }

  // Each report is filed under exactly one play, which the outcome names.
  claim if event.action is :play(team, call) {
    report = (old self).report_of(console, event.stamp, call)
    result is :recorded(id) | :merged(id) | :held(id) and @has_filed(old self, id, team, report)
  } else {
    every id: PlayId { @plays.row(id)?.others == (old @plays).row(id)?.others }
  }

  // A console that hasn't reported a play adds none by saying, at that play's moment, just what the
  // referee ruled or corrected.
  claim if event.action is :play(team, call) and (old self).is_valid() {
    report = (old self).report_of(console, event.stamp, call)
    every id: PlayId {
      if (old @plays).row(id) is some(play)
          and play.spec_is_open_to(report)
          and play.is_settled_as(team, call) {
        result is :merged(joined) | :held(joined) and (old @plays).row(joined) is not none
      }
    }
  }

  // No report of a play is refused, and a new play is recorded just as it was reported.
  claim if event.action is :play(team, call) {
    result is :merged(_)
      or result is :held(_)
      or (result is :recorded(id)
        and (old @plays).row(id) is none
        and @plays.row(id) is some(play)
        and play.team == team
        and play.first.call == call)
  }

  // A substitution is never merged with one that names someone else, unless the referee has ruled.
  claim if event.action is :play(_, call) and call is :substitution(_) and result is :merged(id) {
    @plays.row(id) is some(play) and (play.first.call == call or play.status is :ruled(_))
  }

  match event.action {
    :clock(change) => {
      @change_clock(console, event.stamp, change, now) catch reason { return :refused(reason) }
      :done
    }
    :play(team, call) => @report_play(team, @report_of(console, event.stamp, call))
    :starters(team, starters) => @name_starters(team, starters)
    :rule(id, ruling) => @rule(console, id, ruling)
    :correct(id, correction) => @correct(console, event.stamp, id, correction)
  }
}

fn Game.play(self, id: PlayId) -> Play { @plays.get(id) else panic("a play is never removed") }
