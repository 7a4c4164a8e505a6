// The game record, and what each event does to it.
import server/store
import ./clock { GameClock }
import ./court { Court, earlier_ones_stay, fits, includes, replay, Substitution, swapped }
import ./event {
  Call, ClockChange, Correction, Details, Event, foul_limit, Lineup, Period, PlayId, Player,
  referee, Refusal, Ruling, Stamp, Swap, Team, Tenths,
}
import ./play { Doubt, fouls_in, fouls_on, Play, points_in, Status }
import ./report { Reading, Report, same_play_window }

part game/clock_history, game/filing, game/indexes, game/lineups, game/score
part game/spec/clock_history, game/spec/filing, game/spec/holds, game/spec/lineups
part game/spec/record, game/spec/score

// What came of an event.
pub type Outcome =
  | done
  | recorded(PlayId)  // It's a new play.
  | merged(PlayId)    // Another console has already reported this play.
  | held(PlayId)      // It's a substitution that waits for the referee.
  | refused(Refusal)

pub type Game {
  pub readonly clock: GameClock = GameClock.new(),
  pub readonly plays: store.Table<PlayId, Play, store.InMemory, PlayIndexes> = store.Table(),
  pub readonly rewinds: store.Table<Size, Rewind> = store.Table(),  // by the clock's new version
  pub readonly courts: store.Table<Text, Court> = store.Table(),    // by team, once it has starters
  pub readonly home: Tally = Tally {},
  pub readonly away: Tally = Tally {},
  pub readonly corrections: store.Table<Int, CorrectionEntry> = store.Table(),  // numbered from 1
  // For each stamp that a rewind or a new period has set, where the clock had last stopped running.
  last_stops: store.Table<StampKey, Stamp> = store.Table(),
}

pub Game is store.Tables { last_stops as "whistles" }

pub fn Game.new() -> Game { Game {} }

// Each rule that's claimed here is written out in game/spec/, in the file that its heading names.
pub fn Game.apply(edit self, console: Str, event: Event, now: Moment) -> Outcome {
  spec step = Step { was: old self, console, event, now }
  spec as_report = if event.action is :play(_, call) {
    some((old self).report_of(console, event.stamp, call))
  } else {
    none
  }

  // **The record** (record.stet)
  claim @keeps_record_of(old self)
  claim if (old self).is_valid() { @is_valid() }
  claim if result is :refused(_) { identical(self, old self) }

  // **The clock** (clock_history.stet)
  claim @changes_clock_if_accepted(step, result)
  claim @keeps_clock_and_plays_apart(step)
  claim @records_each_rewind(step, result)
  claim @goes_back_only_by_rewind(step, result)

  // **Filing a report** (filing.stet)
  claim @files_each_report_once(step, as_report, result)
  claim @records_new_play_as_reported(step, result)
  claim @adds_nothing_by_merging(step, result)
  claim step.adds_no_play_that_referee_gave(as_report, result)
  claim @merges_no_rival_substitution(step, result)
  claim @raises_only_due_queries(step, as_report, result)

  // **The score and corrections** (score.stet)
  claim @tallies_follow_plays(old self)
  claim @scores_only_new_plays(step, result)
  claim step.refuses_correction_only_for_cause(result)
  claim @makes_and_records_each_correction(step, result)
  claim @leaves_uncorrected_plays_standing(step)

  // **Starters and substitutions** (lineups.stet)
  claim @keeps_first_starters(step, result)
  claim @makes_or_holds_new_substitution(step, as_report, result)
  claim step.swaps_nobody_twice_at_one_moment(as_report, result)
  claim @brings_on_nobody_who_is_out(step, result)

  // **Holds, disputes and rulings** (holds.stet)
  claim @holds_without_changing_lineup(step, result)
  claim @gives_last_two_reasons_only_when_due(step, result)
  claim @takes_back_disputed_substitution(step, result)
  claim @lets_no_scorer_release_a_hold(step)
  claim @leaves_referee_every_choice(step, result)
  claim step.accepts_just_valid_rulings(result)
  claim step.refuses_as_fouled_out_only_when_due(result)
  claim @makes_just_what_was_ruled(step, result)

  match event.action {
    :clock(change) => {
      @change_clock(console, event.stamp, change, now) catch reason { return :refused(reason) }
      :done
    }
    :play(team, call) => @report_play(team, @report_of(console, event.stamp, call))
    :starters(team, starters) => @name_starters(team, starters)
    :rule(id, ruling) => @rule(console, id, ruling)
    :correct(id, correction) => @correct(console, event.stamp, id, correction)
  }
}

fn Game.play(self, id: PlayId) -> Play { @plays.get(id) else panic("a play is never removed") }
