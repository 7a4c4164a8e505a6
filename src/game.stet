// The game record, and what each event does to it.
import server/store
import ./clock { GameClock }
import ./event { Event, Refusal, Team }
import ./play { Play, PlayId, Report }

// What came of an event.
pub type Outcome = done | recorded(PlayId) | refused(Refusal)

pub data Tally { points: Int = 0, fouls: Int = 0 }

pub type Game {
  pub readonly clock: GameClock = GameClock.new(),
  pub readonly plays: store.Table<PlayId, Play> = store.Table(),
  pub readonly home: Tally = Tally {},
  pub readonly away: Tally = Tally {},
}

pub Game is store.Tables

pub fn Game.new() -> Game { Game {} }

pub fn Game.apply(edit self, console: Str, event: Event, now: Moment) -> Outcome {
  match event.action {
    :clock(change) => {
      @clock.change(console, event.stamp, change, now) catch reason { return :refused(reason) }
      :done
    }
    :play(team, call) => @add_play(team, Report { console, stamp: event.stamp, call })
  }
}

fn Game.add_play(edit self, team: Team, report: Report) -> Outcome {
  id = @plays.size() + 1
  play = Play { team, first: report }
  @plays.insert(id, play)
  edit tally = if team is :home { @home } else { @away }
  tally.points += play.points_for(team)
  tally.fouls += play.fouls_by(team)
  :recorded(id)
}
