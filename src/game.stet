// The game record, and what each event does to it.
import server/store
import ./event { Event, Team }
import ./play { Play, PlayId, Report }

// What came of an event.
pub type Outcome = recorded(PlayId)

pub data Tally { points: Int = 0, fouls: Int = 0 }

pub type Game {
  pub readonly plays: store.Table<PlayId, Play> = store.Table(),
  pub readonly home: Tally = Tally {},
  pub readonly away: Tally = Tally {},
}

pub Game is store.Tables

pub fn Game.new() -> Game { Game {} }

pub fn Game.apply(edit self, console: Str, event: Event) -> Outcome {
  match event.action {
    :play(team, call) => @add_play(team, Report { console, stamp: event.stamp, call })
  }
}

fn Game.add_play(edit self, team: Team, report: Report) -> Outcome {
  id = @plays.size() + 1
  play = Play { team, first: report }
  @plays.insert(id, play)
  edit tally = if team is :home { @home } else { @away }
  tally.points += play.points_for(team)
  tally.fouls += play.fouls_by(team)
  :recorded(id)
}
