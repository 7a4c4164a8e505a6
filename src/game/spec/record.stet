// What the claims say about the record as a whole. None of this runs.
part of game

// What goes into one call of `Game.apply`. A rule that takes a step is asked of the game after it.
spec data Step { was: Game, console: Text, event: Event, now: Moment }

// This is true of a new game, and every event keeps it true.
pub spec fn Game.is_valid(self) -> Bool {
  @lineups_follow_record() and every id: PlayId {
    if @plays.row(id) is some(play) { play.is_valid() }
  }
}

// Since `was`, no play has lost a report, and no rewind or correction has changed.
pub spec fn Game.keeps_record_of(self, was: Game) -> Bool {
  (every id: PlayId {
    if was.plays.row(id) is some(earlier) {
      @plays.row(id) is some(play) and play.continues(earlier)
    }
  })
    and (every version: Size {
      if was.rewinds.row(version) is some(rewind) { @rewinds.row(version) == rewind }
    })
    and every number: Int {
      if was.corrections.row(number) is some(entry) { @corrections.row(number) == entry }
    }
}
