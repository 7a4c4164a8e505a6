// What the claims say about the clock's history. None of this runs.
part of game

// A clock event is `:done` if it's one that the clock accepts, and then it has reached the clock.
spec fn Game.changes_clock_if_accepted(self, step: Step, outcome: Outcome) -> Bool {
  Step { was, console, event, now } = step
  :clock(change) = event.action else return true
  if was.clock.accepts(console, event.stamp, change) {
    outcome is :done and @clock.results_from(was.clock, event.stamp, change, now)
  } else {
    outcome is :refused(_)
  }
}

// No change to the clock touches a foul, the score or a lineup, and nothing else touches the clock.
spec fn Game.keeps_clock_and_plays_apart(self, step: Step) -> Bool {
  Step { was, event, .. } = step
  if event.action is :clock(_) {
    identical(self, Game { ..was, clock: @clock, rewinds: @rewinds, last_stops: @last_stops })
  } else {
    identical(@clock, was.clock) and identical(@last_stops, was.last_stops)
  }
}

// A rewind is added to the record, and nothing else is.
spec fn Game.records_each_rewind(self, step: Step, outcome: Outcome) -> Bool {
  Step { was, event, .. } = step
  if event.action is :clock(change) and change.rewind_time() is some(to) and outcome is :done {
    from = if @clock.period < was.clock.period { 0 } else { was.clock.left_at(event.stamp) }
    @rewinds.differs_only_at(was.rewinds, @clock.version)
      and was.rewinds.row(@clock.version) is none
      and @rewinds.row(@clock.version) is some(rewind)
      and rewind == Rewind { period: @clock.period, from, to }
  } else {
    identical(@rewinds, was.rewinds)
  }
}

// Only the referee's rewind goes back a period, or sets the clock to more than it had at its latest
// start or stop.
spec fn Game.goes_back_only_by_rewind(self, step: Step, outcome: Outcome) -> Bool {
  Step { was, console, event, .. } = step
  if @clock.is_set_back_from(was.clock) {
    console == referee
      and event.action is :clock(change)
      and change.rewind_time() is not none
      and outcome is :done
  }
}

// ## The terms that those rules use

// Whether a console had seen the rewind with this version, and made its stamp in the restored time.
spec fn Game.is_replay(self, version: Size, stamp: Stamp) -> Bool {
  version <= stamp.version
    and @rewinds.row(version) is some(rewind)
    and rewind.restored(version, stamp)
}
