// What the game remembers of the clock, and how that places a report in time.
part of game

// The clock showed `from`, and the referee set it back to `to`.
pub data Rewind { period: Period, from: Tenths, to: Tenths }

// Whether a stamp that was made after this rewind, which set that version, is in the time that's
// played again. One at `to` only is once the clock has been restarted. The window allows for
// consoles that ran a little ahead.
pub fn Rewind.restored(self, version: Size, stamp: Stamp) -> Bool {
  claim result
    == (stamp.period == @period
      and stamp.left + 30 >= @from
      and (stamp.left < @to or (stamp.left == @to and stamp.version > version)))

  stamp.period == @period
    and @from - same_play_window <= stamp.left <= @to
    and (stamp.left != @to or stamp.version > version)
}

type StampKey = (Int, Int, Int)

fn key_of(stamp: Stamp) -> StampKey { (stamp.period, stamp.left, stamp.version) }

fn Game.change_clock(edit self, console: Str, stamp: Stamp, change: ClockChange, now: Moment) {
  (period, left) = (@clock.period, @clock.left_at(stamp))
  last_stop = @find_last_stop(stamp, now)
  @clock.change(console, stamp, change, now)
  if change is :start | :stop { return }

  // A rewind or a new period has set the clock to another time.
  set = @clock.shown(now)
  if last_stop is some(stop) { @last_stops.insert(key_of(set), stop) }
  if change.is_rewind() {
    from = if set.period == period { left } else { 0 }  // The period before had run out.
    @rewinds.insert(set.version, Rewind { period: set.period, from, to: set.left })
  }
}

// Where the clock last stopped running, if ever, as of a clock event with this stamp.
fn Game.find_last_stop(self, stamp: Stamp, now: Moment) -> Stamp? {
  if @clock.last_stop(stamp) is some(stop) { return stop }

  // The clock forgets it at a rewind or a new period, which saves it under the stamp that was set.
  // The clock hasn't run since, so it still shows that stamp. The event's own may be an older one,
  // since a console needn't have seen its own changes.
  @last_stops.get(key_of(@clock.shown(now)))
}

fn Game.report_of(self, console: Str, stamp: Stamp, call: Call) -> Report {
  // The claims about events call this too, so these say what's in a report.
  claim result.console == console and result.call == call and result.other_team is none
  claim result.sent.stamp == stamp and result.sent.replayed_since == @replayed_since(stamp)
  claim result.last_stop?.stamp == @last_stops.row(key_of(stamp))
  claim if result.last_stop is some(stop) { stop.replayed_since == @replayed_since(stop.stamp) }

  last_stop = @last_stops.get(key_of(stamp)).map(stop => @reading_of(stop))
  Report { console, call, sent: @reading_of(stamp), last_stop }
}

fn Game.reading_of(self, stamp: Stamp) -> Reading {
  Reading { stamp, replayed_since: @replayed_since(stamp) }
}

fn Game.replayed_since(self, stamp: Stamp) -> Size {
  claim result == 0 or @is_replay(result, stamp)
  claim every version: Size {
    if @is_replay(version, stamp) { version <= result }
  }

  for row in @rewinds.all().through(stamp.version).reversed() {
    invariant every version: Size {
      if @is_replay(version, stamp) { _rest.rows_left().has(version) }
    }

    if row.value().restored(row.key(), stamp) { return row.key() }
  }

  0
}
