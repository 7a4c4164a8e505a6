// The game clock.
//
// Events can arrive long after they happened, so a console may only change the clock if it had seen
// every change that other consoles made. Its own changes don't count against it, which lets a
// timekeeper who was offline catch the clock up. The one exception is a rewind that crosses a stop,
// which is when the referee and a scorer both act on one stoppage.
import server/store
import ./event { ClockChange, Period, referee, Refusal, Stamp, Tenths }

// How far apart a rewind and the stop that it crosses may be, in tenths of a second.
const crossing_window = 30

pub type GameClock {
  pub readonly period: Period = 0,
  pub readonly version: Size = 0,
  length: Tenths = 0,        // The length of this period.
  set_to: Tenths = 0,        // The time left at the latest change.
  started: Moment? = none,   // This stays set if the time runs out.
  changed_by: Text = "",     // The console that made the latest change.
  others_version: Size = 0,  // The version after the latest change by any other console.
  // The length of the period before, while the referee may go back to it, and otherwise 0.
  earlier_length: Tenths = 0,
  is_after_stop: Bool = false,  // Whether the latest change was a stop.
}
  claim @others_version <= @version

pub GameClock is store.Row {
  version = 2

  // Short of the period's length, a scorer can only have set the clock by stopping it. Other stops
  // needn't be known: the referee's own makes no rewind stale, and at the full length there's no
  // time to restore.
  fn upgrade(take was: GameClockV1) -> GameClock {
    GameClock {
      period: was.period,
      version: was.version,
      length: was.length,
      set_to: was.set_to,
      started: was.started,
      changed_by: was.changed_by,
      others_version: was.others_version,
      is_after_stop: was.started is none and was.set_to < was.length and was.changed_by != referee,
    }
  }
}

// The clock as older games saved it.
type GameClockV1 {
  period: Period = 0,
  version: Size = 0,
  length: Tenths = 0,
  set_to: Tenths = 0,
  started: Moment? = none,
  changed_by: Text = "",
  others_version: Size = 0,
}
  claim @others_version <= @version

pub GameClockV1 is store.Row

pub fn GameClock.new() -> GameClock { GameClock {} }

pub fn GameClock.left(self, now: Moment) -> Tenths {
  claim result <= @set_to and (@started is not none or result == @set_to)
  claim if @started is some(at) { result == max(@set_to - max(now - at, 0s) / 100ms, 0) }

  started = @started else return @set_to
  elapsed = max(now - started, 0s) / 100ms  // The machine's clock may have been set back.
  if elapsed >= @set_to { 0 } else { @set_to - elapsed }
}

pub fn GameClock.is_running(self, now: Moment) -> Bool { @started is not none and @left(now) > 0 }

// The oldest version that this console may have seen, and still change the clock.
fn GameClock.must_have_seen(self, console: Str) -> Size {
  if console == @changed_by { @others_version } else { @version }
}

// Whether all that a console had missed is a stop, at about the time in its stamp.
fn GameClock.was_stopped_around(self, stamp: Stamp) -> Bool {
  @is_after_stop
    and stamp.version == @version - 1
    and (stamp.left - @set_to).abs() <= crossing_window
}

// The time left when an event happened. While the clock runs, only its console knows that.
pub fn GameClock.left_at(self, stamp: Stamp) -> Tenths {
  if @started is none { @set_to } else { min(stamp.left, @set_to) }
}

// What a console's clock shows, if it's up to date.
pub fn GameClock.shown(self, now: Moment) -> Stamp {
  Stamp { period: @period, left: @left(now), version: @version }
}

// The last stop is where the clock last stopped running, with the version that it ran under. If
// it's still running, an event with this stamp is taken to stop it. This is none if the clock has
// never run, or if a rewind or a new period has since replaced that time.
pub fn GameClock.last_stop(self, stamp: Stamp) -> Stamp? {
  if @started is none and not @is_after_stop { return none }
  version = if @started is none { @version - 1 } else { @version }
  Stamp { period: @period, left: @left_at(stamp), version }
}

// Whether the clock has stopped, and will show `left` until it's changed again.
pub spec fn GameClock.is_stopped_at(self, left: Int) -> Bool {
  @started is none and @set_to == left
}

// The earliest period that the game can ever be in again.
pub spec fn GameClock.earliest_period(self) -> Int {
  if @earlier_length > 0 { @period - 1 } else { @period }
}

// What a change that's accepted does to the clock `was`.
pub spec fn GameClock.results_from(
  self,
  was: GameClock,
  stamp: Stamp,
  change: ClockChange,
  now: Moment,
) -> Bool {
  lengths = match change {
    :next_period(length) => (length, was.length)
    :start => (was.length, 0)
    :rewind_in(period, _) if period != was.period => (was.earlier_length, 0)
    else => (was.length, was.earlier_length)
  }

  @version == was.version + 1
    and (@length, @earlier_length) == lengths
    and @is_after_stop == (change is :stop)
    and match change {
      :start => @period == was.period and was.is_stopped_at(@set_to) and @started == now
      // A stop keeps its own time, however late it arrives, so it can give back time that has run
      // since the latest start. It can't give back any more.
      :stop => @period == was.period
        and was.started is not none
        and @is_stopped_at(min(stamp.left, was.set_to))
      :next_period(length) => @period == was.period + 1
        and (was.is_stopped_at(0) or (was.started is not none and min(stamp.left, was.set_to) == 0))
        and @is_stopped_at(length)
      :rewind(to) => @period == was.period and @is_stopped_at(to)
      :rewind_in(period, to) => @period == period and @is_stopped_at(to)
    }
}

// Whether a change suits the clock as it is, whoever sends it.
spec fn GameClock.suits(self, stamp: Stamp, change: ClockChange) -> Bool {
  left = if @started is none { @set_to } else { min(stamp.left, @set_to) }
  match change {
    :start => @started is none and left > 0
    :stop => @started is not none
    :next_period(length) => left == 0 and length > 0 and @period < 99
    :rewind(to) => @can_go_back_to(@period, to, left)
    :rewind_in(period, to) => @can_go_back_to(period, to, left)
  }
}

spec fn GameClock.can_go_back_to(self, period: Int, to: Int, left: Int) -> Bool {
  if period == @period { return left < to <= @length }
  period == @period - 1 and period > 0 and 0 < to <= @earlier_length
}

// Whether a change has to be accepted. Its console may lag only by its own changes, except that a
// rewind may have missed one stop, within three seconds of its stamp.
pub spec fn GameClock.accepts(self, console: Str, stamp: Stamp, change: ClockChange) -> Bool {
  has_seen_others = stamp.version == @version
    or (console == @changed_by and @others_version <= stamp.version < @version)
  missed_one_stop =
    @is_after_stop and stamp.version + 1 == @version and -30 <= stamp.left - @set_to <= 30
  may_send = if change.rewind_time() is none {
    has_seen_others
  } else {
    console == referee and (has_seen_others or missed_one_stop)
  }

  stamp.period == @period and @suits(stamp, change) and may_send
}

// Whether the clock is set to an earlier point in the game than `was`.
pub spec fn GameClock.is_set_back_from(self, was: GameClock) -> Bool {
  @period < was.period or (@period == was.period and @set_to > was.set_to)
}

pub fn GameClock.change(edit self, console: Str, stamp: Stamp, change: ClockChange, now: Moment) {
  claim succeeds == (old self).accepts(console, stamp, change)
  claim if succeeds { @results_from(old self, stamp, change, now) }
  claim if fails { identical(self, old self) }

  // A refusal's reason agrees with what the scoreboard shows.
  claim if fails :running { @is_running(now) }
  claim if fails :stopped { not @is_running(now) }
  claim if fails :expired { @left(now) == 0 }

  // However long the clock is left, it never shows time that had run off before its latest start,
  // unless the referee rewinds it.
  claim if @period == old @period
      and not (change.rewind_time() is not none and console == referee) {
    every later: Moment { @left(later) <= old @set_to }
  }

  // **Rewinds.** The referee can go back to any earlier time in the period, and the clock stops
  // there.
  spec named = if change is :rewind_in(period, _) { period } else { old @period }
  claim if change.rewind_time() is some(to) {
    if succeeds {
      @period == named and @left(now) == to and not @is_running(now)
    }
  }

  claim if change.rewind_time() is some(to)
      and named == old @period
      and stamp.period == old @period
      and stamp.version == old @version {
    succeeds == (console == referee and old @left_at(stamp) < to <= old @length)
  }

  // Whoever ends a period, the referee can still go back to any time in it.
  claim if succeeds and change is :next_period(_) and old @period > 0 {
    seen = Stamp { period: @period, left: @set_to, version: @version }
    every to: Tenths {
      @accepts(referee, seen, :rewind_in(old @period, to)) == (0 < to <= old @length)
    }
  }

  // Only the referee's rewind takes the game back a period. Once a period has been started, it's
  // the earliest, and no series of changes leads to one before it.
  claim if @period < old @period { console == referee and change is :rewind_in(..) }
  claim if succeeds and change is :start { @earliest_period() == @period }
  claim (old self).earliest_period() <= @earliest_period() <= @period

  // Within a period, no scorer sets the clock to more time than it was last set to.
  claim if console != referee and @period == old @period { @set_to <= old @set_to }

  // **Late events.** Once a console has changed the clock, no other can without having seen that,
  // except that the referee's rewind may have missed the latest change if it was a stop.
  claim if succeeds { @version > old @version }
  claim if succeeds and stamp.version < old @must_have_seen(console) {
    console == referee
      and change.rewind_time() is not none
      and old @is_after_stop
      and stamp.version + 1 == old @version
  }

  claim every other: Text {
    @must_have_seen(other) >= old @must_have_seen(other)
      and if succeeds and other != console { @must_have_seen(other) == @version }
  }

  if change.is_rewind() and console != referee { fail Refusal.not_referee }
  oldest = @must_have_seen(console)
  has_seen_others = oldest <= stamp.version <= @version
  crosses_stop = change.is_rewind() and @was_stopped_around(stamp)
  if stamp.period != @period or not (has_seen_others or crosses_stop) { fail Refusal.stale }

  match change {
    :start => {
      if @is_running(now) { fail Refusal.running }
      if @left(now) == 0 { fail Refusal.expired }
      @started = now
      @earlier_length = 0
    }
    :stop => {
      if @started is none { fail Refusal.stopped }
      @stop_at(@left_at(stamp))
    }
    :next_period(length) => {
      if @left_at(stamp) > 0 { fail Refusal.time_left }
      if length == 0 { fail Refusal.range }
      @period = Period.of(@period + 1) else fail Refusal.range
      @earlier_length = @length
      @length = length
      @stop_at(length)
    }
    :rewind(to) => @rewind(stamp, @period, to)
    :rewind_in(period, to) => @rewind(stamp, period, to)
  }

  @version += 1
  @changed_by = console
  @others_version = oldest
  @is_after_stop = change is :stop
}

fn GameClock.rewind(edit self, stamp: Stamp, period: Int, to: Tenths) {
  if period == @period {
    if not (@left_at(stamp) < to <= @length) { fail Refusal.range }
  } else {
    if period != @period - 1 or period < 1 { fail Refusal.range }
    if not (0 < to <= @earlier_length) { fail Refusal.range }
    @period = period
    @length = @earlier_length
    @earlier_length = 0  // This period has been started, since it ran out.
  }

  @stop_at(to)
}

fn GameClock.stop_at(edit self, left: Tenths) {
  @set_to = left
  @started = none
}

// Nothing calls this. It proves that when a scorer's stop and a rewind to before it are stamped at
// one stoppage, the clock ends up stopped at the referee's time, whichever arrives first.
pub fn rewind_wins_over_crossed_stop(
  clock: GameClock,
  scorer: Str,
  stop_stamp: Stamp,
  rewind_stamp: Stamp,
  rewind: ClockChange,
  now: Moment,
) -> ProofOnly<Bool> {
  claim result

  if scorer == referee or rewind_stamp.version != clock.version { return proof_only(true) }

  // Each would be accepted by itself.
  var stop_first = copy clock, rewind_first = copy clock
  stop_first.change(scorer, stop_stamp, :stop, now) catch _ { return proof_only(true) }
  rewind_first.change(referee, rewind_stamp, rewind, now) catch _ { return proof_only(true) }
  stopped_at = stop_first.left(now)

  stop_first.change(referee, rewind_stamp, rewind, now) catch _ {}
  rewind_first.change(scorer, stop_stamp, :stop, now) catch _ {}
  proof_only(
    if -30 <= rewind_stamp.left - stopped_at <= 30
        and rewind_first.period == clock.period
        and rewind.rewind_time() is some(to)
        and to > stopped_at {
      stop_first.period == clock.period
        and stop_first.is_stopped_at(to)
        and rewind_first.is_stopped_at(to)
    }
  )
}
