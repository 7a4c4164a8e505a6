// One console's account of a play, and when two accounts are about the same moment.
import server/store
import ./event { Call, Stamp, Team }

// How far apart two scorers' times for the same play may be, in tenths of a second.
pub const same_play_window = 30

// A moment that a report's stamp may stand for.
pub data Reading {
  stamp: Stamp,
  // If it's in time that a rewind had restored, that rewind's version, or else 0.
  replayed_since: Size,
}

// Restored time is played twice, so the same time on the clock can mean two different moments.
fn Reading.is_simultaneous_with(self, other: Reading) -> Bool {
  @stamp.period == other.stamp.period
    and (@stamp.left - other.stamp.left).abs() <= same_play_window
    and @stamp.version >= other.replayed_since
    and other.stamp.version >= @replayed_since
}

pub data Report {
  console: Text,
  call: Call,
  sent: Reading,  // The stamp, taken as it was sent.
  // If the stamp is just what a rewind or a new period set, it also stands for the last stop.
  last_stop: Reading? = none,
  other_team: Team? = none,  // The team that it names, if it has joined a play of the other's.
}

// Two reports are at the same moment if they are by either reading of each.
pub fn Report.is_simultaneous_with(self, other: Report) -> Bool {
  @may_be_at(other.sent) or (other.last_stop is some(stop) and @may_be_at(stop))
}

fn Report.may_be_at(self, moment: Reading) -> Bool {
  @sent.is_simultaneous_with(moment)
    or (@last_stop is some(stop) and stop.is_simultaneous_with(moment))
}

pub Report is store.Row {
  version = 2

  fn upgrade(take was: ReportV1) -> Report {
    Report {
      console: was.console,
      call: was.call,
      sent: Reading { stamp: was.stamp, replayed_since: was.replayed_since },
      last_stop: was.whistle,
      other_team: was.other_team,
    }
  }
}

// A report as older games saved it.
data ReportV1 {
  console: Text,
  stamp: Stamp,
  call: Call,
  replayed_since: Size,
  other_team: Team? = none,
  whistle: Reading? = none,
}

pub ReportV1 is store.Row
