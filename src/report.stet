// One console's account of a play, and when two accounts are about the same moment.
import ./event { Call, Stamp, Team }

// How far apart two scorers' times for the same play may be, in tenths of a second.
pub const same_play_window = 30

pub data Report {
  console: Text,
  stamp: Stamp,
  call: Call,
  // If it's in time that a rewind had restored, that rewind's version, or else 0.
  replayed_since: Size,
  other_team: Team? = none,  // The team that it names, if it has joined a play of the other's.
  // If the stamp is just what a rewind or a new period set, where the clock had last stopped
  // running.
  whistle: Reading? = none,
}

// A moment that a report's stamp may stand for.
pub data Reading { stamp: Stamp, replayed_since: Size }

// Restored time is played twice, so the same time on the clock can mean two different moments.
fn Reading.is_simultaneous_with(self, other: Reading) -> Bool {
  @stamp.period == other.stamp.period
    and (@stamp.left - other.stamp.left).abs() <= same_play_window
    and @stamp.version >= other.replayed_since
    and other.stamp.version >= @replayed_since
}

fn Report.as_sent(self) -> Reading { Reading { stamp: @stamp, replayed_since: @replayed_since } }

fn Report.may_be_at(self, moment: Reading) -> Bool {
  @as_sent().is_simultaneous_with(moment)
    or (@whistle is some(whistle) and whistle.is_simultaneous_with(moment))
}

pub fn Report.is_simultaneous_with(self, other: Report) -> Bool {
  @may_be_at(other.as_sent()) or (other.whistle is some(whistle) and @may_be_at(whistle))
}
