// What the claims say about one play. None of this runs.
part of play

// A basket or a foul counts unless it's struck, and stays a basket or a foul. A substitution is
// never corrected or queried, and one that's in dispute never counts as reported.
pub spec fn Play.is_valid(self) -> Bool {
  if @first.call is :substitution(_) {
    not @is_struck
      and @corrected is none
      and not @is_queried
      and (@status is not :counted or every report in @others { report.call == @first.call })
  } else {
    @status is :counted
      and if @corrected is some(details) {
        (@first.call, details.call) is (:basket(..), :basket(..)) | (:foul(_), :foul(_))
      }
  }
}

// The substitution that this play stands for, unless it's held or dismissed.
pub spec fn Play.settled_swap(self) -> Swap? {
  match (@status, @first.call) {
    (:counted, :substitution(swap)) | (:ruled(:make(swap)), _) => swap
    else => none
  }
}

// Whether some console says that this play was that substitution.
pub spec fn Play.has_account(self, swap: Swap) -> Bool {
  @first.call == :substitution(swap) or any report in @others { report.call == :substitution(swap) }
}

// Whether either reading of its first report is in this period, at a time from `low` to `high`.
pub spec fn Play.is_between(self, period: Int, low: Int, high: Int) -> Bool {
  (@first.sent.stamp.period == period and low <= @first.sent.stamp.left <= high)
    or (@first.last_stop is some(stop)
      and stop.stamp.period == period
      and low <= stop.stamp.left <= high)
}
