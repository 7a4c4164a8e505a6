// Files each report under the recorded play that it describes, or else as a new one.
part of game

fn Game.report_play(edit self, team: Team, report: Report) -> Outcome {
  claim @tallies_follow_plays(old self)
  claim if (old self).is_valid() { @is_valid() }

  nearby = @compare_with_nearby(team, report)
  match nearby.same_play {
    some(id) => @join_play(id, team, report)
    none => @add_play(team, report, nearby)
  }
}

fn Game.add_play(edit self, team: Team, report: Report, nearby: Nearby) -> Outcome {
  proved require if nearby.has_lookalike { report.call is not :substitution(_) }
  claim @tallies_follow_plays(old self)
  claim if (old self).is_valid() { @is_valid() }

  id = @plays.size() + 1
  var play = Play { team, first: report, is_queried: nearby.has_lookalike }
  if report.call is :substitution(swap) {
    match @reason_to_hold(team, swap, nearby) {
      some(doubt) => play.status = :held(doubt)
      none => @substitute(team, Substitution { play: id, swap })
    }
  }

  @insert_play(id, play)
  if play.status is :held(_) { :held(id) } else { :recorded(id) }
}

fn Game.join_play(edit self, id: PlayId, team: Team, report: Report) -> Outcome {
  proved require @has_match(id, team, report)
  claim @tallies_follow_plays(old self)
  claim if (old self).is_valid() { @is_valid() }

  play = @play(id)
  @plays.put(id, play.joined_by(team, report))
  if report.call is :substitution(rival)
      and report.call != play.first.call
      and play.status is not :ruled(_) {
    @dispute(team, id, rival)
    return :held(id)
  }

  if play.status is :held(_) { :held(id) } else { :merged(id) }
}

fn Game.insert_play(edit self, id: PlayId, play: Play) {
  claim @tallies_follow_plays(old self)

  @plays.insert(id, play)
  @add_to_tally(play, 1)
}

// How a report compares with the plays at its moment. Reading those is most of the cost of filing
// it, so one pass answers all three questions.
data Nearby {
  same_play: PlayId?,       // Of the plays that it could be, the oldest of those that rank best.
  has_lookalike: Bool,      // Whether it's a basket or a foul that may be a slip for one of them.
  has_other_account: Bool,  // Whether it's a substitution that overlaps one that has been made.
}

fn Game.compare_with_nearby(self, team: Team, report: Report) -> Nearby {
  claim if result.same_play is some(id) { @is_best_match(id, team, report) }
  claim if result.same_play is none {
    every id: PlayId { not @has_match(id, team, report) }
  }

  claim result.has_lookalike == @spec_has_lookalike(report)
  claim result.has_other_account == @spec_has_other_account(team, report)

  var ids = @plays_near(report.sent.stamp)
  if report.last_stop is some(stop) { ids.append(@plays_near(stop.stamp)) }
  ids.sort()
  ids.dedup()  // Each play could have been found four times.

  // No other play can be at the same moment.
  prove every id: PlayId {
    if @plays.row(id) is some(play) and play.spec_is_open_to(report) { ids.has(id) }
  }

  var best: (Int, PlayId)? = none, has_lookalike = false, has_other_account = false
  for done, id in ids {
    invariant if best is some((preference, chosen)) {
      @plays.row(chosen) is some(play)
        and play.spec_could_be(team, report)
        and preference == play.spec_rank_for(team, report.call)
    }

    invariant every seen in ids[..done] {
      if @plays.row(seen) is some(play) and play.spec_could_be(team, report) {
        best is some(best_rank) and best_rank <= (play.spec_rank_for(team, report.call), seen)
      }
    }

    invariant has_lookalike == any seen in ids[..done] { @has_near_match(seen, report) }
    invariant has_other_account == any seen in ids[..done] { @has_clash(seen, team, report) }

    play = @play(id)
    if play.looks_like(report) { has_lookalike = true }
    if play.is_overlapped_by(team, report) { has_other_account = true }
    if not play.could_be(team, report) { continue }
    rank = (play.rank_for(team, report.call), id)
    if best is some(best_rank) and best_rank < rank { continue }
    best = rank
  }

  Nearby { same_play: best?.1, has_lookalike, has_other_account }
}
