// Files each report under the recorded play that it describes, or else as a new one.
part of game

fn Game.report_play(edit self, team: Team, report: Report) -> Outcome {
  claim @tallies_follow_plays(old self)
  claim if (old self).is_valid() { @is_valid() }

  id = match @find_same_play(team, report) {
    :same(id) => id
    :new(has_lookalike, is_other_account) =>
      return @add_play(team, report, is_queried: has_lookalike, is_other_account)
  }

  play = @play(id)
  @plays.put(id, play.joined_by(team, report))
  if report.call is :substitution(rival)
      and report.call != play.first.call
      and play.status is not :ruled(_) {
    @dispute(team, id, rival)
    return :held(id)
  }

  if play.status is :held(_) { :held(id) } else { :merged(id) }
}

// Which play a report is of. A new basket or foul has a lookalike if it may be a slip for a
// recorded one, and a new substitution may be another account of one that has been made.
type Found = same(PlayId) | new(has_lookalike: Bool, is_other_account: Bool)

// Of the plays that a report could be, takes the oldest of those that rank best.
fn Game.find_same_play(self, team: Team, report: Report) -> Found {
  claim if result is :same(id) { @is_best_match(id, team, report) }
  claim if result is :new(is_doubtful, clashes) {
    is_doubtful == @has_lookalike(report)
      and clashes == @is_other_account(team, report)
      and every id: PlayId { not @has_match(id, team, report) }
  }

  var nearby = @plays_near(report.sent.stamp)
  if report.last_stop is some(stop) { nearby.append(@plays_near(stop.stamp)) }
  nearby.sort()
  nearby.dedup()  // Each play could have been found four times.

  var best: (Int, PlayId)? = none, has_lookalike = false, is_other_account = false
  for done, id in nearby {
    invariant if best is some((preference, chosen)) {
      @plays.row(chosen) is some(play)
        and play.spec_could_be(team, report)
        and preference == play.spec_rank_for(team, report.call)
    }

    invariant every seen in nearby[..done] {
      if @plays.row(seen) is some(play) and play.spec_could_be(team, report) {
        best is some(best_rank) and best_rank <= (play.spec_rank_for(team, report.call), seen)
      }
    }

    invariant has_lookalike == any seen in nearby[..done] { @has_near_match(seen, report) }
    invariant is_other_account == any seen in nearby[..done] { @has_clash(seen, team, report) }

    play = @play(id)
    if play.looks_like(report) { has_lookalike = true }
    if play.is_overlapped_by(team, report) { is_other_account = true }
    if not play.could_be(team, report) { continue }
    rank = (play.rank_for(team, report.call), id)
    if best is some(best_rank) and best_rank < rank { continue }
    best = rank
  }

  if best is some((_, id)) { :same(id) } else { :new(has_lookalike, is_other_account) }
}

fn Game.add_play(
  edit self,
  team: Team,
  report: Report,
  is_queried: Bool,
  is_other_account: Bool,
) -> Outcome {
  proved require if is_queried { report.call is not :substitution(_) }
  claim @tallies_follow_plays(old self)
  claim if (old self).is_valid() { @is_valid() }

  id = @plays.size() + 1
  var play = Play { team, first: report, is_queried }
  if report.call is :substitution(swap) {
    if @overlaps_held(team, swap) {
      play.status = :held(:player_in_doubt)
    } else if @substitute(team, Substitution { play: id, swap }, is_other_account) is some(doubt) {
      play.status = :held(doubt)
    }
  }

  @insert_play(id, play)
  if play.status is :held(_) { :held(id) } else { :recorded(id) }
}

fn Game.insert_play(edit self, id: PlayId, play: Play) {
  claim @tallies_follow_plays(old self)

  @plays.insert(id, play)
  @add_to_tally(play, 1)
}
