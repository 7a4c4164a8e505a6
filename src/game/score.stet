// Each team's points and fouls, and the referee's corrections of them.
part of game

pub data Tally { points: Int = 0, fouls: Int = 0 }

// With `times` of -1, this takes the call off again.
pub fn Tally.add(edit self, call: Call, times: Int = 1) {
  match call {
    :basket(_, points) => @points += times * points
    :foul(_) => @fouls += times
    :substitution(_) => {}
  }
}

fn Game.add_to_tally(edit self, play: Play, times: Int) {
  Details { team, call } = play.counts_as() else return
  edit tally = if team is :home { @home } else { @away }
  tally.add(call, times)
}

// A correction as the record lists it, with the referee's stamp.
pub data CorrectionEntry { play: PlayId, stamp: Stamp, correction: Correction }

fn Game.correct(
  edit self,
  console: Str,
  stamp: Stamp,
  id: PlayId,
  correction: Correction,
) -> Outcome {
  claim @tallies_follow_plays(old self)
  claim if (old self).is_valid() { @is_valid() }

  if console != referee { return :refused(:not_referee) }
  was = @plays.get(id) else return :refused(:no_play)
  if not was.can_take(correction) { return :refused(:wrong_kind) }

  play = was.after(correction)
  @plays.put(id, play)
  @add_to_tally(was, -1)
  @add_to_tally(play, 1)
  @corrections.insert(@corrections.size() + 1, CorrectionEntry { play: id, stamp, correction })
  :done
}
