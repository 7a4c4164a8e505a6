// Who is on court for one team.
import server/store
import ./event { are_five_players, Lineup, Player, PlayId, Swap }
import ./play { Doubt }

pub data Substitution { play: PlayId, swap: Swap }

pub type Court {
  pub readonly starters: Lineup,
  pub readonly made: List<Substitution> = [],  // What led from the starters to the players.
  pub readonly players: List<Player>,
}
  claim are_five_players(@players)

pub Court is store.Row

pub spec fn fits(players: [Player], swap: Swap) -> Bool {
  players.has(swap.leaving) and not players.has(swap.entering)
}

// The players after a substitution. The one who enters takes the other's place in the list.
pub spec fn swapped(players: [Player], swap: Swap) -> [Player] {
  players.map(player => if player == swap.leaving { swap.entering } else { player })
}

// Who is on court after these substitutions, or none if one of them didn't fit at its turn.
pub spec fn lineup_after(starters: [Player], made: [Substitution]) -> [Player]? {
  last = made.last() else return starters
  players = try lineup_after(starters, made[..made.size - 1])
  if fits(players, last.swap) { swapped(players, last.swap) } else { none }
}

pub spec data Replay { kept: List<Substitution>, held: List<Swap> }

// What would have become of each substitution, if `play` had been held from the start because of
// the `rival` account of it.
pub spec fn replay(starters: [Player], made: [Substitution], play: PlayId, rival: Swap) -> Replay {
  last = made.last() else return Replay { kept: [], held: [] }
  Replay { kept, held } = replay(starters, made[..made.size - 1], play, rival)
  if last.play == play { return Replay { kept, held: held + [last.swap, rival] } }

  is_kept = lineup_after(starters, kept) is some(players)
    and fits(players, last.swap)
    and not any swap in held { swap.overlaps(last.swap) }
  if is_kept {
    Replay { kept: kept + [last], held }
  } else {
    Replay { kept, held: held + [last.swap] }
  }
}

pub spec fn includes(made: [Substitution], play: PlayId) -> Bool {
  any substitution in made { substitution.play == play }
}

// The players are the starters after each substitution, and no play's is made twice. This isn't a
// claim on the type, since that would be worked out again for each saved row that's read.
pub spec fn Court.is_valid(self) -> Bool {
  lineup_after(@starters, @made) is some(players) and players == @players and are_different(@made)
}

spec fn are_different(made: [Substitution]) -> Bool {
  every i in 0..made.size {
    every j in 0..i { made[i].play != made[j].play }
  }
}

// Taking a substitution back leaves all of those that were made before it, and so taking back the
// latest restores the lineup.
pub proof fn earlier_ones_stay(
  starters: [Player],
  made: [Substitution],
  play: PlayId,
  swap: Swap,
  rival: Swap,
) {
  require lineup_after(starters, made) is not none, not includes(made, play)
  claim replay(starters, made, play, rival) == Replay { kept: made, held: [] }
  claim replay(starters, made + [Substitution { play, swap }], play, rival).kept == made

  if made.size > 0 {
    earlier_ones_stay(starters, made[..made.size - 1], play, swap, rival)
  }
}

// A substitution that's taken back fits again, since none that stays overlaps it.
proof fn fits_again(starters: [Player], made: [Substitution], disputed: Substitution, rival: Swap) {
  require lineup_after(starters, made) is not none, are_different(made), made.has(disputed)

  spec after = replay(starters, made, disputed.play, rival)
  claim after.held.has(disputed.swap)
  claim lineup_after(starters, after.kept) is some(players) and fits(players, disputed.swap)

  earlier = made[..made.size - 1]
  if earlier.has(disputed) {
    fits_again(starters, earlier, disputed, rival)
  } else {
    earlier_ones_stay(starters, earlier, disputed.play, disputed.swap, rival)
  }
}

pub fn Court.new(starters: Lineup) -> Court {
  claim result.is_valid() and result.players == starters

  Court { starters, players: starters }
}

pub fn Court.substitute(edit self, substitution: Substitution) {
  spec swap = substitution.swap
  proved require fits(@players, swap)
  claim every i in 0..5 {
    @players[i] == if (old @players)[i] == swap.leaving { swap.entering } else { (old @players)[i] }
  }

  claim @starters == old @starters
  claim @made == old @made + [substitution] and @players == swapped(old @players, swap)
  claim if lineup_after(old @starters, old @made) is some(players) and players == old @players {
    lineup_after(@starters, @made) is some(after) and after == @players
  }

  position = @players.find(substitution.swap.leaving) else panic("it fits")
  @players[position] = substitution.swap.entering
  @made.push(substitution)
}

// Why a substitution that had been made can't stay, once those in `held` have been taken back.
// Fouls aren't a reason, since later ones never undo a substitution.
fn Court.reason_to_take_back(self, swap: Swap, held: [Swap]) -> Doubt? {
  if held.any(other => other.overlaps(swap)) { return :player_in_doubt }
  if not @players.has(swap.leaving) { return :not_on_court }
  if @players.has(swap.entering) { return :already_on_court }
  none
}

// Takes a substitution back, as if the `rival` account of it had arrived at once. Later ones that
// would then have been held are taken back too, and are returned with the reason for each.
pub fn Court.take_back(edit self, play: PlayId, rival: Swap) -> List<(PlayId, Doubt)> {
  claim every substitution in @made { substitution.play != play }
  claim @starters == old @starters and @made == replay(@starters, old @made, play, rival).kept
  claim every substitution in @made { (old @made).has(substitution) }
  claim if (old self).is_valid() { @is_valid() }

  // Whatever has happened since, the player who left is back, and the one who entered is off.
  claim every disputed in old @made {
    if (old self).is_valid() and disputed.play == play { fits(@players, disputed.swap) }
  } by {
    if (old self).is_valid() { fits_again(@starters, old @made, disputed, rival) }
  }

  // Each of the others either stays or is returned.
  claim every substitution in old @made {
    substitution.play == play
      or @made.has(substitution)
      or any (id, _) in result { id == substitution.play }
  }

  claim every (id, _) in result {
    includes(old @made, id) and if (old self).is_valid() { not includes(@made, id) }
  }

  var replayed = Court(@starters), dependents = List<(PlayId, Doubt)>(), held = List<Swap>()
  for done, substitution in @made {
    // This is what the loop is for. The other invariants carry the rest of the claims along.
    invariant replay(@starters, @made[..done], play, rival) == Replay { kept: replayed.made, held }
    invariant lineup_after(@starters, replayed.made) is some(players)
      and players == replayed.players
    invariant every kept in replayed.made { kept.play != play and @made[..done].has(kept) }
    invariant if are_different(@made) { are_different(replayed.made) }

    invariant every (id, _) in dependents {
      includes(@made[..done], id) and if are_different(@made) { not includes(replayed.made, id) }
    }

    if substitution.play == play {
      held.extend([substitution.swap, rival])
    } else if replayed.reason_to_take_back(substitution.swap, held) is some(doubt) {
      held.push(substitution.swap)
      dependents.push((substitution.play, doubt))
    } else {
      replayed.substitute(substitution)
    }
  }

  self = replayed
  dependents
}
