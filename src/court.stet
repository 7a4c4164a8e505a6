// Who is on court for one team.
import server/store
import ./event { are_five_players, Lineup, Player, PlayId, Swap }
import ./play { Doubt }

pub data Substitution { play: PlayId, swap: Swap }

pub type Court {
  pub readonly starters: Lineup,
  pub readonly made: List<Substitution> = [],  // What led from the starters to the players.
  pub readonly players: List<Player>,
}
  claim are_five_players(@players)

pub Court is store.Row

pub fn Court.new(starters: Lineup) -> Court { Court { starters, players: starters } }

// Makes a substitution, or returns why it can't be made.
pub fn Court.substitute(edit self, substitution: Substitution) -> Doubt? {
  spec swap = substitution.swap
  claim (result is none)
    == ((old @players).has(swap.leaving) and not (old @players).has(swap.entering))
  claim if result is not none { identical(self, old self) }
  claim if result is none {
    every i in 0..5 {
      @players[i]
        == if (old @players)[i] == swap.leaving { swap.entering } else { (old @players)[i] }
    }
  }

  Swap { leaving, entering } = substitution.swap
  position = @players.find(leaving) else return :not_on_court
  if @players.has(entering) { return :already_on_court }
  @players[position] = entering
  @made.push(substitution)
  none
}

// Takes a substitution back, as if it had never been made. Later ones that depended on it are taken
// back too, and are returned with the reason that each no longer fits.
pub fn Court.take_back(edit self, play: PlayId) -> List<(PlayId, Doubt)> {
  claim every substitution in @made { substitution.play != play }

  var replayed = Court(@starters), dependents = List<(PlayId, Doubt)>()
  for substitution in @made {
    if substitution.play == play { continue }
    if replayed.substitute(substitution) is some(doubt) {
      dependents.push((substitution.play, doubt))
    }
  }

  self = replayed
  dependents
}
