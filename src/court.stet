// Who is on court for one team.
import server/store
import ./event { Lineup, Player, Swap }
import ./play { Doubt }

pub type Court { pub readonly starters: Lineup, pub readonly players: List<Player> }

pub Court is store.Row

pub fn Court.new(starters: Lineup) -> Court { Court { starters, players: starters } }

// Makes a substitution, or returns why it can't be made.
pub fn Court.substitute(edit self, swap: Swap) -> Doubt? {
  position = @players.find(swap.leaving) else return :not_on_court
  if @players.has(swap.entering) { return :already_on_court }
  @players[position] = swap.entering
  none
}
