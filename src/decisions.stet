// What a member is shown of how a closed contest is being settled.
import ./access { Seat }
import ./results { RankedName }
import ./state { State }
import ./verdicts { RuledOut, Verdict }

pub data Decision { verdict: Verdict, rulings: List<RuledOut> }

pub fn of(db: State, seat: Seat, ranking: [RankedName]) -> Decision {
  rulings = access.rulings(db, seat)
  Decision { verdict: verdicts.decide(ranking, rulings), rulings }
}
