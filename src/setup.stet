// What staff have to do on a new server before the first sale can be recorded and reviewed.
import server/backend { Staff }
import ../share/party_kinds { PartyKind }
import ./parties
import ./problems
import ./state { State }

pub type Step = list_problems | add_parties | invite_reseller

export query steps_left(_staff: Staff, db: State) -> List<Step> {
  Step.all.filter(step => not is_done(db, step))
}

fn is_done(db: State, step: Step) -> Bool {
  match step {
    :list_problems => not problems.tickable(db).is_empty()
    :add_parties => Set.of(parties.all(db).map(party => party.kind)).size == PartyKind.all.size
    :invite_reseller => db.workplaces.all().values().any(id => db.is_active(id, :reseller))
  }
}
