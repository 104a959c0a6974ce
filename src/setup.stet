// What staff have to do on a new server before the first sale can be recorded and reviewed.
import server/backend { User }
import ../share/party_kinds { PartyKind }
import ./access
import ./parties
import ./problems
import ./state { State }

pub type Step = list_problems | add_parties | invite_reseller

// Gives the steps that are left, and none to anyone who isn't on the staff.
export query steps_left(user: User, db: State) -> List<Step> {
  Step.all.filter(step => access.is_staff(user) and not is_done(db, step))
}

fn is_done(db: State, step: Step) -> Bool {
  match step {
    :list_problems => not problems.tickable(db).is_empty()
    :add_parties => Set.of(parties.all(db).map(party => party.kind)).size == PartyKind.all.size
    :invite_reseller => db.workplaces.all().values().any(id => db.is_active(id, :reseller))
  }
}
