// What a visitor sees: the app's idea in one example, beside the sign-in form.
import messages { translate }
import ../../share/charging
import ../../share/party_kinds { PartyKind }
import ./kinds { KindTile }
import ./language { LanguageLink }
import ./layout { Brand }
import ./sale_parts { Received }
import ./sign_in { SignInForm }
import ./stars { StarRow }

pub view Welcome() {
  <main class="welcome">
    <div class="pitch">
      <Brand/>
      <h1>{translate("A late parcel shouldn't spoil your neighbor's name.")}</h1>
      <p>
        {translate(
          "Rate your order and tick what went wrong. Your stars go to the maker, the reseller or the courier who answers for it."
        )}
      </p>
      <Example/>
    </div>
    <div class="door"><SignInForm/><p><LanguageLink/></p></div>
  </main>
}

view Example() {
  <div class="card stack example wide-only">
    <div class="row">
      <StarRow stars={2}/><strong>{translate("“Good sambal, but it came a week late.”")}</strong>
    </div>
    for kind in PartyKind.all {
      <div class="row">
        <KindTile kind={kind}/>
        {kinds.label(kind)}
        <span class="end"><Received stars={charging.stars_for(kind, 2, [:courier])}/></span>
      </div>
    }
  </div>
}
