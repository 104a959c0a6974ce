// What staff have ruled on a review.
import icons { Icon }
import locale
import messages { translate }
import ../../share/party_kinds { Trio }
import ../../src/parties { Party }
import ../../src/reviews { Ruling, Verdict }
import ./language { words }
import ./party_parts { PartyChip }

pub view StruckOutBadge() {
  <span class="badge danger"><Icon name={icons.ban}/>{translate("Struck out")}</span>
}

// `by` is who made it, which only staff are told.
pub view RulingView(ruling: Ruling, parties: Trio<Party>, by: Text? = none) {
  <div class="stack ruling">
    <div class="row">
      <strong><Icon name={icons.scale}/>{headline(ruling.verdict)}</strong>
      <small class="muted">
        if by is some(name) { "{name} · " } {locale.moment_date(ruling.at)}
      </small>
    </div>
    <p class="words">{ruling.note}</p>
    <ul class="charges">
      if ruling.charges is some(charges) {
        for charge in charges {
          <li>"{words(charge.wording)} · " <PartyChip party={parties.of(charge.charged_to)}/></li>
        }
        if charges.is_empty() {
          <li>{translate("No problem is charged, so it counts for all three.")}</li>
        }
      } else {
        <li>{translate("It counts for nobody.")}</li>
      }
    </ul>
  </div>
}

fn headline(verdict: Verdict) -> Text {
  match verdict {
    :stand => translate("Staff let it stand")
    :charge => translate("Staff charged it afresh")
    :strike => translate("Staff struck it out")
  }
}
