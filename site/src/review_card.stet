// One review, with whose stars it was.
import locale
import ../../src/reviews { Review }
import ./kinds { KindIcon }
import ./language { words }
import ./sale_parts { Received, SaleParties }
import ./stars { StarRow }

pub view ReviewCard(review: Review) {
  <article class="card stack review">
    <header class="row">
      <StarRow stars={review.stars}/>
      <h3>{review.item}</h3>
      <small class="muted end">{locale.moment_date(review.written_at)}</small>
    </header>
    if not review.complaints.is_empty() {
      <div class="row">
        for complaint in review.complaints {
          <span class="badge complaint kind-{complaint.charged_to.name}">
            <KindIcon kind={complaint.charged_to}/>{words(complaint.wording)}
          </span>
        }
      </div>
    }
    if not review.comment.is_blank() { <p class="words">{review.comment}</p> }
    <SaleParties parties={review.parties}>
      view outcome(kind) { <Received stars={review.received.of(kind)}/> }
    </SaleParties>
  </article>
}
