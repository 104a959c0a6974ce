// A party's rating, and what did and didn't go into it.
import icons { Icon }
import locale
import messages { translate }
import ../../share/charging
import ../../share/rating { Rating }
import ../../src/ratings { ProblemCount, Scorecard, Standing }
import ./kinds { KindIcon }
import ./language { words }
import ./stars { Average, average_text }

table Say                        | text: Literal? {
  counted(count: Int)            | `{count, plural, =0 {No review has counted yet} one {From # review} other {From # reviews}}`
  spared(count: Int, name: Text) | `{count, plural, =0 {No review of these sales has been only about another partner’s mistake.} one {# review was about another partner’s mistake, and didn’t count for {name}.} other {# reviews were about other partners’ mistakes, and didn’t count for {name}.}}`
  blended(average: Text)         | `If every review counted, the rating would be {average}.`
}

Say is translated

pub view ScorecardView(card: Scorecard) {
  live kind = card.standing.party.kind
  live most = card.problems.first()?.count else 0

  <div class="stack">
    <OwnRating rating={card.standing.rating}/>
    <Spared standing={card.standing}/>
    <section class="card stack own-problems">
      <h2>{translate("Problems to work on")}</h2>
      <ProblemBars counts={card.problems.filter(it => it.charged_to == @kind)} most={@most}/>
    </section>
    <section class="card stack other-problems">
      <h2>{translate("Problems charged to others")}</h2>
      <ProblemBars counts={card.problems.filter(it => it.charged_to != @kind)} most={@most}/>
    </section>
  </div>
}

view OwnRating(rating: Rating) {
  <section class="card own-rating" aria-label={translate("Rating")}>
    <div>
      <p class="figure"><Average rating={rating}/></p>
      <p class="muted">{say(:counted(rating.review_count()))}</p>
    </div>
    <ul class="bars spread">
      for count in charging.all_stars.reversed() {
        <li>
          <span class="muted">{stars.in_words(count)}</span>
          <Bar part={rating.with_stars(count)} whole={rating.review_count()}/>
        </li>
      }
    </ul>
  </section>
}

view Spared(standing: Standing) {
  live count = standing.spared.review_count()

  <section class="card stack shield">
    <h2 class="row"><Icon name={icons.shield_check}/>{translate("Kept off this rating")}</h2>
    <p>{say(:spared(@count, standing.party.name))}</p>
    if @count > 0 {
      <p><strong>{say(:blended(average_text(standing.rating.plus(standing.spared))))}</strong></p>
    }
  </section>
}

view ProblemBars(counts: [ProblemCount], most: Int) {
  if counts.is_empty() {
    <p class="muted">{translate("There are none.")}</p>
  }
  <ul class="bars">
    for it in counts key (it.problem_id, it.charged_to) {
      <li class="kind-{it.charged_to.name}">
        <span class="name" data-tip={kinds.label(it.charged_to)}>
          <KindIcon kind={it.charged_to}/>{words(it.wording)}
        </span>
        <Bar part={it.count} whole={most}/>
      </li>
    }
  </ul>
}

view Bar(part: Int, whole: Int) {
  <span class="track">
    if part > 0 {
      <span class="fill" style.width="{100 * part / whole}%"></span>
    }
  </span>
  <span class="number">{locale.number(part)}</span>
}
