// One review, as the staff see it when they rule on it.
import messages { translate }
import widgets/toasts
import ../../src/rulings
import ./layout { Shell }
import ./review_card { ReviewCard }
import ./ruling_form { RulingForm }
import ./ruling_parts { RulingView }

view RulingScreen(id: Text) at "/reviews/{id}" in Shell {
  live case = await Server.rulings.case(id)
  var saves = 0  // The form starts over after each.

  <title>{translate("Rule on this review")}</title>
  <div class="stack sheet">
    <h1>{translate("Rule on this review")}</h1>
    <ReviewCard review={@case.review} links_to_rulings={false}/>
    if @case.refusal is some(reason) {
      <p class="alert">{translate(reason)}</p>
    } else {
      <RulingForm
        key={@saves}
        case={@case}
        on.save={
          @saves += 1
          toasts.show(translate("Your ruling has been saved."), kind: :success)
        }
      />
    }
    if not @case.rulings.is_empty() {
      <section class="stack history">
        <h2>{translate("Every ruling, latest first")}</h2>
        for signed in @case.rulings {
          <RulingView ruling={signed.ruling} parties={@case.review.parties} by={signed.staff_name}/>
        }
      </section>
    }
  </div>
}
