// Stars to read, and stars to choose.
import editing { Draft }
import icons { Icon }
import locale
import messages { translate }
import ../../share/charging { Stars }
import ../../share/rating { Rating }

table Say           | text: Literal? {
  stars(count: Int) | `{count, plural, one {# star} other {# stars}}`
}

Say is translated

pub fn in_words(count: Int) -> Text { say(:stars(count)) }

pub view StarRow(stars: Int) {
  <span class="stars" role="img" aria-label={in_words(stars)}>
    for place in 1..=5 {
      <Icon name={icons.star} class={if place <= stars { "lit" } else { "unlit" }}/>
    }
  </span>
}

pub fn average_text(rating: Rating) -> Text {
  tenths = rating.tenths() else return "–"
  locale.number(F64(tenths) / 10.0, decimals: 1)
}

pub view Average(rating: Rating) {
  <span class="average">
    <Icon name={icons.star} class={if rating.review_count() > 0 { "lit" } else { "unlit" }}/>
    {average_text(rating)}
  </span>
}

// These are radio buttons underneath, so the arrow keys and screen readers work as usual.
pub view StarPicker(edit stars: Draft<Stars>) {
  live picked = @stars.value()

  <fieldset name="stars">
    <legend>{translate("How was it?")}</legend>
    <div class="picker">
      for choice in charging.all_stars {
        <label>
          <input
            type="radio"
            name="stars"
            value={choice}
            required
            aria-label={in_words(choice)}
            checked={edit @stars}
          />
          <Icon name={icons.star} class={if choice <= (@picked else 0) { "lit" } else { "unlit" }}/>
        </label>
      }
      if @picked is some(chosen) { <strong>{verdict(chosen)}</strong> }
    </div>
  </fieldset>
}

fn verdict(stars: Stars) -> Text {
  match stars {
    1 => translate("Very bad")
    2 => translate("Bad")
    3 => translate("All right")
    4 => translate("Good")
    else => translate("Excellent")
  }
}
