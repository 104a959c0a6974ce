// Tells someone that staff have moved them from their party.
import messages { translate }
import ../../src/parties { Party }
import ./party_parts { full_name }

table Say          | text: Literal? {
  left(name: Text) | `You no longer work for {name}, so you can't send anything in its name.`
}

Say is translated

// A move can take away the screen that a form is on, and then no refusal would say why. This isn't
// a toast, since on a phone the notice that quotes the form's text would cover that.
pub view MoveNotice(workplace: Party?) {
  var last = copy workplace
  var left: Party? = none

  task notice_move {
    restart on workplace?.id

    if @last?.id != workplace?.id { @left = @last }
    @last = workplace
  }

  if @left is some(party) {
    <div class="alert warning moved" role="alert">
      <p>{say(:left(full_name(party)))}</p>
      <button class="small" on.click={@left = none}>{translate("Dismiss")}</button>
    </div>
  }
}
