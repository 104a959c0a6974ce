// The form on which a party replies to a review, or disputes it.
import messages { translate }
import ../../share/answers { Answer }
import ../../src/disputes
import ../../src/parties { Party }
import ../../src/replies
import ./party_parts { InNameOf }

pub view AnswerForm(answer: Answer, review_id: Str, party: Party, on.close) {
  <form
    key={(review_id, party.id)}
    on.submit={
      // allow(unchecked-edit): This form starts blank, and only names its party.
      match answer {
        :reply => await Server.replies.add(review_id, party.id, form)
        :dispute => await Server.disputes.add(review_id, party.id, form)
      }

      on.close()
    }
  >
    <InNameOf party={party}/>
    <div>
      <label>
        {prompt(answer)}
        <textarea name={field_name(answer)} rows="2" required autofocus></textarea>
      </label>
    </div>
    if answer is :dispute {
      <small class="muted">
        {translate(
          "Your business can dispute this review once. It counts as before unless staff rule otherwise."
        )}
      </small>
    }
    <div class="row">
      <button class="primary">{send_label(answer)}</button>
      <button type="button" on.click={on.close()}>{translate("Cancel")}</button>
    </div>
  </form>
}

// The parameter of the server's call that takes the text.
table field_name(answer: Answer) -> HtmlName {
  :reply   => "text"
  :dispute => "reason"
}

fn prompt(answer: Answer) -> Text {
  match answer {
    :reply => translate("Your reply, which every member can read")
    :dispute => translate("Your reason, which only the staff and your colleagues can read")
  }
}

fn send_label(answer: Answer) -> Text {
  match answer {
    :reply => translate("Send the reply")
    :dispute => translate("Send the dispute")
  }
}
