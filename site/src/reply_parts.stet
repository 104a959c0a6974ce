// The replies under a review, and the form for adding one.
import calls
import icons { Icon }
import locale
import messages { translate }
import widgets/dialog
import ../../src/parties { Party }
import ../../src/replies { ListedReply }
import ./kinds { InNameOf, PartyChip }

pub view ReplyView(listed: ListedReply, party: Party) {
  live decision = calls.deciding_on(listed.reply)

  action remove() {
    skip if running

    if await dialog.confirm(
      translate("Remove this reply?"),
      accept: translate("Remove"),
      is_destructive: true,
    ) {
      await Server.replies.remove(@decision.seen)
    }
  }

  <div class="reply kind-{party.kind.name}">
    <div class="row">
      <PartyChip party={party}/>
      <small class="muted">{locale.moment_date(listed.reply.written_at)}</small>
      if listed.may_remove {
        <button
          class="ghost icon small end"
          aria-label={translate("Remove this reply")}
          data-tip={translate("Remove this reply")}
          on.click={remove()}
        >
          <Icon name={icons.trash_2}/>
        </button>
      }
    </div>
    <p class="words">{listed.reply.text}</p>
  </div>
}

pub view ReplyForm(review_id: Str, party: Party, on.close) {
  <form
    key={(review_id, party.id)}
    on.submit={
      // allow(unchecked-edit): This form starts blank, and only names its party.
      await Server.replies.add(review_id, party.id, form)
      on.close()
    }
  >
    <InNameOf party={party}/>
    <div>
      <label>
        {translate("Your reply, which every member can read")}
        <textarea name="text" rows="2" required autofocus></textarea>
      </label>
    </div>
    <div class="row">
      <button class="primary">{translate("Send the reply")}</button>
      <button type="button" on.click={on.close()}>{translate("Cancel")}</button>
    </div>
  </form>
}
