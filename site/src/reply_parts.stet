// A reply under a review.
import calls
import icons { Icon }
import locale
import messages { translate }
import widgets/dialog
import ../../src/parties { Party }
import ../../src/replies { ListedReply }
import ./party_parts { PartyChip }

pub view ReplyView(listed: ListedReply, party: Party) {
  live decision = calls.deciding_on(listed.reply)

  action remove() {
    skip if running

    if await dialog.confirm(
      translate("Remove this reply?"),
      accept: translate("Remove"),
      is_destructive: true,
    ) {
      await Server.replies.remove(@decision.seen)
    }
  }

  <div class="reply kind-{party.kind.name}">
    <div class="row">
      <PartyChip party={party}/>
      <small class="muted">{locale.moment_date(listed.reply.written_at)}</small>
      if listed.may_remove {
        <button
          class="ghost icon small end"
          aria-label={translate("Remove this reply")}
          data-tip={translate("Remove this reply")}
          on.click={remove()}
        >
          <Icon name={icons.trash_2}/>
        </button>
      }
    </div>
    <p class="words">{listed.reply.text}</p>
  </div>
}
