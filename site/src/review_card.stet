// One review, with whose stars it was.
import icons { Icon }
import locale
import messages { translate }
import ../../src/reviews { Review }
import ./kinds { KindIcon }
import ./language { words }
import ./reply_parts { ReplyForm, ReplyView }
import ./sale_parts { Received, SaleParties }
import ./stars { StarRow }

pub view ReviewCard(review: Review) {
  var is_replying = false

  <article class="card stack review">
    <header class="row">
      <StarRow stars={review.stars}/>
      if review.item.is_empty() {
        <h3 class="muted">{translate("Staff have hidden this item.")}</h3>
      } else {
        <h3>{review.item}</h3>
      }
      <small class="muted end">{locale.moment_date(review.written_at)}</small>
    </header>
    if review.may_hide_item { <ItemHiding review={review}/> }
    if not review.complaints.is_empty() {
      <div class="row">
        for complaint in review.complaints {
          <span class="badge complaint kind-{complaint.charged_to.name}">
            <KindIcon kind={complaint.charged_to}/>{words(complaint.wording)}
          </span>
        }
      </div>
    }
    <CommentView review={review}/>
    <SaleParties parties={review.parties}>
      view outcome(kind) { <Received stars={review.received.of(kind)}/> }
    </SaleParties>
    for listed in review.replies key listed.reply.kind {
      <ReplyView listed={listed} party={review.parties.of(listed.reply.kind)}/>
    }
    if @is_replying {
      <ReplyForm review_id={review.id} on.close={@is_replying = false}/>
    } else if review.may_reply {
      <div>
        <button class="ghost small" on.click={@is_replying = true}>
          <Icon name={icons.reply}/>{translate("Reply")}
        </button>
      </div>
    }
  </article>
}

view ItemHiding(review: Review) {
  <div class="row">
    if review.is_item_hidden {
      <small class="muted">{translate("Staff have hidden this item.")}</small>
    }
    <button
      class="link small"
      on.click={await Server.reviews.set_item_hidden(review.id, not review.is_item_hidden)}
    >
      {
        if review.is_item_hidden {
          translate("Show the item again")
        } else {
          translate("Hide this item")
        }
      }
    </button>
  </div>
}

view CommentView(review: Review) {
  if not review.comment.is_blank() { <p class="words">{review.comment}</p> }
  if review.is_comment_hidden or review.may_hide_comment {
    <div class="row">
      if review.is_comment_hidden {
        <small class="muted">
          {translate("Staff have hidden this comment. Its stars still count.")}
        </small>
      }
      if review.may_hide_comment {
        <button
          class="link small"
          on.click={await Server.reviews.set_hidden(review.id, not review.is_comment_hidden)}
        >
          {
            if review.is_comment_hidden {
              translate("Show it again")
            } else {
              translate("Hide this comment")
            }
          }
        </button>
      }
    </div>
  }
}
