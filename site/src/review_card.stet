// One review, with whose stars it was.
import icons { Icon }
import locale
import messages { translate }
import ../../share/answers { Answer }
import ../../share/party_kinds { PartyKind }
import ../../src/reviews { Review }
import ./answer_form { AnswerForm }
import ./dispute_parts { DisputeView }
import ./kinds { KindIcon }
import ./language { words }
import ./reply_parts { ReplyView }
import ./ruling_parts { RulingView, StruckOutBadge }
import ./sale_parts { Received, SaleParties }
import ./stars { StarRow }

pub view ReviewCard(review: Review, links_to_rulings: Bool = true) {
  <article class="card stack review">
    <header class="row">
      <StarRow stars={review.stars}/>
      if review.item.is_empty() {
        <h3 class="muted">{translate("Staff have hidden this item.")}</h3>
      } else {
        <h3>{review.item}</h3>
      }
      if review.is_struck_out { <StruckOutBadge/> }
      <small class="muted end">{locale.moment_date(review.written_at)}</small>
    </header>
    if review.may_hide_item { <ItemHiding review={review}/> }
    <Ticks review={review}/>
    <CommentView review={review}/>
    if review.ruling is some(ruling) { <RulingView ruling={ruling} parties={review.parties}/> }
    <SaleParties parties={review.parties}>
      view outcome(kind) { <Received stars={review.received.of(kind)}/> }
    </SaleParties>
    for listed in review.replies key listed.reply.kind {
      <ReplyView listed={listed} party={review.parties.of(listed.reply.kind)}/>
    }
    for dispute in review.disputes {
      <DisputeView dispute={dispute} party={review.parties.of(dispute.kind)}/>
    }
    <Answering review={review}/>
    if review.may_see_rulings and links_to_rulings {
      <div>
        <a class="button small" href="/reviews/{review.id}">
          <Icon name={icons.scale}/>
          {
            if review.ruling is none {
              translate("Rule on this review")
            } else {
              translate("See its rulings, or rule again")
            }
          }
        </a>
      </div>
    }
  </article>
}

// A form keeps the party that its writer worked for when they opened it.
data OpenForm { answer: Answer, kind: PartyKind }

// The buttons to reply and to dispute, or the form that one of them has opened.
view Answering(review: Review) {
  var opened: OpenForm? = none

  fn open(answer: Answer) {
    @opened = review.own_kind.map(kind => OpenForm { answer, kind })
  }

  if @opened is some(opened) {
    <AnswerForm
      answer={opened.answer}
      review_id={review.id}
      party={review.parties.of(opened.kind)}
      on.close={@opened = none}
    />
  } else if review.may_reply or review.may_dispute {
    <div class="row">
      if review.may_reply {
        <button class="ghost small" on.click={open(:reply)}>
          <Icon name={icons.reply}/>{translate("Reply")}
        </button>
      }
      if review.may_dispute {
        <button class="ghost small" on.click={open(:dispute)}>
          <Icon name={icons.flag}/>{translate("Dispute")}
        </button>
      }
    </div>
  }
}

// Once there's a ruling, these no longer say who is charged, so they lose their party's color.
view Ticks(review: Review) {
  if review.ruling is not none {
    <div class="row ticks">
      <small class="muted">
        {
          if review.complaints.is_empty() {
            translate("The buyer ticked nothing.")
          } else {
            translate("The buyer ticked:")
          }
        }
      </small>
      for complaint in review.complaints {
        <span class="badge complaint">{words(complaint.wording)}</span>
      }
    </div>
  } else if not review.complaints.is_empty() {
    <div class="row">
      for complaint in review.complaints {
        <span class="badge complaint kind-{complaint.charged_to.name}">
          <KindIcon kind={complaint.charged_to}/>{words(complaint.wording)}
        </span>
      }
    </div>
  }
}

view ItemHiding(review: Review) {
  <div class="row">
    if review.is_item_hidden {
      <small class="muted">{translate("Staff have hidden this item.")}</small>
    }
    <button
      class="link small"
      on.click={await Server.reviews.set_item_hidden(review.id, not review.is_item_hidden)}
    >
      {
        if review.is_item_hidden {
          translate("Show the item again")
        } else {
          translate("Hide this item")
        }
      }
    </button>
  </div>
}

view CommentView(review: Review) {
  if not review.comment.is_blank() { <p class="words">{review.comment}</p> }
  if review.is_comment_hidden or review.may_hide_comment {
    <div class="row">
      if review.is_comment_hidden {
        <small class="muted">
          {
            if review.is_struck_out {
              translate("Staff have hidden this comment.")
            } else {
              translate("Staff have hidden this comment. Its stars still count.")
            }
          }
        </small>
      }
      if review.may_hide_comment {
        <button
          class="link small"
          on.click={await Server.reviews.set_hidden(review.id, not review.is_comment_hidden)}
        >
          {
            if review.is_comment_hidden {
              translate("Show it again")
            } else {
              translate("Hide this comment")
            }
          }
        </button>
      }
    </div>
  }
}
