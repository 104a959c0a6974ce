// What the server saves, and the rules that it follows. Rows are held in memory, and each change is
// synced to a log on disk before the reply is sent.
import server/members
import server/private_rows { Private }
import server/saved_state
import server/store
import ../share/charging { Stars }
import ../share/party_kinds { PartyKind, Trio }
import ../share/wording { Wording }
import ./mailbox { Mailbox }
import ./roles { Role }

// A form shows the message that follows each `where`.
pub type Name = Text
  where not it.is_blank() and it.char_count() <= 100, "Enter a name of up to 100 characters."

pub type Town = Text where it.char_count() <= 100, "Keep the town to 100 characters."

pub type Item = Text
  where not it.is_blank() and it.char_count() <= 120, "Say what was sold, in up to 120 characters."

pub type Comment = Text where it.char_count() <= 600, "Keep the comment to 600 characters."

pub type ReplyText = Text
  where not it.is_blank() and it.char_count() <= 600, "Write a reply of up to 600 characters."

pub data Party { kind: PartyKind, name: Name, town: Town, is_paused: Bool = false }

// A kind of problem that buyers can tick, until it's retired.
pub data Problem { wording: Wording, charged_to: PartyKind, is_retired: Bool = false }

// `was` is none if the problem was added.
pub data ListChange { at: Moment, staff_id: Text, was: Problem?, became: Problem }

// `parties` has their ids.
pub data Sale { item: Item, parties: Trio<Text>, buyer: Mailbox, recorded_at: Moment }

pub data SaleIndexes { reseller: store.Index<Text>, buyer: store.Index<Mailbox> }

pub SaleIndexes is store.Indexes<Text, Sale> {
  fn add_keys(edit self, _id: Text, sale: Sale) {
    @reseller.add(sale.parties.reseller)
    @buyer.add(sale.buyer)
  }
}

pub type Canceler = buyer | reseller | staff

pub data Contact { name: Name, email: Text }

// A ticked problem, as the list had it at the time.
pub data Complaint { problem_id: Text, wording: Wording, charged_to: PartyKind }

// It has its own copy of the sale's `parties`, so that it can be indexed by them.
pub data Review {
  parties: Trio<Text>,
  stars: Stars,
  complaints: List<Complaint>,
  comment: Comment,
  written_at: Moment,
}

pub fn Review.stars_for(self, party: PartyKind) -> Stars? {
  spec is_charged = any complaint in @complaints { complaint.charged_to == party }
  claim if is_charged or @complaints.size == 0 { result == some(@stars) } else { result is none }

  charging.stars_for(party, @stars, @complaints.map(complaint => complaint.charged_to))
}

// The brief's rule, for proofs: a party is owed a review of its sale if it answers for a ticked
// problem, or if nothing was ticked.
pub spec fn Review.is_owed_to(self, party_id: Text) -> Bool {
  any kind: PartyKind {
    @parties.of(kind) == party_id
      and (@complaints.size == 0 or any it in @complaints { it.charged_to == kind })
  }
}

// Each key begins with the id of one of the review's three parties.
pub data ReviewIndexes {
  received: store.Index<(Text, Int)>,  // with the stars, if the party received them
  spared: store.Index<(Text, Int)>,  // with the stars, if it didn't
  timeline: store.Index<(Text, Bool, Moment)>,  // with whether it did, and the review's time
  complaints: store.Index<(Text, Text, Int)>,  // with a problem's id, and the kind that was charged
}

pub ReviewIndexes is store.Indexes<Text, Review> {
  fn add_keys(edit self, _id: Text, review: Review) {
    claim every key: (Text, Int) {
      @received.has(key)
        == (old @received.has(key) or (key.1 == review.stars and review.is_owed_to(key.0)))
    }

    @add_party(review, :maker)
    @add_party(review, :reseller)
    @add_party(review, :courier)
  }
}

fn ReviewIndexes.add_party(edit self, review: Review, kind: PartyKind) {
  claim every key: (Text, Int) {
    @received.has(key)
      == (old @received.has(key)
        or (key.0 == review.parties.of(kind) and review.stars_for(kind) == key.1))
  }

  party_id = review.parties.of(kind)
  if review.stars_for(kind) is some(stars) {
    @received.add((party_id, stars))
  } else {
    @spared.add((party_id, review.stars))
  }

  @timeline.add((party_id, review.stars_for(kind) is not none, review.written_at))
  for it in review.complaints {
    @complaints.add((party_id, it.problem_id, Int(it.charged_to)))
  }
}

pub data Reply { text: ReplyText, written_at: Moment }

pub type State {
  // By user id. Show these to others, and not email addresses.
  pub names: store.Table<Text, Name> = store.Table(),
  pub mailboxes: store.Table<Text, Mailbox> = store.Table(),  // by user id
  pub parties: store.Table<Text, Party> = store.Table(),      // by id
  // The id of the party that each person works for, by user id.
  pub workplaces: store.Table<Text, Text> = store.Table(),
  pub problems: store.Table<Text, Problem> = store.Table(),                         // by id
  pub list_history: store.Table<Text, ListChange> = store.Table(),                  // oldest first
  pub sales: store.Table<Text, Sale, store.InMemory, SaleIndexes> = store.Table(),  // by id
  // Each sale's buyer, by the sale's id. A row's owner is the reseller.
  pub contacts: store.Table<Text, Private<Contact>> = store.Table(),
  // by the sale's id
  pub cancellations: store.Table<Text, Canceler> = store.Table(),  // by the sale's id
  pub reviews: store.Table<Text, Review, store.InMemory, ReviewIndexes> = store.Table(),
  // by the sale's id and the party's
  pub replies: store.Table<(Text, Text), Reply> = store.Table(),
  // Who hid each comment that's hidden, by the sale's id.
  pub hidden_comments: store.Table<Text, Text> = store.Table(),
}

// Returns what ticking this problem would put in a review now, or none if it can't be ticked.
pub fn State.complaint_about(self, problem_id: Str) -> Complaint? {
  Problem { wording, charged_to, is_retired } = try @problems.get(problem_id)
  if is_retired { none } else { Complaint { problem_id, wording, charged_to } }
}

// Returns whether this party can be put on a new sale as its `kind`.
pub fn State.is_active(self, party_id: Str, kind: PartyKind) -> Bool {
  // The rules and the mutations both call this, so only this claim would notice a mistake in it.
  claim result
    == (@parties.row(party_id)?.kind == kind and @parties.row(party_id)?.is_paused == false)

  @parties.get(party_id) is some(party) and party.kind == kind and not party.is_paused
}

pub State is store.Tables

pub const database = saved_state.Database<State>.new()

// Users sign in with an email address that they've shown is theirs. Their session is in a cookie.
pub const store_options: saved_state.Options = saved_state.Options {
  members: members.Options {
    token_transport: :cookie,
    names: :confirmed_emails,
    // So that an admin who leaves can be removed by another. Any admin can then demote or disable
    // the rest, so say that in your README.
    top_role: Role.admin.rank(),
  },
}

pub State is saved_state.Stored {
  keeps_members = true
  keeps_jobs = true
  staff_role = Role.staff.rank()  // The lowest rank for an export that takes `Staff`.

  // This runs after every change, whichever mutation, job or sign-up made it. If a rule is broken,
  // nothing is saved. Each `proved require` has `stet prove` show that no change breaks that rule.
  fn rules(before: State, after: State, edit tx: saved_state.Tx) {
    // A new table won't compile until it's listed here.
    State {
      names,
      mailboxes,
      parties,
      workplaces,
      problems,
      list_history,
      sales,
      contacts,
      cancellations,
      reviews,
      replies,
      hidden_comments,
    } = after

    is_staff = tx.role >= Role.staff.rank()

    only_own_name = names.all_changes(before.names, (member_id, _, _) => member_id == tx.user_id)
    tx.guard_rule("only staff can set someone else's name", only_own_name or is_staff)

    are_own_mailboxes = mailboxes.all_changes(before.mailboxes, (member_id, _, saved) => {
      saved == tx.members.get(member_id).map(member => mailbox.of(member.name))
    })

    tx.guard_rule("an account's mailbox is the one that it signs in with", are_own_mailboxes)

    kept_parties = tx.keeps_rule(
      "only staff change the parties",
      parties.all_changes(before.parties, (_, _, _) => is_staff),
    )
    proved require kept_parties

    kinds_are_fixed = parties.all_changes(before.parties, (_, old_party, new_party) => {
      old_party is none or old_party?.kind == new_party?.kind
    })

    kept_kinds = tx.keeps_rule("a party is never removed, and keeps its kind", kinds_are_fixed)
    proved require kept_kinds

    kept_workplaces = tx.keeps_rule(
      "only staff say who works for whom",
      workplaces.all_changes(before.workplaces, (_, _, _) => is_staff),
    )
    proved require kept_workplaces

    kept_list = tx.keeps_rule(
      "only staff change the list of problems",
      problems.all_changes(before.problems, (_, _, _) => is_staff),
    )
    proved require kept_list

    kept_history = tx.keeps_rule(
      "the list's history is never rewritten",
      list_history.all_old_rows(before.list_history, _ => false),
    )
    proved require kept_history

    kept_sellers = tx.keeps_rule(
      "only a reseller's own people record its sales",
      sales.all_new_values(
        before.sales,
        sale => sale.parties.reseller,
        id => before.workplaces.get(tx.user_id) == id,
      ),
    )
    proved require kept_sellers

    have_all_three = sales.all_new_values(
      before.sales,
      sale => sale.parties,
      ids => {
        before.is_active(ids.maker, :maker)
          and before.is_active(ids.reseller, :reseller)
          and before.is_active(ids.courier, :courier)
      },
    )
    kept_all_three = tx.keeps_rule("a new sale has an active party of each kind", have_all_three)
    proved require kept_all_three

    kept_sales = tx.keeps_rule(
      "a sale is never removed or rewritten",
      sales.all_old_rows(before.sales, _ => false)
        and contacts.all_old_rows(before.contacts, _ => false),
    )
    proved require kept_sales

    are_by_buyers = reviews.all_changes(before.reviews, (id, _, _) => {
      before.sales.get(id) is some(sale) and before.mailboxes.get(tx.user_id) == sale.buyer
    })

    kept_buyers = tx.keeps_rule("only the named buyer reviews a sale", are_by_buyers)
    proved require kept_buyers

    // A review is saved under its sale's id, so a second one would have to replace the first.
    kept_once = tx.keeps_rule(
      "a sale is reviewed once, and for good",
      reviews.all_old_rows(before.reviews, _ => false),
    )
    proved require kept_once

    rate_own_sale = reviews.all_changes(
      before.reviews,
      (id, _, review) => review?.parties == sales.get(id)?.parties,
    )
    kept_own_sale = tx.keeps_rule("a review rates the parties of its own sale", rate_own_sale)
    proved require kept_own_sale

    follow_list = reviews.all_new_values(
      before.reviews,
      review => review.complaints,
      complaints => {
        complaints.all(
          it => before.problems.get(it.problem_id)
            == Problem { wording: it.wording, charged_to: it.charged_to, is_retired: false }
        )
      },
    )
    kept_charges = tx.keeps_rule("each problem is charged as the list says", follow_list)
    proved require kept_charges

    are_by_outsiders = reviews.all_new_values(
      before.reviews,
      review => review.parties,
      ids => {
        own = before.workplaces.get(tx.user_id)
        own != ids.maker and own != ids.reseller and own != ids.courier
      },
    )
    kept_outsiders = tx.keeps_rule("nobody reviews the party that they work for", are_by_outsiders)
    proved require kept_outsiders

    never_both = reviews.all_changes(before.reviews, (id, _, _) => not cancellations.has(id))
      and cancellations.all_changes(
        before.cancellations,
        (id, was, _) => was is none and not reviews.has(id),
      )
    kept_apart = tx.keeps_rule("a canceled sale stays canceled, and has no review", never_both)
    proved require kept_apart

    may_cancel = cancellations.all_changes(before.cancellations, (id, _, _) => {
      sale = before.sales.get(id) else return false
      is_seller = before.workplaces.get(tx.user_id) == sale.parties.reseller
      is_staff
        or before.mailboxes.get(tx.user_id) == sale.buyer
        or (is_seller and tx.now < sale.recorded_at + 24h)
    })

    kept_cancelers = tx.keeps_rule(
      "only the buyer, staff, or the reseller within a day, cancel a sale",
      may_cancel,
    )
    proved require kept_cancelers

    are_own_replies = replies.all_changes(before.replies, (key, _, reply) => {
      before.workplaces.get(tx.user_id) == key.1 or (is_staff and reply is none)
    })

    kept_replies = tx.keeps_rule("only a party's own people reply in its name", are_own_replies)
    proved require kept_replies

    kept_hiding = tx.keeps_rule(
      "only staff hide a comment",
      hidden_comments.all_changes(before.hidden_comments, (_, _, _) => is_staff),
    )
    proved require kept_hiding
  }
}
