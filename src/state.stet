// What the server saves. Rows are held in memory, and each change is synced to a log on disk before
// the reply is sent.
part rules
part saved_review

import server/members
import server/private_rows { Private }
import server/saved_state { Tx }
import server/store
import ../share/charging { Stars }
import ../share/party_kinds { PartyKind, Trio }
import ../share/wording { Wording }
import ./mailbox { Mailbox }
import ./roles { Role }

// A form shows the message that follows each `where`.
pub type Name = Text
  where not it.is_blank() and it.char_count() <= 100, "Enter a name of up to 100 characters."

pub type Town = Text where it.char_count() <= 100, "Keep the town to 100 characters."

pub type Item = Text
  where not it.is_blank() and it.char_count() <= 120, "Say what was sold, in up to 120 characters."

pub type Comment = Text where it.char_count() <= 600, "Keep the comment to 600 characters."

pub type ReplyText = Text
  where not it.is_blank() and it.char_count() <= 600, "Write a reply of up to 600 characters."

pub type Reason = Text
  where not it.is_blank() and it.char_count() <= 600, "Give a reason of up to 600 characters."

pub type Note = Text
  where not it.is_blank() and it.char_count() <= 600, "Write a note of up to 600 characters."

pub data Party { kind: PartyKind, name: Name, town: Town, is_paused: Bool = false }

// A kind of problem that buyers can tick, until it's retired.
pub data Problem { wording: Wording, charged_to: PartyKind, is_retired: Bool = false }

// `was` is none if the problem was added. The first release's entries have no `problem_id`.
pub data ListChange {
  at: Moment,
  staff_id: Text,
  was: Problem?,
  became: Problem,
  problem_id: Text = "",
}

// `parties` has their ids.
pub data Sale { item: Item, parties: Trio<Text>, buyer: Mailbox, recorded_at: Moment }

pub data SaleIndexes { reseller: store.Index<Text>, buyer: store.Index<Mailbox> }

pub SaleIndexes is store.Indexes<Text, Sale> {
  fn add_keys(edit self, _id: Text, sale: Sale) {
    @reseller.add(sale.parties.reseller)
    @buyer.add(sale.buyer)
  }
}

pub type Canceler = buyer | reseller | staff

pub data Contact { name: Name, email: Text }

pub data Reply { text: ReplyText, written_at: Moment }

// The reason's owner is the party in whose name `user_id` wrote it.
pub data Dispute { reason: Private<Reason>, user_id: Text, written_at: Moment }

// The parties whose disputes of one review are open, and when the first of those came.
pub data Waiting { since: Moment, party_ids: List<Text> }

pub data WaitingIndexes { since: store.Index<Moment> }

pub WaitingIndexes is store.Indexes<Text, Waiting> {
  fn add_keys(edit self, _id: Text, waiting: Waiting) { @since.add(waiting.since) }
}

pub type State {
  // By user id. Other members are shown these, and never email addresses.
  pub names: store.Table<Text, Name> = store.Table(),
  pub mailboxes: store.Table<Text, Mailbox> = store.Table(),  // by user id
  pub parties: store.Table<Text, Party> = store.Table(),      // by id
  // The id of the party that each person works for, by user id.
  pub workplaces: store.Table<Text, Text> = store.Table(),
  pub problems: store.Table<Text, Problem> = store.Table(),                         // by id
  pub list_history: store.Table<Text, ListChange> = store.Table(),                  // oldest first
  pub sales: store.Table<Text, Sale, store.InMemory, SaleIndexes> = store.Table(),  // by id
  // Each sale's buyer, by the sale's id. A row's owner is the reseller.
  pub contacts: store.Table<Text, Private<Contact>> = store.Table(),
  pub cancellations: store.Table<Text, Canceler> = store.Table(),  // by the sale's id
  // by the sale's id
  pub reviews: store.Table<Text, Review, store.InMemory, ReviewIndexes> = store.Table(),
  // by the sale's id and the party's
  pub replies: store.Table<(Text, Text), Reply> = store.Table(),
  // Who hid each comment that's hidden, by the sale's id.
  pub hidden_comments: store.Table<Text, Text> = store.Table(),
  // Who hid each review's item that's hidden, by the sale's id.
  pub hidden_items: store.Table<Text, Text> = store.Table(),
  // Each ruling that a later one has replaced, by the sale's id and its own.
  pub earlier_rulings: store.Table<(Text, Text), Ruling> = store.Table(),
  // by the sale's id and the party's
  pub disputes: store.Table<(Text, Text), Dispute> = store.Table(),
  // Each review that has open disputes, by the sale's id.
  pub waiting: store.Table<Text, Waiting, store.InMemory, WaitingIndexes> = store.Table(),
}

// Returns what ticking this problem would put in a review now, or none if it can't be ticked.
pub fn State.complaint_about(self, problem_id: Str) -> Complaint? {
  Problem { wording, charged_to, is_retired } = try @problems.get(problem_id)
  if is_retired { none } else { Complaint { problem_id, wording, charged_to } }
}

// Returns whether this party can be put on a new sale as its `kind`.
pub fn State.is_active(self, party_id: Str, kind: PartyKind) -> Bool {
  // The rules and the mutations both call this, so only this claim would notice a mistake in it.
  claim result
    == (@parties.row(party_id)?.kind == kind and @parties.row(party_id)?.is_paused == false)

  @parties.get(party_id) is some(party) and party.kind == kind and not party.is_paused
}

// A party that had two parts in one sale could both receive a review and be spared it.
pub spec fn State.has_distinct_parties(self) -> Bool {
  (every id: Text {
    if @sales.row(id) is some(sale) { are_distinct(sale.parties) }
  })
    and every id: Text {
      if @reviews.row(id) is some(review) { are_distinct(review.parties) }
    }
}

pub proof fn starts_with_distinct_parties() { claim State {}.has_distinct_parties() }

fn are_distinct(ids: Trio<Text>) -> Bool {
  ids.maker != ids.reseller and ids.maker != ids.courier and ids.reseller != ids.courier
}

pub State is store.Tables

pub const database = saved_state.Database<State>.new()

// Users sign in with an email address that they've shown is theirs. Their session is in a cookie.
pub const store_options: saved_state.Options = saved_state.Options {
  members: members.Options {
    token_transport: :cookie,
    names: :confirmed_emails,
    // So that an admin who leaves can be removed by another. Any admin can then demote or disable
    // the rest.
    top_role: Role.admin.rank(),
  },
}

pub State is saved_state.Stored {
  keeps_members = true
  keeps_jobs = true
  staff_role = Role.staff.rank()  // The lowest rank for an export that takes `Staff`.

  // This runs after every change, whichever mutation, job or sign-up made it. If a rule is broken,
  // nothing is saved. Each `proved require` has `stet prove` show that no change breaks that rule,
  // and has to be in this function.
  fn rules(before: State, after: State, edit tx: Tx) {
    kept_buyers =
      tx.keeps_rule("only the named buyer reviews a sale", reviewed_by_buyers(before, after, tx))
    proved require kept_buyers

    kept_once = tx.keeps_rule("a sale is reviewed once, and for good", reviews_stay(before, after))
    proved require kept_once

    kept_outsiders = tx.keeps_rule(
      "nobody reviews the party that they work for",
      reviewed_by_outsiders(before, after, tx),
    )
    proved require kept_outsiders

    kept_own_sale = tx.keeps_rule(
      "a review rates the parties of its own sale",
      reviews_match_sales(before, after),
    )
    proved require kept_own_sale

    kept_charges =
      tx.keeps_rule("each problem is charged as the list says", reviews_follow_list(before, after))
    proved require kept_charges

    kept_rulers =
      tx.keeps_rule("only staff rule, in their own name", staff_make_rulings(before, after, tx))
    proved require kept_rulers

    kept_neutral = tx.keeps_rule(
      "nobody rules on a review in which they have a part",
      ruled_by_outsiders(before, after, tx),
    )
    proved require kept_neutral

    kept_verdicts = tx.keeps_rule(
      "a ruling leaves its review as its verdict says",
      rulings_follow_verdicts(before, after),
    )
    proved require kept_verdicts

    kept_rulings =
      tx.keeps_rule("a ruling is never changed or removed", rulings_stay(before, after))
    proved require kept_rulings

    kept_disputes =
      tx.keeps_rule("a dispute is never changed or removed", disputes_stay(before, after))
    proved require kept_disputes

    kept_disputers = tx.keeps_rule(
      "only the people of a party that receives the stars dispute, in its name",
      disputes_are_own(before, after, tx),
    )
    proved require kept_disputers

    kept_waiting = tx.keeps_rule(
      "a dispute is open until the next ruling",
      disputes_wait_for_rulings(before, after, tx),
    )
    proved require kept_waiting

    kept_replies = tx.keeps_rule(
      "only a party's own people reply in its name",
      replies_are_own(before, after, tx),
    )
    proved require kept_replies

    kept_repliers = tx.keeps_rule(
      "a party only replies to a review whose stars it received",
      replies_follow_stars(before, after),
    )
    proved require kept_repliers

    kept_sellers = tx.keeps_rule(
      "only a reseller's own people record its sales",
      sales_are_own(before, after, tx),
    )
    proved require kept_sellers

    kept_all_three = tx.keeps_rule(
      "a new sale has an active party of each kind",
      sales_have_all_three(before, after),
    )
    proved require kept_all_three

    kept_sales = tx.keeps_rule("a sale is never removed or rewritten", sales_stay(before, after))
    proved require kept_sales

    kept_dates =
      tx.keeps_rule("a sale is dated when it's recorded", sales_are_dated_now(before, after, tx))
    proved require kept_dates

    kept_contacts = tx.keeps_rule(
      "a sale has its own buyer's details, which belong to its reseller",
      contacts_match_sales(before, after),
    )
    proved require kept_contacts

    kept_canceled = tx.keeps_rule(
      "a canceled sale stays canceled, and has no review",
      canceling_is_final(before, after),
    )
    proved require kept_canceled

    kept_cancelers = tx.keeps_rule(
      "only the buyer, staff, or the reseller within 15 minutes, cancel a sale, in their own name",
      canceled_by_right(before, after, tx),
    )
    proved require kept_cancelers

    kept_list =
      tx.keeps_rule("only staff change the list of problems", staff_keep_list(before, after, tx))
    proved require kept_list

    kept_problems = tx.keeps_rule("a problem is never removed", problems_stay(before, after))
    proved require kept_problems

    kept_history =
      tx.keeps_rule("the list's history is never rewritten", history_stays(before, after))
    proved require kept_history

    kept_complete =
      tx.keeps_rule("each change to the list is in its history", history_is_complete(before, after))
    proved require kept_complete

    kept_true = tx.keeps_rule(
      "the history says what changed, who changed it and when",
      history_is_true(before, after, tx),
    )
    proved require kept_true

    kept_parties =
      tx.keeps_rule("only staff change the parties", staff_keep_parties(before, after, tx))
    proved require kept_parties

    kept_kinds =
      tx.keeps_rule("a party is never removed, and keeps its kind", kinds_stay(before, after))
    proved require kept_kinds

    kept_workplaces =
      tx.keeps_rule("only staff say who works for whom", staff_keep_workplaces(before, after, tx))
    proved require kept_workplaces

    kept_impartial =
      tx.keeps_rule("staff are never given a party", staff_get_no_party(before, after, tx))
    proved require kept_impartial

    kept_hiding = tx.keeps_rule(
      "only staff hide a comment, in their own name",
      staff_hide_comments(before, after, tx),
    )
    proved require kept_hiding

    kept_items = tx.keeps_rule(
      "only staff hide an item, in their own name",
      staff_hide_items(before, after, tx),
    )
    proved require kept_items

    // A proof doesn't know which roles a change has set, so this one is only guarded.
    tx.guard_rule("a party's worker is never made staff", workers_get_no_role(after, tx))

    tx.guard_rule("only staff can set someone else's name", names_are_own(before, after, tx))

    tx.guard_rule(
      "an account's mailbox is the one that it signs in with",
      mailboxes_are_own(before, after, tx),
    )

    // The rules above make this so, and the proofs in rating_proofs.stet rest on it.
    if not tx.skips_proof {
      proved require if before.has_distinct_parties() { after.has_distinct_parties() }
    }
  }
}
