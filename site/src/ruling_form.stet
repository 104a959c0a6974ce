// The staff's form for a ruling, which shows who would receive the stars as they fill it in.
import drafts
import editing { Draft }
import messages { translate }
import ../../share/charging { Stars }
import ../../share/party_kinds { PartyKind }
import ../../src/problems { Problem, ProblemDetails }
import ../../src/reviews { Complaint, Review, Verdict }
import ../../src/rulings { Case, Charge, Decision, Note, Version }
import ./dispute_parts { DisputeView }
import ./kinds { KindOptions }
import ./language { words }
import ./ruling_parts { RulingView }
import ./sale_parts { Received, SaleParties }
import ./stopping

table Say                | text: Literal? {
  charged_to(name: Text) | `Who is charged with “{name}”`
  retired(name: Text)    | `{name} (retired)`
}

Say is translated

// `ticked` has each problem's own party, so that nothing here follows the list or the review.
data Entries { verdict: Verdict?, ticked: List<Complaint>, note: Note }

fn present_charges(review: Review) -> List<Complaint> {
  if review.ruling is some(ruling) { ruling.charges else [] } else { review.complaints }
}

// Gives the problems in the list's order, which is that of their ids.
fn decision_of(verdict: Verdict, ticked: [Complaint]) -> Decision {
  charges = ticked.map(it => Charge { problem_id: it.problem_id, charged_to: it.charged_to })
  match verdict {
    :stand => :stand
    :charge => :charge(charges.sorted_by(it => it.problem_id[..]))
    :strike => :strike
  }
}

// Once another ruling or a dispute has come, an earlier draft is only quoted.
fn draft_name(version: Version) -> Text {
  "ruling {version.ruling_id else "none"} {version.dispute_count}"
}

pub view RulingForm(case: Case, on.save) {
  var draft =
    Draft<Entries>.blank().preset((edit it) => it.ticked.set(present_charges(case.review)))
  var opened = copy case
  live stop = stopping.once_on_change(case.version)

  fn send(entries: Entries) {
    verdict = entries.verdict else panic("the verdict's field is required")
    decision = decision_of(verdict, entries.ticked)
    await Server.rulings.rule(@stop.seen, decision, entries.note) catch error {
      @stop.note_refusal(error)
      fail error
    }
  }

  <form
    class="card"
    edits={edit @draft}
    key={case.review.id}
    on.submit={
      await send(form)
      form.reset()
      await on.save()
    }
  >
    <fieldset class="verdicts" name="verdict">
      <legend>{translate("Your ruling")}</legend>
      for verdict in Verdict.all {
        <label>
          <input
            type="radio"
            name="verdict"
            value={verdict}
            required
            checked={edit @draft.verdict}
          />
          {label_of(verdict)}
        </label>
      }
    </fieldset>
    if @draft.verdict.value() == Verdict.charge {
      <fieldset class="choices">
        <legend>{translate("What went wrong, and who is charged")}</legend>
        for problem in rows(case, @draft.ticked.value() else []) {
          <ChoiceRow problem={problem} review={case.review} ticked={edit @draft.ticked}/>
        }
      </fieldset>
    }
    if @draft.verdict.value() is some(verdict) and @draft.ticked.value() is some(ticked) {
      decision = decision_of(verdict, ticked)
      <div class="stack preview" aria-live="polite">
        <h2>{translate("Who would receive the stars")}</h2>
        <SaleParties parties={case.review.parties}>
          view outcome(kind) {
            <Received stars={stars_after(case.review, decision, kind)}/>
          }
        </SaleParties>
      </div>
    }
    <div>
      <label>
        {translate("Your note, which every member can read")}
        <textarea value={edit @draft.note} rows="2" required></textarea>
      </label>
    </div>
    if case.version != @opened.version { <News opened={@opened} case={case}/> }
    <drafts.Autosave name={draft_name(@opened.version)}/>
    <footer><button class="primary">{translate("Send the ruling")}</button></footer>
  </form>
}

fn label_of(verdict: Verdict) -> Text {
  match verdict {
    :stand => translate("Let it stand")
    :charge => translate("Charge it afresh")
    :strike => translate("Strike it out")
  }
}

fn stars_after(review: Review, decision: Decision, kind: PartyKind) -> Stars? {
  match decision {
    :stand => review.received.of(kind)
    :charge(charges) => charging.stars_for(kind, review.stars, charges.map(it => it.charged_to))
    :strike => none
  }
}

// A problem that's ticked and then retired stays in the draft, though it's no longer offered. It
// has to be drawn, so that it can be unticked.
fn rows(case: Case, ticked: [Complaint]) -> List<Problem> {
  gone = ticked.filter(charge => not case.problems.any(it => it.id == charge.problem_id))
  retired = gone.map(it => Problem {
    id: it.problem_id,
    details: ProblemDetails { wording: it.wording, charged_to: it.charged_to },
    is_retired: true,
  })

  (case.problems + retired).sorted_by(it => it.id[..])
}

// A tick starts with the party that's now charged with the problem, or else with the list's.
fn new_tick(problem: Problem, review: Review) -> Complaint {
  present = present_charges(review).first_where(it => it.problem_id == problem.id)?.charged_to
  ProblemDetails { wording, charged_to } = problem.details
  Complaint { problem_id: problem.id, wording, charged_to: present else charged_to }
}

view ChoiceRow(problem: Problem, review: Review, edit ticked: Draft<List<Complaint>>) {
  live listed = words(problem.details.wording)
  live name = if problem.is_retired { say(:retired(@listed)) } else { @listed }
  live position = @ticked.find_where(it => it.problem_id.value() == problem.id)

  fn toggle() {
    if @position is some(at) {
      _ = @ticked.remove(at)
    } else {
      @ticked.push(Draft.of(new_tick(problem, review)))
    }
  }

  <div class="choice">
    <label>
      <input type="checkbox" checked={@position is not none} on.change={toggle()}/>{@name}
    </label>
    if @position is some(at) {
      <select aria-label={say(:charged_to(@name))} value={edit @ticked[at].charged_to}>
        <KindOptions/>
      </select>
    }
  </div>
}

view News(opened: Case, case: Case) {
  <div class="stack news" role="status">
    <h2>{translate("New since you opened this form")}</h2>
    for dispute in case.review.disputes
        if not opened.review.disputes.any(it => it.kind == dispute.kind) {
      <DisputeView dispute={dispute} party={case.review.parties.of(dispute.kind)}/>
    }
    for signed in case.rulings if signed.id > (opened.version.ruling_id else "") {
      <RulingView ruling={signed.ruling} parties={case.review.parties} by={signed.staff_name}/>
    }
  </div>
}
