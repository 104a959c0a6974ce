// The staff's form for a ruling, which shows who would receive the stars as they fill it in.
import editing { Draft }
import messages { translate }
import ../../share/charging { Stars }
import ../../share/party_kinds { PartyKind }
import ../../share/wording { Wording }
import ../../src/problems { Problem }
import ../../src/reviews { Review, Verdict }
import ../../src/rulings { Case, Charge, Decision, Note }
import ./dispute_parts { DisputeView }
import ./kinds { KindOptions }
import ./language { words }
import ./ruling_parts { RulingView }
import ./sale_parts { Received, SaleParties }
import ./stopping

table Say                | text: Literal? {
  charged_to(name: Text) | `Who is charged with “{name}”`
  retired(name: Text)    | `{name} (retired)`
}

Say is translated

data Choice { key problem_id: Text, wording: Wording, is_ticked: Bool, charged_to: PartyKind }

// There's a choice for each problem that the review may be given.
data Entries { verdict: Verdict?, choices: List<Choice> }

// The present charges are ticked, and every other problem is under the list's party.
fn first_entries(case: Case) -> Entries {
  charges = if case.review.ruling is some(ruling) {
    ruling.charges else []
  } else {
    case.review.complaints
  }

  choices = case.problems.map(problem => {
    present = charges.first_where(it => it.problem_id == problem.id)
    Choice {
      problem_id: problem.id,
      wording: problem.details.wording,
      is_ticked: present is not none,
      charged_to: present?.charged_to else problem.details.charged_to,
    }
  })

  Entries { verdict: none, choices }
}

fn decision_of(entries: Entries) -> Decision? {
  ticked = entries.choices.filter(it => it.is_ticked)
  match try entries.verdict {
    :stand => :stand
    :charge =>
      :charge(ticked.map(it => Charge { problem_id: it.problem_id, charged_to: it.charged_to }))
    :strike => :strike
  }
}

pub view RulingForm(case: Case, on.save) {
  // allow(unchecked-edit): only a ruling changes the charges, and `stop` catches a new one.
  var draft = Draft.of(first_entries(case))

  // Its version is the form's key, so that entries aren't put back into a case that has moved on.
  var opened = copy case
  live stop = stopping.once_on_change(case.version)

  action send(entries: Entries, note: Note) {
    skip if running

    decision = decision_of(entries) else panic("the verdict's field is required")
    await Server.rulings.rule(@stop.seen, decision, note) catch error {
      @stop.note_refusal(error)
      fail error
    }

    await on.save()
  }

  <form class="card" edits={edit @draft} key={@opened.version} on.submit={send(form)}>
    <fieldset class="verdicts" name="verdict">
      <legend>{translate("Your ruling")}</legend>
      for verdict in Verdict.all {
        <label>
          <input
            type="radio"
            name="verdict"
            value={verdict}
            required
            checked={edit @draft.verdict}
          />
          {label_of(verdict)}
        </label>
      }
    </fieldset>
    if @draft.verdict.value() == Verdict.charge {
      <fieldset class="choices">
        <legend>{translate("What went wrong, and who is charged")}</legend>
        for i, choice in @draft.choices {
          <ChoiceRow offered={case.problems} choice={edit @draft.choices[i]}/>
        }
      </fieldset>
    }
    if @draft.value() is some(entries) and decision_of(entries) is some(decision) {
      <div class="stack preview" aria-live="polite">
        <h2>{translate("Who would receive the stars")}</h2>
        <SaleParties parties={case.review.parties}>
          view outcome(kind) {
            <Received stars={stars_after(case.review, decision, kind)}/>
          }
        </SaleParties>
      </div>
    }
    <div>
      <label>
        {translate("Your note, which every member can read")}
        <textarea name="note" rows="2" required></textarea>
      </label>
    </div>
    if case.version != @opened.version { <News opened={@opened} case={case}/> }
    <footer><button class="primary">{translate("Send the ruling")}</button></footer>
  </form>
}

fn label_of(verdict: Verdict) -> Text {
  match verdict {
    :stand => translate("Let it stand")
    :charge => translate("Charge it afresh")
    :strike => translate("Strike it out")
  }
}

fn stars_after(review: Review, decision: Decision, kind: PartyKind) -> Stars? {
  match decision {
    :stand => review.received.of(kind)
    :charge(charges) => charging.stars_for(kind, review.stars, charges.map(it => it.charged_to))
    :strike => none
  }
}

// A problem that's ticked and then retired stays in the draft, though it's no longer offered. It
// has to be drawn, so that it can be unticked.
view ChoiceRow(offered: [Problem], edit choice: Draft<Choice>) {
  live listed = @choice.wording.value().map(it => words(it)) else ""
  live is_current = offered.any(it => it.id == @choice.problem_id.value() and not it.is_retired)
  live name = if @is_current { @listed } else { say(:retired(@listed)) }

  <div class="choice">
    <label><input type="checkbox" checked={edit @choice.is_ticked}/>{@name}</label>
    if @choice.is_ticked.value() == true {
      <select aria-label={say(:charged_to(@name))} value={edit @choice.charged_to}>
        <KindOptions/>
      </select>
    }
  </div>
}

view News(opened: Case, case: Case) {
  <div class="stack news" role="status">
    <h2>{translate("New since you opened this form")}</h2>
    for dispute in case.review.disputes
        if not opened.review.disputes.any(it => it.kind == dispute.kind) {
      <DisputeView dispute={dispute} party={case.review.parties.of(dispute.kind)}/>
    }
    for signed in case.rulings if signed.id > (opened.version.ruling_id else "") {
      <RulingView ruling={signed.ruling} parties={case.review.parties} by={signed.staff_name}/>
    }
  </div>
}
