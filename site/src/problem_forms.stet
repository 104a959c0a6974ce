// The staff's forms for a kind of problem.
import editing { Draft }
import messages { translate }
import widgets/dialog
import ../../src/problems { Problem, ProblemDetails }
import ./form_parts { Field, FormButtons }
import ./kinds { KindOptions }

pub view NewProblemDialog(on.close) {
  var draft = Draft<ProblemDetails>.blank()

  <dialog.Dialog aria-label={translate("New problem")} on.close={on.close()}>
    <form
      edits={edit @draft}
      key={1}
      on.submit={
        await Server.problems.add(form)
        on.close()
      }
    >
      <h2>{translate("New problem")}</h2>
      <ProblemFields draft={edit @draft}/>
      <FormButtons on.cancel={on.close()}/>
    </form>
  </dialog.Dialog>
}

pub view EditProblemDialog(problem: Problem, on.close) {
  var draft = Draft.of(problem.details)

  <dialog.Dialog aria-label={translate("Edit this problem")} on.close={on.close()}>
    <form
      edits={edit @draft}
      key={problem.id}
      on.submit={
        await Server.problems.update(problem.id, form)
        on.close()
      }
    >
      <h2>{translate("Edit this problem")}</h2>
      <ProblemFields draft={edit @draft}/>
      <p class="muted">{translate("Reviews that have been written stay charged as they are.")}</p>
      <FormButtons on.cancel={on.close()}/>
    </form>
  </dialog.Dialog>
}

view ProblemFields(edit draft: Draft<ProblemDetails>) {
  <Field label={translate("In English")} value={edit @draft.wording.english} required autofocus/>
  <Field label={translate("In Indonesian")} value={edit @draft.wording.indonesian} required/>
  <label>
    {translate("Who answers for it")}
    <select value={edit @draft.charged_to} required>
      <option value="">{translate("Choose…")}</option>
      <KindOptions/>
    </select>
  </label>
}
