// Who answers for each kind of problem. Everyone reads it here, and staff change it.
import calls
import icons { Icon }
import messages { translate }
import widgets/relative_time { RelativeTime }
import ../../share/party_kinds { PartyKind }
import ../../src/account
import ../../src/problems { Event, HistoryPage, Problem, ProblemDetails }
import ./kinds { KindTile }
import ./language { words }
import ./layout { Shell }
import ./paging { PageButtons }
import ./problem_forms { EditProblemDialog, NewProblemDialog }

table Say                                  | text: Literal? {
  edit_problem(name: Text)                 | `Edit {name}`
  retire(name: Text)                       | `Retire {name}`
  restore(name: Text)                      | `Restore {name}`
  added(name: Text, kind: Text)            | `“{name}” was added under {kind}.`
  moved(name: Text, was: Text, kind: Text) | `“{name}” moved from {was} to {kind}.`
  reworded(was: Text, name: Text)          | `“{was}” was reworded as “{name}”.`
  retired(name: Text)                      | `“{name}” was retired.`
  restored(name: Text)                     | `“{name}” was restored.`
}

Say is translated

view ProblemsScreen(edit after: Text = "") at "/problems" in Shell {
  live me = await Server.account.me()
  live listed = await Server.problems.list()
  live history = await Server.problems.history(@after)
  live retired = @listed.filter(problem => problem.is_retired)
  var is_adding = false

  <title>{translate("Who answers for what")}</title>
  <header>
    <hgroup>
      <h1>{translate("Who answers for what")}</h1>
      <p>
        {translate(
          "When a buyer ticks a problem, their stars go only to the partner who answers for it."
        )}
      </p>
    </hgroup>
    if @me.is_staff {
      <button class="primary" on.click={@is_adding = true}>
        <Icon name={icons.plus}/>{translate("Add a problem")}
      </button>
    }
  </header>
  if @listed.is_empty() {
    <div class="empty">
      <p>{translate("The list is empty, so buyers have nothing to tick yet.")}</p>
      if @me.is_staff {
        <button on.click={await Server.problems.add_usual()}>
          {translate("Start with the usual problems")}
        </button>
      }
    </div>
  } else {
    <div class="thirds">
      for kind in PartyKind.all {
        <KindColumn kind={kind} listed={@listed} may_change={@me.is_staff}/>
      }
    </div>
    if @me.is_staff and not @retired.is_empty() {
      <section>
        <h2>{translate("Retired problems")}</h2>
        <ul class="list">
          for problem in @retired { <ProblemRow problem={problem} may_change={true}/> }
        </ul>
      </section>
    }
    <History page={@history} after={edit @after}/>
  }
  if @is_adding { <NewProblemDialog on.close={@is_adding = false}/> }
}

view KindColumn(kind: PartyKind, listed: [Problem], may_change: Bool) {
  live own = listed.filter(problem => problem.details.charged_to == kind and not problem.is_retired)

  <section class="card stack kind-{kind.name}">
    <h2 class="row"><KindTile kind={kind}/>{kinds.label(kind)}</h2>
    if @own.is_empty() {
      <p class="muted">{translate("Nothing is listed here.")}</p>
    }
    <ul class="list">
      for problem in @own { <ProblemRow problem={problem} may_change={may_change}/> }
    </ul>
  </section>
}

view ProblemRow(problem: Problem, may_change: Bool) {
  live name = words(problem.details.wording)
  live decision = calls.deciding_on(problem)
  var is_editing = false

  <li>
    <p>{@name}</p>
    if problem.is_retired {
      <button
        class="small"
        aria-label={say(:restore(@name))}
        on.click={await Server.problems.set_retired(@decision.seen, false)}
      >
        {translate("Restore")}
      </button>
    } else if may_change {
      <button
        class="ghost icon small"
        aria-label={say(:edit_problem(@name))}
        data-tip={say(:edit_problem(@name))}
        on.click={@is_editing = true}
      >
        <Icon name={icons.pencil}/>
      </button>
      <button
        class="ghost icon small"
        aria-label={say(:retire(@name))}
        data-tip={say(:retire(@name))}
        on.click={await Server.problems.set_retired(@decision.seen, true)}
      >
        <Icon name={icons.archive}/>
      </button>
    }
    if @is_editing {
      <EditProblemDialog problem={problem} on.close={@is_editing = false}/>
    }
  </li>
}

view History(page: HistoryPage, edit after: Text) {
  <section class="history">
    <h2 id="history-heading" tabindex="-1">
      {if @after == "" { translate("Latest changes") } else { translate("Earlier changes") }}
    </h2>
    <ul class="list">
      for entry in page.entries {
        <li>
          <div>
            for i, change in entry.events key i { <p>{describe(entry.problem, change)}</p> }
          </div>
          <small class="muted">
            "{entry.staff_name} · "<RelativeTime at={entry.at} is_past={true}/>
          </small>
        </li>
      }
    </ul>
    <PageButtons
      after={edit @after}
      next={page.next}
      heading_id="history-heading"
      first_label={translate("Newest changes")}
      next_label={translate("Older changes")}
    />
  </section>
}

fn describe(problem: ProblemDetails, change: Event) -> Text {
  (name, kind) = (words(problem.wording), kinds.label(problem.charged_to))
  match change {
    :added => say(:added(name, kind))
    :moved(was) => say(:moved(name, kinds.label(was), kind))
    :reworded(was, became) => say(:reworded(was, became))
    :retired => say(:retired(name))
    :restored => say(:restored(name))
  }
}
