// Leads the staff through setting up a new server.
import messages { translate }
import ../../src/setup

pub view SetupSteps() {
  live left = Server.setup.steps_left()

  steps = @left else return

  if steps.is_empty() { return }
  <section class="card stack setup">
    <h2>{translate("Before the first sale")}</h2>
    <ol>
      for step in steps {
        <li>
          match step {
            :list_problems => <a href="/problems">
              {translate("List the problems that buyers can tick.")}
            </a>
            :add_parties => <span>
              {translate("Add a maker, a reseller and a courier on this page.")}
            </span>
            :invite_reseller => <a href="/people">
              {translate("Invite someone who works for a reseller.")}
            </a>
          }
        </li>
      }
    </ol>
  </section>
}
