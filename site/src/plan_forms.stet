// The form that a guest fills in before they travel. The device doesn't keep what's typed in it,
// or a reload could show that again once it's sealed.
import editing { Draft }
import icons { Icon }
import router
import widgets/dialog
import widgets/toasts
import ../../src/plans { AgentChoice, Plan }
import ./answer_fields { AnswerFields }
import ./layout { Field }
import ./seal { Sealable }

// This starts over at an arrival, since its answers may have been saved without the page hearing
// so.
pub view NewPlanForm(agents: List<AgentChoice>, arrivals: Int) {
  var draft = Draft<Plan>.blank()

  <form
    edits={edit @draft}
    key={arrivals}
    data-never-store=""
    on.submit={
      _ = await Server.plans.start(form)
      toasts.show(saved_message, kind: :success)
      router.push("/")
    }
  >
    <PlanFields plan={edit @draft} agents={agents} arrivals={arrivals}/>
    <footer><button class="primary">"Save my expectations"</button></footer>
  </form>
}

pub view PlanEditor(
  id: Text,
  plan: Plan,
  agents: List<AgentChoice>,
  arrivals: Int,
  on.cancel_trip,
) {
  var draft = Draft.of(plan)

  fn cancel() {
    if await is_sure_to_cancel() {
      on.cancel_trip()
      await Server.plans.cancel(id)
    }
  }

  <form
    edits={edit @draft}
    key={id}
    data-never-store=""
    on.submit={
      await Server.plans.revise(id, form)
      toasts.show(saved_message, kind: :success)
    }
  >
    <PlanFields plan={edit @draft} agents={agents} arrivals={arrivals}/>
    <footer>
      <button class="primary">"Save my expectations"</button>
      <button type="button" class="ghost" on.click={await cancel()}>"I'm no longer coming"</button>
    </footer>
  </form>
}

const saved_message = "Your expectations are saved."

fn is_sure_to_cancel() -> Bool {
  await dialog.confirm(
    "Remove this trip?",
    detail: "Your expectations will be deleted. This doesn't cancel your booking.",
    accept: "Remove trip",
    decline: "Keep it",
    is_destructive: true,
  )
}

view PlanFields(edit plan: Draft<Plan>, agents: List<AgentChoice>, arrivals: Int) {
  <div class="card columns">
    <Field label="When do you arrive?" type="date" value={edit @plan.arrives_on} required/>
    <fieldset class="wide" name="seller">
      <legend>"Who sold you the trip?"</legend>
      if not agents.is_empty() {
        <label>
          <input type="radio" value="agent" checked={edit @plan.seller}/>"A travel agent"
        </label>
        if @plan.seller.text() == "agent" {
          <select aria-label="Your agent" value={edit @plan.seller.agent} required>
            <option value="">"Choose your agent"</option>
            for agent in agents { <option value={agent.id}>{agent.name}</option> }
          </select>
        }
      }
      <label>
        <input type="radio" value="unlisted" checked={edit @plan.seller}/>
        if agents.is_empty() { "A travel agent" } else { "An agent who isn't on that list" }
      </label>
      if @plan.seller.text() == "unlisted" {
        <input
          aria-label="Your agent's name"
          placeholder="Their name"
          value={edit @plan.seller.unlisted}
          required
        />
      }
      <label>
        <input type="radio" value="direct" checked={edit @plan.seller}/>"I booked with the lodge"
      </label>
    </fieldset>
  </div>
  <Sealable arrivals={arrivals}>
    <AnswerFields answers={edit @plan.expected} tense={:before}/>
  </Sealable>
  <p class="row muted fine-print">
    <Icon name={icons.lock}/>
    "These answers are sealed when you arrive. Once you've sent your review, you and the lodge's managers can read them, under your name."
  </p>
}
