// The first screen, where a guest finds their latest trip, or begins their first.
import ../../src/plans
import ../../src/trips { OwnTrip }
import ./layout { Shell }
import ./plan_forms { NewPlanForm, PlanEditor }

view Home() at "/" in Shell {
  live mine = await Server.trips.mine()
  live agents = await Server.plans.agent_choices()

  <title>"Your trip"</title>
  <hgroup>
    <h1>"What do you expect?"</h1>
    <p>"Go by what you've read and been told. There are no wrong answers."</p>
  </hgroup>
  if @mine.first() is some(trip) {
    if trip.progress is :upcoming(plan) {
      <PlanEditor id={trip.id} plan={plan} agents={@agents}/>
    } else {
      <p class="alert">"Your expectations are sealed until you've sent your review."</p>
    }
  } else {
    <NewPlanForm agents={@agents}/>
  }
}
