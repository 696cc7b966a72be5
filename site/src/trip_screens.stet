// A guest's screens. Each trip shows the one thing that there is to do or to read at its stage.
import locale
import router
import ../../share/stages { Stage }
import ../../src/account
import ../../src/plans { AgentChoice }
import ../../src/trips { OwnTrip, Progress }
import ./comparison { ComparisonCards }
import ./layout { Shell }
import ./plan_forms { NewPlanForm, PlanEditor }
import ./review_form { ReviewForm }
import ./seal { arrivals_in }

// Shows the trip that the address names, and never another. If it names none, shows the latest.
view Home(trip: Text? = none) at "/" in Shell {
  live me = await Server.account.me()
  live mine = await Server.trips.mine()
  live agents = await Server.plans.agent_choices()
  live shown = if trip is none { @mine.first() } else { @mine.first_where(it => it.id == trip) }

  // A guest who has just canceled the link's trip needn't be told that it isn't theirs.
  var has_canceled = false
  task forget_canceling {
    restart on trip

    @has_canceled = false
  }

  // A manager has nothing here, unless they came as a guest first.
  task go_to_gaps {
    run while @me.is_manager and @mine.is_empty() and (trip is none or @has_canceled)

    router.replace("/gaps")
  }

  <title>"Your trip"</title>
  if @shown is some(shown) {
    <TripView
      trip={shown}
      guest={@me.name}
      agents={@agents}
      arrivals={arrivals_in(@mine)}
      key={shown.id}
      on.cancel_trip={@has_canceled = true}
    />
    <OtherTrips mine={@mine} shown_id={shown.id}/>
  } else if trip is some(id) and not @has_canceled {
    <NotYourTrip id={id} name={@me.name}/>
  } else if not @me.is_manager {
    <Heading stage={:upcoming} guest={@me.name}/>
    <NewPlanForm agents={@agents} arrivals={arrivals_in(@mine)}/>
  }
}

// The page can't tell whether the trip is someone else's, was removed or never existed.
view NotYourTrip(id: Text, name: Str) {
  <hgroup>
    <h1>"This trip isn't in {name}'s account"</h1>
    <p>
      "You're signed in as {name}. The link may be someone else's, or its trip may have been removed."
    </p>
  </hgroup>
  <div class="row">
    <button class="primary" on.click={Server.sign_out("/?trip={id}")}>
      "Sign in as someone else"
    </button>
    <a class="button" href="/">"Go to your own trips"</a>
  </div>
}

view NewTrip() at "/new-trip" in Shell {
  live me = await Server.account.me()
  live mine = await Server.trips.mine()
  live agents = await Server.plans.agent_choices()

  <title>"Your next trip"</title>
  <Heading stage={:upcoming} guest={@me.name}/>
  <NewPlanForm agents={@agents} arrivals={arrivals_in(@mine)}/>
}

view TripView(trip: OwnTrip, guest: Str, agents: List<AgentChoice>, arrivals: Int, on.cancel_trip) {
  <Heading stage={stage_of(trip.progress)} guest={guest}/>
  match trip.progress {
    :upcoming(plan) => {
      if trip.has_expectations {
        <p class="alert success">
          "We have your expectations. You can change them until you arrive."
        </p>
      }
      <PlanEditor
        id={trip.id}
        plan={plan}
        agents={agents}
        arrivals={arrivals}
        on.cancel_trip={on.cancel_trip()}
      />
    }
    :arrived => <ReviewForm trip={trip}/>
    :reviewed(comparison) => <ComparisonCards comparison={comparison}/>
  }
}

table stage_of(progress: Progress) -> Stage {
  :upcoming(_) => :upcoming
  :arrived     => :arrived
  :reviewed(_) => :reviewed
}

// Each stage's step, its heading, and the line under that.
table wording(stage: Stage) -> (Str, Str, Str) {
  :upcoming => ("Before the boat", "What do you expect?", "Go by what you've read and been told.")
  :arrived  => ("After your stay", "What did you find?", "Answer at the end of your stay.")
  :reviewed => ("Side by side", "Thank you", "Here's what you expected, beside what you found.")
}

view Heading(stage: Stage, guest: Str) {
  <ol class="steps">
    for step in Stage.all key step {
      <li aria-current={if step == stage { "step" }} class.done={Int(step) < Int(stage)}>
        {wording(step).0}
      </li>
    }
  </ol>
  <hgroup>
    <h1>{wording(stage).1}</h1>
    <p>{wording(stage).2}</p>
  </hgroup>

  // Guests share phones, where the header has no room for a name.
  if stage is not :reviewed {
    <p class="guest">"Answering as " <strong>{guest}</strong></p>
  }
}

view OtherTrips(mine: List<OwnTrip>, shown_id: Str) {
  if mine.size > 1 {
    <section>
      <h2>"Your other trips"</h2>
      <ul class="list">
        for trip in mine if trip.id != shown_id {
          <li>
            <a href="/?trip={trip.id}">{locale.date(trip.arrives_on, :long)}</a>
            if trip.progress is :arrived { <span class="badge warning">"Not reviewed yet"</span> }
          </li>
        }
      </ul>
    </section>
  }
  if not mine.any(trip => trip.progress is :upcoming(_)) {
    <p class="muted">"Coming back? " <a href="/new-trip">"Add your next trip"</a></p>
  }
}
