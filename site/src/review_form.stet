// The form that a guest fills in after their stay. It's kept on the device until it's sent, since
// the signal on the river comes and goes.
import drafts
import editing { Draft }
import icons { Icon }
import widgets/dialog
import ../../share/answers { Answers }
import ../../src/trips { OwnTrip }
import ./answer_fields { AnswerFields }

pub view ReviewForm(trip: OwnTrip) {
  var draft = Draft<Answers>.blank()

  if trip.has_expectations {
    <div class="seal">
      <Icon name={icons.mail}/>
      <p>
        <strong>"Your expectations are sealed."</strong>
        " They'll open when you send your review, so they can't sway it."
      </p>
    </div>
  }
  <form
    edits={edit @draft}
    key={trip.id}
    on.submit={if await is_ready_to_send() { await Server.trips.review(trip.id, form) }}
  >
    <drafts.Autosave name="review {trip.id}"/>
    <AnswerFields answers={edit @draft} tense={:after}/>
    <p class="muted fine-print">"The lodge's managers will read this, under your name."</p>
    <footer><button class="primary">"Send my review"</button></footer>
  </form>
}

fn is_ready_to_send() -> Bool {
  await dialog.confirm(
    "Send your review?",
    detail: "You can't change it afterward.",
    accept: "Send",
    decline: "Not yet",
  )
}
