// The server never sends sealed expectations, but a page that was open before the arrival already
// has them. These views keep it from showing them again.
import icons { Icon }
import notices { Notices }
import tab
import ../../src/trips { OwnTrip }

var has_held_expectations = false

// How many of a guest's trips have had their expectations sealed.
pub fn arrivals_in(trips: [OwnTrip]) -> Int {
  trips.count(trip => trip.progress is not :upcoming(_))
}

// Goes around any fields that hold expectations. `arrivals` is the count that their screen was
// drawn from. A page that's hidden, out of touch or signed out doesn't hear of an arrival, so the
// fields stay covered until the server has said that there's been none. They keep what was typed.
pub view Sealable(arrivals: Int, children: view()) {
  live is_out_of_touch = not tab.online or notices.all.any(notice => notice.kind is :out_of_date)
  live can_hear = tab.visible and not @is_out_of_touch and not Server.session_ended
  var is_confirmed = false
  live is_covered = not (@can_hear and @is_confirmed)

  task remember { @has_held_expectations = true }

  task confirm {
    restart on @can_hear, arrivals

    @is_confirmed = false
    while @can_hear and not await still_has(arrivals) { await sleep(2s) }
    @is_confirmed = @can_hear
  }

  // A covered field loses the focus, and a guest may only have left to copy their agent's words.
  var focused: Int? = none
  task refocus {
    run while not @is_covered

    if @focused is some(index) and Window.find(":focus", "").is_empty() {
      Window.focus_match(fields, index)
    }
  }

  fn note_focus() {
    if not @is_covered {
      @focused = Window.find(fields, "").find_where(field => field.1)
    }
  }

  <div class="sealable" on.focusin={note_focus()} on.focusout={note_focus()}>
    if @is_covered { <Cover is_out_of_touch={@is_out_of_touch}/> }
    <div class="stack" hidden={@is_covered}>children()</div>
  </div>
}

const fields = ".sealable > :last-child :is(input, textarea, button)"

// It's false if the server doesn't answer.
fn still_has(arrivals: Int) -> Bool {
  arrivals_in(await Server.trips.mine() catch _ { return false }) == arrivals
}

view Cover(is_out_of_touch: Bool) {
  <div class="cover stack">
    if is_out_of_touch {
      <div class="seal">
        <Icon name={icons.wifi_off}/>
        <p>
          <strong>"Your answers are covered until you're back online."</strong>
          " If you've arrived meanwhile, they're sealed."
        </p>
      </div>
    } else {
      <p class="muted checking">"Checking with the lodge…"</p>
    }

    // Otherwise Stet moves a covered field's question to the form's end, and quotes its answer
    // there.
    <Notices>
      view show(notice) {
        if notice.kind is :changed_elsewhere and notice.field is not none {
          <p class="row">
            "An answer was changed on another device."
            <notices.Buttons notice={notice}/>
          </p>
        }
      }
    </Notices>
  </div>
}

// On a page that has held expectations, this draws the notices that could give them away. Any other
// is shown as usual.
pub view SealedNotices() {
  <Notices status class="sealed-notices">
    view show(notice) {
      if not @has_held_expectations { return }
      if notice.kind is :text_removed or not notice.quote.is_empty() {
        // When a form goes, Stet quotes its unsaved text, and an edited note has the sealed one in
        // it. A notice doesn't say which form it's from, so none is quoted.
        <p class="alert warning row">
          "This page has changed, and what you last typed may not have been saved."
          <notices.Buttons notice={notice}/>
        </p>
      } else if notice.kind is :out_of_date {
        // Dismissing this would uncover the fields.
        <p class="alert warning row">
          {notice.text}
          if notice.choices.any(it => it.choice is :reload) {
            <notices.Button notice={notice} choice={:reload}>"Reload"</notices.Button>
          }
        </p>
      }
    }
  </Notices>
}
