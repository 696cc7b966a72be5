// The server never sends sealed expectations, but a page that was open before the arrival already
// has them. These views keep it from showing them again.
import icons { Icon }
import notices { Notices }
import tab

var has_held_expectations = false

// Goes around any fields that hold expectations. A page that's out of touch wouldn't hear of the
// arrival, so it covers them meanwhile. They keep what was typed.
pub view Sealable(children: view()) {
  live is_out_of_touch = not tab.online or notices.all.any(notice => notice.kind is :out_of_date)

  task remember { @has_held_expectations = true }

  if @is_out_of_touch { <Cover/> }
  <div class="stack" hidden={@is_out_of_touch}>children()</div>
}

view Cover() {
  <div class="seal">
    <Icon name={icons.wifi_off}/>
    <p>
      <strong>"Your answers are covered until you're back online."</strong>
      " If you've arrived meanwhile, they're sealed."
    </p>
  </div>

  // Otherwise Stet moves a covered field's question to the form's end, and quotes its answer there.
  <Notices>
    view show(notice) {
      if notice.kind is :changed_elsewhere and notice.field is not none {
        <p class="row">
          "An answer was changed on another device."
          <notices.Buttons notice={notice}/>
        </p>
      }
    }
  </Notices>
}

// On a page that has held expectations, this draws the notices that could give them away. Any other
// is shown as usual.
pub view SealedNotices() {
  <Notices status class="sealed-notices">
    view show(notice) {
      if not @has_held_expectations { return }
      if notice.kind is :text_removed or not notice.quote.is_empty() {
        // When a form goes, Stet quotes its unsaved text, and an edited note has the sealed one in
        // it. A notice doesn't say which form it's from, so none is quoted.
        <p class="alert warning row">
          "This page has changed, and what you last typed may not have been saved."
          <notices.Buttons notice={notice}/>
        </p>
      } else if notice.kind is :out_of_date {
        // Dismissing this would uncover the fields.
        <p class="alert warning row">
          {notice.text}
          if notice.choices.any(it => it.choice is :reload) {
            <notices.Button notice={notice} choice={:reload}>"Reload"</notices.Button>
          }
        </p>
      }
    }
  </Notices>
}
