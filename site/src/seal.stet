// The server never sends sealed expectations, but a page that was open before the arrival already
// has them. These views keep it from showing them again.
import notices { Notices }

var has_held_expectations = false

// Goes around any fields that hold expectations.
pub view Sealable(children: view()) {
  task remember { @has_held_expectations = true }

  children()
}

// When a form goes, Stet quotes its unsaved text, and an edited note has the sealed one in it. A
// notice doesn't say which form it's from, so a page that has held expectations quotes nothing. A
// notice that isn't drawn here is shown as usual.
pub view NoticesWithoutQuotes() {
  <Notices status class="unquoted">
    view show(notice) {
      if @has_held_expectations and not notice.quote.is_empty() {
        <p class="alert row">
          "This page has changed, and what you last typed may not have been saved."
          <notices.Buttons notice={notice}/>
        </p>
      }
    }
  </Notices>
}
