// The dialog in which a manager adds a guest from a booking.
import widgets/dialog
import widgets/toasts
import ../../src/agents { ListedAgent }
import ../../src/outreach
import ./change_seller { SellerOptions }
import ./layout { Field }

pub view AddGuestDialog(agents: List<ListedAgent>, on.close) {
  <dialog.Dialog aria-label="Add a guest" on.close={on.close()}>
    <h2>"Add a guest"</h2>
    <form
      on.submit={
        await Server.outreach.add_guest(form)
        toasts.show("The guest is added, and their email is on its way.", kind: :success)
        await on.close()
      }
    >
      <p class="muted">
        "We'll email to ask what they expect. Guests can also add themselves, by creating an account."
      </p>
      <Field label="Name" name="name" required autocomplete="off" autofocus/>
      <Field label="Email" name="email" type="email" required autocomplete="off"/>
      <Field label="Arrives on" name="arrives_on" type="date" required/>
      <label>
        "Sold by"
        <select name="seller_id">
          <option value="">"Not known"</option>
          <SellerOptions agents={agents}/>
        </select>
      </label>
      <footer>
        <button class="primary">"Add and send email"</button>
        <button type="button" on.click={on.close()}>"Cancel"</button>
      </footer>
    </form>
  </dialog.Dialog>
}
