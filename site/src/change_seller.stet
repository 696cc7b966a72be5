// The dialog in which a manager says who really sold a guest their trip.
import calls
import widgets/dialog
import widgets/toasts
import ../../share/sellers { direct_id }
import ../../src/agents { ListedAgent }
import ../../src/desk { DeskRow, Sale }

// This asks for its own trip, since a change can take that off the table. `opened` is its row as
// the manager found it.
pub view ChangeSellerDialog(opened: DeskRow, agents: List<ListedAgent>, on.close) {
  live latest = Server.desk.find_row(opened.booking.id)
  live last_heard = calls.keep_previous(@latest)
  live row = @last_heard.value else opened
  live decision = calls.deciding_on(Sale { id: opened.booking.id, seller: @row.seller })

  <dialog.Dialog aria-label="Change who sold it" on.close={on.close()}>
    <h2>"Who sold {@row.booking.name}'s trip?"</h2>
    <form
      on.submit={
        await Server.desk.change_seller(@decision.seen, form)
        toasts.show("The seller is saved.", kind: :success)
        await on.close()
      }
    >
      <p>
        if @row.seller is none {
          "Nobody has said yet."
        } else {
          "It now says " <strong>{@row.sold_by}</strong> "."
        }
      </p>
      <div>
        <label>
          "Sold by"
          <select name="seller_id" required autofocus>
            <option value="">"Choose a seller"</option>
            <SellerOptions agents={agents} has_direct={@row.stage is :upcoming}/>
          </select>
        </label>
      </div>
      <p class="muted">
        if @row.stage is :upcoming {
          "The guest isn't emailed, and can change this until they arrive."
        } else if @row.may_change_seller {
          "This guest has arrived, so you can only say which listed agent they meant. This can't be undone."
        } else {
          "This guest has arrived. That can't be undone, so their trip can't be moved."
        }
      </p>
      <footer>
        <button class="primary">"Save"</button>
        <button type="button" on.click={on.close()}>"Cancel"</button>
      </footer>
    </form>
  </dialog.Dialog>
}

pub view SellerOptions(agents: List<ListedAgent>, has_direct: Bool = true) {
  if has_direct { <option value={direct_id}>"Direct bookings"</option> }
  for agent in agents { <option value={agent.id}>{agent.name}</option> }
}
