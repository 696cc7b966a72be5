// The buttons on a guest's row at the front desk.
import calls
import icons { Icon }
import locale
import time
import widgets/dialog
import widgets/menus
import widgets/toasts
import ../../share/stages { Stage }
import ../../src/desk { Booking, DeskRow }
import ../../src/outreach

pub view Actions(row: DeskRow, stage: Stage, today: time.Date, on.change_seller) {
  booking = row.booking

  <div class="row row-actions">
    match stage {
      :upcoming => {
        if not booking.has_expectations { <Remind row={row} today={today}/> }
        <UpcomingActions booking={booking} today={today} on.change_seller={on.change_seller()}/>
      }
      :arrived => <Remind row={row} today={today}/>
      :reviewed => <a
        class="row-link"
        href="/guests/{booking.id}"
        aria-label="Read {booking.name}'s review"
      >
        "Read review"
      </a>
    }
    if stage is not :upcoming and row.may_change_seller {
      <MoreMenu name={booking.name} on.change_seller={on.change_seller()}/>
    }
  </div>
}

view MoreMenu(name: Str, on.change_seller, children: view()) {
  <menus.Menu class="ghost icon small" aria-label="More for {name}">
    view label() { <Icon name={icons.ellipsis}/> }
    <menus.MenuItem on.click={on.change_seller()}>"Change who sold it"</menus.MenuItem>
    children()
  </menus.Menu>
}

view Remind(row: DeskRow, today: time.Date) {
  if row.mailed_on != today {
    <button
      class="small"
      aria-label="Remind {row.booking.name}"
      on.click={
        await Server.outreach.remind(row.booking.id)
        toasts.show("The reminder is on its way.", kind: :success)
      }
    >
      "Remind"
    </button>
  }
}

view UpcomingActions(booking: Booking, today: time.Date, on.change_seller) {
  live decision = calls.deciding_on(booking)

  fn mark_arrived() {
    (name, detail) = (copy booking.name, arrival_warning(booking, today))
    if await dialog.confirm("Has {name} arrived?", detail: detail, accept: "Yes, they're here") {
      await Server.desk.mark_arrived(@decision.seen)
      toasts.show("{name} has arrived.", kind: :success)
    }
  }

  fn remove() {
    is_sure = await dialog.confirm(
      "Remove {booking.name}'s trip?",
      detail: "Their expectations will be deleted too. They keep their account.",
      accept: "Remove",
      is_destructive: true,
    )

    if is_sure { await Server.desk.remove(@decision.seen) }
  }

  <button class="small" aria-label="Mark {booking.name} as arrived" on.click={await mark_arrived()}>
    "Mark as arrived"
  </button>
  <MoreMenu name={booking.name} on.change_seller={on.change_seller()}>
    <menus.MenuItem on.click={await remove()}>"Remove trip"</menus.MenuItem>
  </MoreMenu>
}

// An arrival can't be undone, so this mentions whatever suggests a slip.
fn arrival_warning(booking: Booking, today: time.Date) -> Text {
  early: Text = if booking.arrives_on > today {
    "They aren't due until {locale.date(booking.arrives_on)}. "
  } else {
    ""
  }

  effect = if booking.has_expectations {
    "Their expectations will be locked."
  } else {
    "They haven't given any expectations, so their review won't count toward the gaps."
  }

  "{early}{effect} This can't be undone."
}
