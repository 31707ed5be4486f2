// The water that a home needs from a tanker, what has been booked, and what has come.
import calls
import locale
import messages { translate }
import widgets/dialog
import ../../share/forecast { Forecast }
import ../../share/tank { SomeLiters }
import ../../share/tanker { Booking }
import ../../src/history { Arrival }
import ../../src/requests { Detail }
import ../../src/tankers
import ./booking_lines { BookingWithIcon, DryDaysLeft }
import ./layout { Field, SaveOrCancel }
import ./words { Sentence }

table Say                          | text: Literal? {
  arrival(liters: Int, time: Text) | `{liters, plural, one {# liter} other {# liters}} at {time}`
}

Say is translated

pub view TankerCard(detail: Detail) {
  live home = detail.summary.forecast
  live decision = calls.deciding_on(detail.version)
  var is_booking = false
  var is_recording = false

  fn unbook() {
    (accept, decline) = (translate("Cancel it"), translate("Keep the booking"))
    question = translate("Cancel this booking?")
    if await dialog.confirm(question, accept: accept, decline: decline, is_destructive: true) {
      await Server.tankers.unbook(@decision.seen)
    }
  }

  <div class="card stack tanker">
    <h2>{translate("Tanker")}</h2>
    <p class="load" class.muted={@home.dry_days() == 0}><Sentence parts={words.need(@home)}/></p>
    <BookingWithIcon request={detail.summary} shows_dry_days={true}/>
    if detail.summary.booking is none and @home.dry_days() > 0 {
      <p class="muted">{translate("No tanker has been booked yet.")}</p>
    }
    if detail.allowed.has(:deliver) {
      <div class="row">
        if detail.allowed.has(:book) {
          <button on.click={@is_booking = true}>{booking_title(detail.summary.booking)}</button>
        }
        if detail.allowed.has(:unbook) {
          <button on.click={await unbook()}>{translate("Cancel the booking")}</button>
        }
        <button on.click={@is_recording = true}>{translate("Record a delivery")}</button>
      </div>
    }
    if @is_booking {
      <BookingDialog
        home={@home}
        booked={detail.summary.booking}
        on.choose={await Server.tankers.book(@decision.seen, value)}
        on.close={@is_booking = false}
      />
    }
    if @is_recording {
      <DeliveryDialog
        earlier={detail.delivered_today}
        on.record={await Server.tankers.deliver(@decision.seen, value.liters, value.is_another)}
        on.close={@is_recording = false}
      />
    }
  </div>
}

fn booking_title(booked: Booking?) -> Text {
  if booked is none { translate("Book a load") } else { translate("Change the booking") }
}

view BookingDialog(home: Forecast, booked: Booking?, on.choose: Booking, on.close) {
  live load = if tanker.need_of(home) is :load(needed) { some(needed) } else { none }
  live first_liters = booked?.liters else @load?.liters
  live first_day = match booked {
    some(booking) if home.days().has(booking.day) => booking.day
    else => @load?.day else home.today
  }

  var liters = @first_liters  // It's none while the field's text doesn't fit.
  var day = @first_day
  var has_typed_liters = false
  var has_chosen_day = false

  // Each field keeps up with the home until she changes it.
  task follow_the_home {
    restart on (@first_liters, @first_day)

    if not @has_typed_liters { @liters = @first_liters }
    if not @has_chosen_day { @day = @first_day }
  }

  fn choose(booking: Booking) {
    await on.choose(booking)
    await on.close()
  }

  <dialog.Dialog aria-label={translate("Booking")} on.close={on.close()}>
    // allow(unchecked-edit): the call also takes the version that was seen, and refuses an old one.
    <form on.submit={await choose(form)}>
      <h2>{booking_title(booked)}</h2>
      <p class="muted"><Sentence parts={words.need(home)}/></p>
      <Field
        label={translate("Liters")}
        name="liters"
        value={edit @liters}
        on.input={@has_typed_liters = true}
        inputmode="numeric"
        required
      />
      <div>
        <label>
          {translate("Day of delivery")}
          <select name="day" value={edit @day} on.input={@has_chosen_day = true}>
            for choice in home.days() {
              <option value={choice}>{words.day(choice, home.today)}</option>
            }
          </select>
        </label>
      </div>
      // It keeps its room when it's empty, so that the form doesn't jump as she types.
      <div role="status" style.min-height="1lh">
        if @liters is some(liters) {
          booking = Booking { liters, day: @day }
          if booking.fault(home) is none { <DryDaysLeft booking={booking} home={home}/> }
        }
      </div>
      <SaveOrCancel on.cancel={on.close()}/>
    </form>
  </dialog.Dialog>
}

data TypedDelivery { liters: SomeLiters, is_another: Bool = false }

view DeliveryDialog(earlier: List<Arrival>, on.record: TypedDelivery, on.close) {
  fn record(typed: TypedDelivery) {
    await on.record(typed)
    await on.close()
  }

  <dialog.Dialog aria-label={translate("The delivery")} on.close={on.close()}>
    // allow(unchecked-edit): its fields start blank, and it replaces nothing.
    <form on.submit={await record(form)}>
      <h2>{translate("Record a delivery")}</h2>
      <Field
        label={translate("Liters that came today")}
        hint={translate("They're added to the water in the tank, up to its size.")}
        name="liters"
        inputmode="numeric"
        required
      />
      // Whoever checked the box before one more was listed has to look again.
      if not earlier.is_empty() { <EarlierToday earlier={earlier} key={earlier}/> }
      <SaveOrCancel on.cancel={on.close()}/>
    </form>
  </dialog.Dialog>
}

view EarlierToday(earlier: List<Arrival>) {
  <div>
    <b>{translate("Already recorded today")}</b>
    <ul>
      for i, arrival in earlier key i {
        <li>{say(:arrival(arrival.liters, locale.moment_time(arrival.at, zone: words.jordan)))}</li>
      }
    </ul>
    <label>
      <input type="checkbox" name="is_another" data-never-store=""/>
      {translate("This is another delivery")}
    </label>
  </div>
}
