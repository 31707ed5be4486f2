// What has happened to a request, newest first.
import locale
import messages { translate }
import ../../share/tank { Figures }
import ../../src/history { Entry }
import ../../src/request { Happening }
import ./words

table Say                          | text: Literal? {
  planned(day: Text)               | `Visit planned for {day}`
  rebooked(liters: Int, day: Text) | `Booking changed to {liters, plural, one {# liter} other {# liters}} on {day}`
  unbooked(liters: Int, day: Text) | `Booking canceled: {liters, plural, one {# liter} other {# liters}} on {day}`
  delivered(liters: Int)           | `{liters, plural, one {# liter} other {# liters}} delivered`
  figures(left: Int, size: Int, used: Int, lost: Int) | `{left, number} of {size, number} liters left, using {used, number} and losing {lost, number} a day`
}

Say is translated

pub view HistoryList(entries: List<Entry>) {
  <div class="card stack">
    <h2>{translate("History")}</h2>
    <ol class="list history">
      for i, entry in entries key entries.size - i {
        <li>
          <div>
            <b>{title(entry.what)}</b>
            if entry.what is :reported(figures) | :corrected(figures) {
              <p>{describe(figures)}</p>
              if figures.is_after_water { <p>{words.after_water_was_checked()}</p> }
            }
            <small>
              <bdi>{entry.by else translate("The customer")}</bdi>
              " · {locale.date_time(entry.at, zone: words.jordan)}"
            </small>
          </div>
        </li>
      }
    </ol>
  </div>
}

fn title(what: Happening) -> Text {
  match what {
    :reported(_) => translate("Leak reported")
    :corrected(_) => translate("Figures corrected")
    :readdressed => translate("Contact details changed")
    :taken => translate("Job taken")
    :planned(day) => say(:planned(words.date(day)))
    :released => translate("Put back in the queue")
    :repaired => translate("Repaired")
    :canceled => translate("Canceled")
    :reopened => translate("Reopened")
    :booked(booking) => messages.joined(words.booking(booking))
    :rebooked(booking) => say(:rebooked(booking.liters, words.date(booking.day)))
    :unbooked(booking) => say(:unbooked(booking.liters, words.date(booking.day)))
    :delivered(liters) => say(:delivered(liters))
  }
}

fn describe(figures: Figures) -> Text {
  say(:figures(figures.water_left, figures.tank_size, figures.daily_use, figures.daily_loss))
}
