// A home's forecast, in words and as a chart.
import icons { Icon }
import locale
import messages { translate }
import ../../share/days { Day }
import ../../share/forecast { Deadline, Forecast }
import ../../share/tanker { Booking }
import ../../src/summary { Summary }
import ./tank_gauge { TankGauge }
import ./words

table Say                | text: Literal? {
  left_now(liters: Int)  | `About {liters, number} liters in the tank today`
  turn_ends(day: Text)   | `This turn of water ends on {day}, so we count on a full tank the morning after.`
  repair_by(day: Text)   | `A repair by {day} prevents every dry day.`
  still_helps(day: Text) | `Until {day}, one still saves at least a day.`
  stop_now(count: Int)   | `Every hour counts. Stopping the leak now, even by closing a valve, would leave {count, plural, =0 {no dry days} one {# dry day} other {# dry days}}.`
  if_repaired(day: Text) | `If repaired on {day}`
}

Say is translated

// A request's forecast is shown while it's open, and while its home is followed after the repair.
pub fn has_forecast(request: Summary) -> Bool {
  request.stage is :waiting | :taken or request.is_followed
}

pub view Outlook(forecast: Forecast, is_followed: Bool = false) {
  live dry_days = forecast.dry_days()

  <div class="verdict">
    <TankGauge figures={forecast.figures}/>
    <div>
      <h2 class={if @dry_days > 0 { "danger" } else { "success" }}>
        {words.dry_days(@dry_days)}
      </h2>
      <p class="muted">{say(:left_now(forecast.figures.water_left))}</p>
    </div>
  </div>
  <Milestones forecast={forecast} is_followed={is_followed}/>
  <p class="advice">{advice(forecast, is_followed).join(" ")}</p>
}

pub view Milestones(forecast: Forecast, is_followed: Bool) {
  <dl class="facts milestones">
    <div>
      <dt>{translate("Repair by")}</dt>
      <dd>{words.deadline(forecast, is_followed)}</dd>
    </div>
    <div>
      <dt>{translate("Dry from")}</dt>
      <dd>{words.dry_from(forecast)}</dd>
    </div>
    <div>
      <dt>{translate("Next water")}</dt>
      <dd>{words.day(forecast.next_water, forecast.today)}</dd>
    </div>
  </dl>
}

fn advice(forecast: Forecast, is_followed: Bool) -> List<Text> {
  var sentences = about_the_turn(forecast)
  if is_followed {
    sentences.push(
      if forecast.dry_days() == 0 {
        translate("The leak is repaired, and the water should last until the next water day.")
      } else {
        translate("The leak is repaired, but the home needs a tanker, or to use less.")
      }
    )

    return sentences
  }

  deadline = forecast.deadline()
  sentences.push(match deadline {
    :not_needed => translate("Even with the leak, the water should last until the next water day.")
    :repair_by(day) => say(:repair_by(words.date(day)))
    :stop_now(_, leaves) => say(:stop_now(leaves))
    :saves_no_day => translate(
      "A repair alone can't save any of these days. The home needs a tanker, or to use less."
    )
  })

  if forecast.last_useful_repair() is some(day)
      and deadline != :repair_by(day)
      and day > forecast.today {
    sentences.push(say(:still_helps(words.date(day))))
  }

  sentences
}

fn about_the_turn(forecast: Forecast) -> List<Text> {
  if not forecast.has_water_today() { return [] }
  if forecast.turn_ends() is some(day) and day > forecast.today {
    return [say(:turn_ends(words.date(day)))]
  }

  tank = if forecast.fills_today() {
    translate("Piped water comes today, so we count on a full tank tomorrow.")
  } else {
    translate("Today's water has been and gone, so tomorrow starts with what's in the tank now.")
  }

  ending = if forecast.turn_ends() is none {
    translate("This turn of water goes on for at least seven more days.")
  } else {
    translate("This turn of water ends today.")
  }

  [tank, ending]
}

// A bar for each evening's water. Choosing a day shows what a repair on it would do, and checking
// the box what the booked load will.
pub view WaterChart(forecast: Forecast, is_followed: Bool, booking: Booking?) {
  live deadline = forecast.deadline()
  live is_load_due = booking is some(booked) and not booked.is_missed(forecast)
  var repair: Day? = none
  var with_load = false

  // The next booking's box starts unchecked too.
  task uncheck_when_gone {
    restart on @is_load_due

    if not @is_load_due { @with_load = false }
  }

  <div class="row">
    <h3>{translate("Liters left each evening")}</h3>
    if not is_followed {
      <select class="end" aria-label={translate("Day of the repair")} value={edit @repair}>
        <option value="">{translate("With no repair")}</option>
        for day in forecast.days() {
          <option value={day}>{say(:if_repaired(words.date(day)))}</option>
        }
      </select>
    }
  </div>
  if @is_load_due {
    <label>
      <input type="checkbox" checked={edit @with_load} data-never-store=""/>
      {translate("With the booked load")}
    </label>
  }
  <ol class="chart">
    for day in forecast.days() {
      if day < forecast.tank_from {
        <WaterDay deadline={@deadline} day={day}/>
      } else {
        <TankDay
          forecast={forecast}
          deadline={@deadline}
          day={day}
          repair={@repair}
          booked={if @with_load { booking } else { none }}
        />
      }
    }
    <WaterDay deadline={@deadline} day={forecast.next_water}/>
  </ol>
}

view TankDay(forecast: Forecast, deadline: Deadline, day: Day, repair: Day?, booked: Booking?) {
  live liters = forecast.water_after(day, repair, booked)
  live is_dry = forecast.is_dry(day, repair, booked)

  <li class.dry={@is_dry}>
    <DayLabel day={day}/>
    <div class="bar">
      <div
        class="level"
        style.height="{(@liters * 100).ceil_div(forecast.figures.tank_size)}%"
      ></div>
      if @is_dry { <Icon name={icons.sun}/> }
      <DeadlineMark deadline={deadline} day={day}/>
    </div>
    <b>
      {if @is_dry { translate("Dry") } else { locale.number(@liters) }}
    </b>
  </li>
}

view WaterDay(deadline: Deadline, day: Day) {
  <li class="piped">
    <DayLabel day={day}/>
    <div class="bar">
      <Icon name={icons.droplet}/>
      <DeadlineMark deadline={deadline} day={day}/>
    </div>
    <b>{translate("Water")}</b>
  </li>
}

view DeadlineMark(deadline: Deadline, day: Day) {
  if deadline == :repair_by(day) {
    <span role="img" aria-label={translate("Repair by")}><Icon name={icons.wrench}/></span>
  }
}

view DayLabel(day: Day) {
  <small>
    {words.weekday(days.weekday(day), short: true)}
    <br/>
    {locale.number(days.date(day).day)}
  </small>
}
