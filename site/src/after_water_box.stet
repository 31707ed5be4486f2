// The box "Today's water has been and gone", which must only ever count for the day on which it was
// checked. A check could outlast its day in three ways, and each needs its own guard.
import editing { Draft }
import messages { translate }
import ../../share/days { Day }

// For how many days a form's typing can still be put back.
const days_kept = 7

pub view AfterWaterBox(edit is_checked: Draft<Bool>, today: Day, has_water_today: Bool) {
  var opened_on = today
  var earlier_boxes = List.filled(days_kept, Draft.of(false))

  // 1. The form stays open past midnight. Its draft still has the check, and would give it to the
  // new day's box.
  task uncheck_at_midnight {
    restart on today

    if today != @opened_on { @is_checked.set(false) }
  }

  // 2. The form is sent before midnight and arrives after it, so the server is told the box's day.
  <input type="hidden" name="checked_on" value={today}/>

  // 3. The form is left, and opened on a later day, so the task sees no midnight. The page then
  //    puts
  // unsent typing back in the fields that it came from, which is why each day has its own box.
  // The earlier ones stay, hidden, since nothing at all is put back if one of its fields has gone.
  for ago in 0..=days_kept key today - ago {
    if ago == 0 {
      <OneDaysBox is_checked={edit @is_checked} is_shown={has_water_today}/>
    } else {
      // allow(old-index): the list never moves, and nothing reads it.
      <OneDaysBox is_checked={edit @earlier_boxes[ago - 1]} is_shown={false}/>
    }
  }
}

view OneDaysBox(edit is_checked: Draft<Bool>, is_shown: Bool) {
  <div hidden={not is_shown}>
    <label>
      <input type="checkbox" checked={edit @is_checked}/>
      if is_shown { {translate("Today's water has been and gone")} }
    </label>
    if is_shown {
      <small class="muted">{translate("If so, give the water that's in the tank now.")}</small>
    }
  </div>
}
