# Reviews

## January 8, 2027, of 9d8216d
Dates below are in March 2027, whose 1st is a Monday. Tanks hold 2,000 liters. Home A is in Marka, which has water on Sundays. On March 1 it has 1,800 left, uses 200 and loses 300.

### What was tried
- The built server, with 5,000 homes on 60 random schedules and the largest figures and addresses. The queue's order, each next water and the Tankers list matched a separate day-by-day model, and were the same after a `kill -9`. Of 16 deliveries sent at once, one was saved.
- The chart and the booking's line against such a model, for 36 bookings over three days. They matched.
- Forms across midnight, a reload, Back, a closed tab, a lost reply and someone else's change. Odd numbers, Arabic digits, searches and phone numbers. Strangers, a plumber without the job, repeated invitations, and restarts with another ADMIN_EMAIL. Pictures at 320, 820 and 1,280 pixels.

No wrong sum, lost data, panic or leaked address was found.

### Bugs, worst first
1. **Yesterday's "Today's water has been and gone" comes back checked, and is saved for today.**
   - Input: Zarqa has water on Mondays and Tuesdays. At 11 p.m. on Monday, a customer fills in Report a leak for Zarqa, with 500 left, using 200 and losing 50. She checks the box and closes the tab. At 8 a.m. on Tuesday she opens the form again, and sends it.
   - Right: the box is unchecked, and the home faces no dry days, since Tuesday's water is still to fill the tank. NOTES.md says that the box starts unchecked and is cleared at midnight. A form that stays open does that.
   - Seen: the box is checked. The request is saved with it for Tuesday, faces 3 dry days, is ranked by those, and is shown a load of 750 liters. The box also comes back checked after midnight on a reload, or on Back from another screen.
2. **Two phone numbers are dialed as one, if the first isn't a whole Jordanian number.**
   - Input: a request whose phone is `+966501234567 / 0785550199`, a Saudi number and a Jordanian one.
   - Right: the link dials 00966501234567, and a search of Records for `+962785550199` finds the request. NOTES.md says that the link dials the first of two, that either is found, and that +962 makes no difference.
   - Seen: the link is `tel:009665012345670785550199`, and that search finds nothing. `5550101 / 0795550101` is joined in the same way.
3. **The Tankers page's search misses a phone number that's written another way.**
   - Input: home A's phone is `079 555 0101`. Search the Tankers page for `+962795550101` or `0795550101`.
   - Right: home A, as in Records. NOTES.md says that a number is found with or without +962, though it may mean only Records.
   - Seen: no rows. `079 555 0101` finds it.
4. **"With the booked load" can start checked for a fresh booking.** This one is slight.
   - Input: home A has 1,200 booked for Thursday. Check the box, and go to another screen or hide the tab. The booking is canceled, and 100 are booked for Friday. Go Back, or show the tab.
   - Right: unchecked, as NOTES.md says for a booking that's made afresh.
   - Seen: it's checked, and the chart includes the new load.

### For the owner to decide
Each follows the rules as they're written, and each was seen to give a result that could hurt a household.
1. **Should canceling a past water day undo the full tank that a delivery assumed?** Sunday the 7th's water doesn't come. On Monday home A records 500 liters from a tanker, and the dispatcher then cancels Sunday. The page shows 2,000 liters and 2 dry days, with no warning, though the home has 500 and faces 5. In the other order, it's right. A missed water day is just when homes buy from tankers.
2. **Should a repaired home's water be correctable while it's followed?** Home A is repaired on Thursday with an empty tank. A delivery of 100 is typed as 1,000, so it faces no dry days and leaves the Tankers page. Even the dispatcher's correction is refused. Nor can a home that's repaired on its water day say that its tank didn't fill. The only way is to reopen a leak that has been mended.
3. **Should the delivery form say that one was already recorded today?** On Thursday home A's customer records 600 liters. The dispatcher then opens the page and records the same 600. Both count, so the home has 1,500 in place of 900, and leaves the Tankers page with 2 dry days ahead. The page's history shows the first, but the form doesn't. NOTES.md's "never counted twice" holds only for a repeated click, or for pages that were both open before the first.
4. **Should any delivery end a booking?** With 1,200 booked for Thursday, home A's customer records 20 liters on Monday. The booking is gone, and the history has no line for that. The home still faces 3 dry days.

As the last change noted, the Tankers table's Booking column is out of view in a window 820 pixels wide.
