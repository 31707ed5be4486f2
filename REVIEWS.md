# Reviews

## January 8, 2027, of 9d8216d
Dates below are in March 2027, whose 1st is a Monday. Tanks hold 2,000 liters. Home A is in Marka, which has water on Sundays. On March 1 it has 1,800 left, uses 200 and loses 300.

### What was tried
- The built server, with 5,000 homes on 60 random schedules and the largest figures and addresses. The queue's order, each next water and the Tankers list matched a separate day-by-day model, and were the same after a `kill -9`. Of 16 deliveries sent at once, one was saved.
- The chart and the booking's line against such a model, for 36 bookings over three days. They matched.
- Forms across midnight, a reload, Back, a closed tab, a lost reply and someone else's change. Odd numbers, Arabic digits, searches and phone numbers. Strangers, a plumber without the job, repeated invitations, and restarts with another ADMIN_EMAIL. Pictures at 320, 820 and 1,280 pixels.

No wrong sum, lost data, panic or leaked address was found.

### Bugs, worst first
1. **Yesterday's "Today's water has been and gone" comes back checked, and is saved for today.**
   - Input: Zarqa has water on Mondays and Tuesdays. At 11 p.m. on Monday, a customer fills in Report a leak for Zarqa, with 500 left, using 200 and losing 50. She checks the box and closes the tab. At 8 a.m. on Tuesday she opens the form again, and sends it.
   - Right: the box is unchecked, and the home faces no dry days, since Tuesday's water is still to fill the tank. NOTES.md says that the box starts unchecked and is cleared at midnight. A form that stays open does that.
   - Seen: the box is checked. The request is saved with it for Tuesday, faces 3 dry days, is ranked by those, and is shown a load of 750 liters. The box also comes back checked after midnight on a reload, or on Back from another screen.
2. **Two phone numbers are dialed as one, if the first isn't a whole Jordanian number.**
   - Input: a request whose phone is `+966501234567 / 0785550199`, a Saudi number and a Jordanian one.
   - Right: the link dials 00966501234567, and a search of Records for `+962785550199` finds the request. NOTES.md says that the link dials the first of two, that either is found, and that +962 makes no difference.
   - Seen: the link is `tel:009665012345670785550199`, and that search finds nothing. `5550101 / 0795550101` is joined in the same way.
3. **The Tankers page's search misses a phone number that's written another way.**
   - Input: home A's phone is `079 555 0101`. Search the Tankers page for `+962795550101` or `0795550101`.
   - Right: home A, as in Records. NOTES.md says that a number is found with or without +962, though it may mean only Records.
   - Seen: no rows. `079 555 0101` finds it.
4. **"With the booked load" can start checked for a fresh booking.** This one is slight.
   - Input: home A has 1,200 booked for Thursday. Check the box, and go to another screen or hide the tab. The booking is canceled, and 100 are booked for Friday. Go Back, or show the tab.
   - Right: unchecked, as NOTES.md says for a booking that's made afresh.
   - Seen: it's checked, and the chart includes the new load.

### For the owner to decide
Each follows the rules as they're written, and each was seen to give a result that could hurt a household.
1. **Should canceling a past water day undo the full tank that a delivery assumed?** Sunday the 7th's water doesn't come. On Monday home A records 500 liters from a tanker, and the dispatcher then cancels Sunday. The page shows 2,000 liters and 2 dry days, with no warning, though the home has 500 and faces 5. In the other order, it's right. A missed water day is just when homes buy from tankers.
2. **Should a repaired home's water be correctable while it's followed?** Home A is repaired on Thursday with an empty tank. A delivery of 100 is typed as 1,000, so it faces no dry days and leaves the Tankers page. Even the dispatcher's correction is refused. Nor can a home that's repaired on its water day say that its tank didn't fill. The only way is to reopen a leak that has been mended.
3. **Should the delivery form say that one was already recorded today?** On Thursday home A's customer records 600 liters. The dispatcher then opens the page and records the same 600. Both count, so the home has 1,500 in place of 900, and leaves the Tankers page with 2 dry days ahead. The page's history shows the first, but the form doesn't. NOTES.md's "never counted twice" holds only for a repeated click, or for pages that were both open before the first.
4. **Should any delivery end a booking?** With 1,200 booked for Thursday, home A's customer records 20 liters on Monday. The booking is gone, and the history has no line for that. The home still faces 3 dry days.

As the last change noted, the Tankers table's Booking column is out of view in a window 820 pixels wide.

## January 8, 2027, second review, of 8166b85
This looked where the review above didn't, and uses its dates, tanks and home A. No code has changed since, so its bugs and questions are still open.

### What was tried
- 30 homes, each through up to four weeks of random corrections, repairs, reopenings, deliveries, bookings, canceled bookings, added or canceled water days, and new usual days. After each of the 1,024 steps, the water, the dry days, the next water, being followed and being on the Tankers page matched a separate model of NOTES.md.
- The built server, on data saved by 58697af, upgraded directly and by way of 7b8543d. Requests, jobs, histories and sign-ins were kept. It refused to start on a journal that was cut short, a folder in use, or a missing folder with DATA_THERE.
- 20,000 requests, of which 19,000 were repaired, and a plumber with 60 jobs. No list or search took over 0.3 seconds. Of 32 reports that one customer raced, three were saved. Two dispatchers who demoted each other at once always left one.
- Browsers set to Jordan's Arabic and to another time zone, Arabic searches, odd neighborhood names in filters, and a 47-day drought on a phone. Joining across a reload, a visit planned across midnight, two people changing one address, and Back or another person's sign-in on a shared device.

No wrong sum, lost data, panic or leaked address was found. Backups and a real mail relay weren't tried.

### Bugs, worst first
1. **A phone number in Arabic digits is shown with its groups in reverse order.**
   - Input: a request whose phone is 079 555 0123, typed in Arabic digits with those spaces (`٠٧٩ ٥٥٥ ٠١٢٣`), or with dashes. Look at a picture of the page, since its text is in the right order.
   - Right: 079 555 0123 from left to right, as it is in Western digits or with no spaces. The dispatcher has to read it out to a driver, who has no account.
   - Seen: 0123 555 079 from left to right, on the Tankers page in both languages. The request's page and Records reverse such a number too. The link dials the right one.
2. **One address with a long map link pushes every home's load and booking out of view on the Tankers page.**
   - Input: a home that faces dry days has the address `https://www.google.com/maps/place/31%C2%B058'12.3%22N+35%C2%B059'01.2%22E/@31.9700833,35.9836667,17z`. Open the Tankers page in a window 1,280 pixels wide.
   - Right: the address wraps, as it does on the request's page, and the other columns stay in view. It's 100 of the 300 characters allowed, and any customer can enter it.
   - Seen: Repair by, Load and Booking are past the table's edge, in every row. With `/data=!3m1!4b1!4m4!3m3!8m2!3d31.9700833!4d35.9836667` on the end, only Address is in view, and Records loses its last two columns too.
3. **Liters are refused when they're written as the page writes them.** This one is slight.
   - Input: in a browser set to `ar-JO`, home A's load is shown as `١٬٢٠٠`. Copy that into Record a delivery.
   - Right: 1,200 liters are recorded, as they are for `1,200`, `١٢٠٠` and `١,٢٠٠`.
   - Seen: the Arabic for "Enter a whole number."

### For the owner to decide
Each follows the rules as they're written, and each was seen to give a result that could hurt a household.
1. **Should a home be warned of the dry days just after its next water?** On Saturday the 6th, a home in Marka reports 1,500 left, using 200 and losing 1,000. Its page says "No dry days" and "No deadline". A plumber plans her visit for Friday the 12th, and neither the page nor the queue warns of anything. On Monday it faces 5 dry days. Stopping the leak that morning would save all 5, and Friday's visit saves none.
2. **Should two leaks at one home be added together?** A customer in Marka has a full tank and uses 200. She reports a leak that loses 100, and another that loses 130. Both say "No dry days" and "No deadline", and the home isn't on the Tankers page. As one request that loses 230, it faces 2. She may have three open, and the form doesn't say to give the total.
3. **Should the dispatcher be able to tell which account made a request?** Someone joins, and reports three empty tanks under a made-up name. They take the first three places, above home A. If the dispatcher cancels one he reopens it, and if she corrects it he replaces her figures. She could disable him, but neither the request's page nor Records says who he is.
4. **Should a delivery be recordable for an earlier day?** Home A gets 1,000 liters on Thursday. Recorded then, it still faces 1 dry day. If the dispatcher only hears on Friday, she can only record it as Friday's. The home then shows 1,000 liters where it has 800, faces no dry days, and leaves the Tankers page.
5. **Should canceling a request warn that its booking goes too?** Home A has 1,200 booked for Thursday. That day its customer cancels, as she might if a neighbor had mended the leak. She's asked only "Cancel this request?" The booking leaves the Tankers page with no notice to the dispatcher, though the home still needs the water, and a driver may be on his way.
