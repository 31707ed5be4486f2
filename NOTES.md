# Notes

## Open questions for the owner
None.

## Rules that must always hold
### Water
- A home facing more dry days always ranks above one facing fewer, and every open or followed home
  that faces any is on the Tankers page.
- Projected water is never below zero or above the tank's size.
- A repair on the last day shown leaves the home with no dry day, and a repair a day later doesn't.
- A home has the same water whether a water day was added or canceled before its deliveries were
  recorded, or after.
- "Today's water has been and gone" is only saved for the water day on which someone checked it. So it
  isn't saved if the form arrives after midnight, and it starts unchecked unless the figures being
  corrected were given today with it. If a form comes back on a later day, it's unchecked, and the rest
  of what was typed stays, for up to a week.
- The load shown fits in the tank on its day. Delivered then, it leaves no dry day through the day it
  says, and a liter less would leave one.
- A booking's line counts just the days that the chart shows dry, with the booked load and no repair
  chosen. Checking "With the booked load" or typing in the booking form saves nothing, and moves no
  home in any list.
- A request's second delivery of a day is refused unless whoever records it checks "This is another
  delivery". The form lists the day's earlier ones with their liters and times, and unchecks that box
  each time that it opens or one more is listed.

### Who may see and do what
- An address is visible only to its customer, the dispatcher and the one plumber who has the job now.
  The same goes for the name, phone number and note that come with it, and for whose home it is.
- A job has at most one plumber. She takes it herself, and only while nobody else has it. If she's
  disabled or given another role, it goes back to waiting.
- Only a request's customer, its plumber and the dispatcher can change it. Of those, only its customer
  and the dispatcher change its address or record a delivery.
- Only the dispatcher changes neighborhoods and their water days, or a name that a history shows.
- Only the dispatcher books, changes or cancels a load. Otherwise a booking only ends with a delivery,
  or when its request is canceled.
- Nobody reports a leak in another person's name. A request is never deleted, and never moves to
  another customer or neighborhood.
- Every change to a request goes in its history, under whoever made it. The history shows each time
  that a job is taken or ends, and is never rewritten.
- A customer makes at most 50 changes to requests in a day, counting every line that they add to a
  history. The count starts again at 3 a.m.

## Other rules that a user would notice
### Each role
- A customer sees their own requests, their place in the queue and everyone's water days. They may
  cancel a request and reopen one that's closed, but can't report or reopen while they have three open.
- A plumber sees every request, and may take any number of jobs. On her own jobs she plans the visit,
  corrects the figures, marks the repair or hands the job back.
- The dispatcher sees everything, and may do whatever a customer or a job's plumber may, but doesn't
  take jobs. The requests that she enters belong to no account. Only she has the Tankers page.
- The dispatcher gives out roles and can rename anyone, and every history then shows the new name.
  Dispatchers can demote or disable each other. Someone who can't rename herself is told to ask one.
- A plumber can report a leak at her own home, and take that job. Her figures then count as a plumber's.

### Requests and jobs
- A closed request's figures and address can't be changed until it's reopened, except by a delivery at
  a followed home.
- A job that's taken stays in the queue until it's repaired, and a planned visit doesn't change its rank.
- A visit can be planned for today or the 13 days after. It's marked late once it's been missed, or if
  it's after today and leaves more dry days before the next water than going now would.

### Counting days
- Days are Jordan's, whatever the device's clock says. Amounts are whole liters, up to 100,000.
- Figures count from the morning of the day they're given, and run down by themselves from then on.
- On a water day, each form for figures offers "Today's water has been and gone". With it, the liters
  given are what the tank holds tonight and tomorrow morning. If that day is canceled, they count from
  its morning, though the request's page and its history still say that the box was checked.
- A tank has to cover the whole of a day's use and loss, or that day is dry. Dry days are counted from
  today. A repair doesn't save the water of its own day, since the plumber may come in the evening.
- Water days in a row, usual or added, are one turn, and the tank is full the morning after each. During
  a turn, a request's page says when it ends, or else that it goes on for at least seven more days.
- Once the last day to repair has passed, the queue says what stopping the leak at once would save.
  "Repair by" then reads "At once" if that's every dry day, "Right away" if it's some, and "Saves no
  day" if it's none. A request's page also shows the last day that saves one, if that's after today.

### Repaired homes
- Marking a repair takes that day's loss from the tank at once, and the page then shows a daily loss of 0.
- The home leaves the queue, but is *followed* until its next water, reckoned from the repair's day by
  the water days as they now stand, and for as long as it has a booking. Its page and My home keep its
  forecast meanwhile. Repairs from before the app had tankers aren't followed.
- Reopened, it leaks again from the morning of its last report, correction or delivery.

### Bookings
- A home's load, and the dry days that a booking leaves, count an open request's leak throughout,
  whatever visit is planned. If a full tank can't cover one day, the page says that in place of a load.
- An open or followed home has one booking at most, from 1 liter to the tank's size, on a day from today
  to the eve of its next water. That's checked as it's saved, so it stays as it is if the tank's size or
  the water days then change. It also outlasts a repair and a reopening.
- A booking is marked "not needed" if the home faces no dry days, and otherwise late if it was missed or
  comes after the first dry day.
- Whoever may see the request sees its booking, on its page and on its card in My home or My jobs.
- On the request's page and the Tankers page, a booking that wasn't missed has a line with the dry days
  that it leaves, and the date of the first. Its liters are added on the morning of their day, up to the
  tank's size, so they add nothing on a day whose water is still to fill the tank.
- Where there's a line, the request's chart has the box "With the booked load", which works together
  with the choice of a repair's day. It starts unchecked, and does so again at midnight, if the next
  water moves, or for a booking that's made afresh.
- The booking form starts from the load shown, or else from the booking that's being changed, with the
  load beside it.
- The Tankers page adds up the liters booked for each day, including a past day whose booking was missed.

### Deliveries
- A delivery is at least 1 liter, at an open or followed home, booked or not, even while a plumber has
  the job. It leaves today's "been and gone" box checked. The page still says when the figures were
  estimated, and adds the day of the latest delivery since.
- A report or a correction stands as given, and each delivery since is added on its own day. A delivery
  that an older build saved stands as the sum that it made then.
- If a request has changed since its page was opened, whoever sends a delivery or a booking is told so,
  and can send it again.
- The history shows each booking, change, cancellation and delivery, with the liters given, even if the
  tank couldn't take them all. A booking that ends with a delivery or its request has no line of its own.

### Finding a caller
- Records are newest first, but a request whose number is searched for comes before the rest.
- A Jordanian phone number is found with or without +962. If a customer gives two, either is found,
  and the link dials the first.
- A saved number reads from left to right in the order typed, in any digits and either language. It
  does in its field too, where any Arabic words that are mixed in with it then run that way as well.

### Narrow windows
- On the Tankers page and in Records, all of each row is in view without scrolling sideways, from 320
  pixels up, whatever was typed. The Tankers page breaks no date across lines, and below 1,088 pixels it
  shows each home as a card.

### Water days
- A neighborhood gets water on chosen weekdays, every one to four weeks.
- The dispatcher can add or cancel a single day, from last week to four weeks after this one.
- Changing the usual days leaves past days, and single days that were added or canceled, as they were.
  It does apply to today, so if today's water has already come, the dispatcher adds that day again.
- Two neighborhoods can't share a name, and one that has ever had a request can't be removed.
