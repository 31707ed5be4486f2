# Notes

## Open questions for the owner
None.

## Rules that must always hold
- A home facing more dry days always ranks above one facing fewer.
- Projected water is never below zero or above the tank's size.
- A home has the same water whether a water day was added or canceled before its deliveries were
  recorded, or after.
- "Today's water has been and gone" is never saved for a day on which nobody checked it.
- The load shown fits in the tank on its day. Delivered then, it leaves no dry day through the day it
  says, and a liter less would leave one.
- A booking's line counts just the days that the chart shows dry, with the booked load and no repair
  chosen.
- Checking "With the booked load" or typing in the booking form saves nothing, and moves no home in
  any list.
- Every open or followed home facing dry days is on the Tankers page, above those facing fewer.
- A repair on the last day shown leaves the home with no dry day, and a repair a day later doesn't.
- An address is visible only to its customer, the dispatcher and the one plumber who has the job now.
  The same goes for the name, phone number and note that come with it, and for whose home it is.
- A job has at most one plumber. She takes it herself, and only while nobody else has it. She
  keeps it only while she's a plumber.
- Only a request's customer, its plumber and the dispatcher can change it, and only its customer and
  the dispatcher can change its address.
- Nobody reports a leak in another person's name. A request is never deleted, and never moves to
  another customer or neighborhood.
- Every change to a request goes in its history, under whoever made it. The history shows each time
  that a job is taken or ends, and is never rewritten.
- Only a dispatcher can change the name that a history shows.
- A customer makes at most 50 changes to requests in a day.
- Only the dispatcher changes neighborhoods and their water days.
- Only the dispatcher books, changes or cancels a load. Otherwise a booking only ends with a delivery,
  or when its request is canceled.
- Only a home's customer and the dispatcher record a delivery.
- A request's second delivery of a day counts only if whoever records it says that it's another.

## Other rules that a user would notice
### Who may do what
- Anyone can join, as a customer. A customer reports leaks, and sees their own requests, their place
  in the queue and everyone's water days. They may cancel a request, and reopen one that's closed.
- A customer may correct their figures while no plumber has the job, even those that a worker has
  corrected, since leaks do get worse.
- A plumber sees every request without its address. She takes jobs, and on her own jobs she plans the
  visit, corrects the figures, marks the repair or hands the job back. She may take any number of
  jobs, and loses each address when its job ends.
- A plumber can also report a leak at her own home, and take that job. Her figures then count as a
  plumber's.
- At her own home, a plumber or a dispatcher is "the customer" in the history for whatever any
  customer could have done. For the rest she's named, as she would be at any other home.
- The dispatcher sees everything, gives out roles and enters requests that come by phone, which
  belong to no account. She may do whatever a customer or a job's plumber may, but doesn't take jobs.
- A plumber can't change her own name. Nor can a customer whom any request's history names, from her
  time as a worker. Her account's page tells her to ask the dispatcher. Everyone else changes their own.
- The dispatcher can change anyone's name under People, and every history then shows the new one.
- A plumber who is disabled or given another role loses her jobs, which go back to waiting.
- A customer who chose the wrong neighborhood cancels the request and reports it again.
- A closed request's figures and address can't be changed until it's reopened, except that a delivery
  adds to a followed home's water.
- A customer can't report or reopen a leak while they have three open.
- A customer's 50 changes a day count each report, correction, change of address, delivery,
  cancellation and reopening. The count starts again at 3 a.m., and until then the dispatcher can act
  for them.

### Counting days
- Days are Jordan's, whatever the device's clock says. Amounts are whole liters, up to 100,000.
- Figures count from the morning of the day they're given, and run down by themselves from then on.
- On a water day, each form for figures offers "Today's water has been and gone". If that's checked,
  the liters given are what the tank holds tonight and tomorrow morning. Today still isn't dry, and any
  later water day fills the tank. If that day is canceled, the figures count from its morning.
- The box starts unchecked, unless the figures being corrected were given today with it checked. If it
  was checked on an earlier day, it's unchecked however the form comes back, and the rest of what was
  typed stays, for up to a week. It isn't saved if the form arrives after midnight, or the neighborhood
  has no water that day.
- A request's page and its history say that the box was checked, even if the day is then canceled.
- A dry day is one with no piped water on which the tank can't cover the whole day's use and loss.
  They're counted from today until the next turn begins, which is shown as "Next water".
- Water days in a row, usual or added, are one turn. The tank is full the morning after each, except
  as that box says. During a turn, a request's page says when it ends.
- If today and the seven days after it all have water, a home faces no dry days, its next water is
  tomorrow, and its page says only that the turn goes on for at least seven more days.
- Among homes facing as many dry days, the tank that empties sooner goes first, then the older request.
- A repair doesn't save the water of its own day, since the plumber may come in the evening.
- The queue shows the last day on which a repair prevents every dry day. Once that has passed, it says
  what stopping the leak at once would still save. A request's own page also shows the last day that
  saves at least one, if that's after today.
- If a home faces dry days and stopping the leak now would save none, "Repair by" reads "Saves no day".
  If it would save them all, it reads "At once", and if only some, "Right away". Each says to go now.
- A job that's taken stays in the queue until it's repaired. A planned visit doesn't change its rank.
- A visit can be planned for today or the 13 days after. It's marked late once it's been missed, or if
  it's after today and leaves more dry days before the next water than going now would.

### Repaired homes
- Marking a repair takes that day's loss from the tank at once, unless it's a water day. Nothing leaks
  after that, and the page shows a daily loss of 0.
- The home leaves the queue, but is *followed* until its next water, reckoned from the repair's day by
  the water days as they now stand. It's also followed while it has a booking. Its page and My home
  keep its forecast meanwhile. Repairs from before the app had tankers aren't followed.
- Reopened, it leaks again from the morning of its latest figures, which are those of its last report,
  correction or delivery. A repair isn't new figures.

### Tankers
- An open or followed home facing dry days shows its load. The day is its first dry day, from today on.
  The liters are the fewest that, added that morning, cover as many whole days before the next water
  as the tank's size allows. An open request's leak counts throughout, whatever visit is planned. If a
  full tank can't cover one day, the page says that instead.
- Such a home, dry days or not, has one booking at most: from 1 liter to the tank's size, on a day from
  today to the eve of its next water. That's checked as it's saved, so it stays as it is if the tank's
  size or the water days then change.
- The form for a new booking starts from the load shown. The form for a change starts from the booking,
  and shows the load beside it.
- A booking changes no forecast or rank. It's marked "not needed" if the home faces no dry days, and
  otherwise late if it was missed or comes after the first dry day. It outlasts a repair and a
  reopening. Whoever may see the request sees it on its page, and on its card in My home or My jobs.
- On the request's page and the Tankers page, a booking has a line with the dry days that it leaves,
  from today until the next water, and the date of the first. Its liters are added on the morning of
  their day, up to the tank's size, so a load adds nothing on a day whose water is still to fill the
  tank. An open request's leak counts throughout, whatever visit is planned.
- A booking that was missed has no line. One that now falls on or after the next water adds nothing.
- The booking form shows the line for the liters and day that are in it, unless they'd be refused.
- Where there's a line, the request's chart has the box "With the booked load", for whoever sees the
  request. It works together with the choice of a repair's day, which doesn't change the line. It starts
  unchecked, and does so again at midnight, if the next water moves, or for a booking that's made afresh.
- A delivery is 1 to 100,000 liters that came today, at an open or followed home, booked or not, even
  while a plumber has the job. They're added to today's water, up to the tank's size. The other
  figures, whose they are, and today's "been and gone" box stay. The page still says when those were
  estimated, and adds the day of the delivery.
- A home's water follows from its last report or correction, which stands as given, with each delivery
  since added on its day, by the water days as they now stand. A delivery that an older build saved
  stands as the sum that it made then.
- A delivery or a booking is refused if the request has changed since its page was opened. The person
  is told, and can send it again.
- Where a request already has a delivery today, the form lists today's, with their liters and times,
  and has the box "This is another delivery". Without it, the delivery is refused and nothing is saved.
  It's unchecked each time that the form opens, and again if one more is listed while it's open.
- The history shows each booking, change, cancellation and delivery, with the liters given, even if
  the tank couldn't take them all. A booking that ends with a delivery or its request has no line of
  its own.
- Only the dispatcher has the Tankers page. It lists every open or followed home that faces dry days
  or has a booking, ranked as the queue is. The liters booked for each day are above, including a past
  day whose booking was missed. Drivers have no accounts. No date on the page is broken across lines.
- On the Tankers page and in Records, all of each row is in view without scrolling sideways, from 320
  pixels up, whatever was typed. Below 1,088 pixels, the Tankers page shows each home as a card.

### Finding a caller
- Records are newest first, but a request whose number is searched for comes before the rest.
- A Jordanian phone number is found with or without +962. If a customer gives two, either is found,
  and the link dials the first.
- A saved number reads from left to right in the order typed, in any digits and either language. It
  does in its field too, where any Arabic words that are mixed in with it then run that way as well.

### Water days
- A neighborhood gets water on chosen weekdays, every one to four weeks.
- The dispatcher can add or cancel a single day, from last week to four weeks after this one.
- Changing the usual days leaves past days, and single days that were added or canceled, as they were.
  It does apply to today, so if today's water has already come, the dispatcher adds that day again.
- Two neighborhoods can't share a name, and one that has ever had a request can't be removed.
