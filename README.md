# Before the Tank Runs Dry

A request desk for a women's plumbing cooperative in Jordan, in Arabic and English. Customers report a leak with rough figures for their roof tank. The app works out how many dry days each home faces before its next turn of piped water, ranks the queue by that, and shows the last day on which a repair prevents them. Plumbers take jobs, plan visits and correct the figures. The dispatcher keeps each neighborhood's water days, and enters the requests that come by phone.

A home that faces dry days is shown the load that it needs from a tanker, and a repaired home is followed until its next water. The dispatcher books loads and has them all on the Tankers page. Each booking says what dry days it leaves, and the request's chart can show its water. She or the customer records each delivery.

The ranking trusts the figures it's given. A customer can replace them whenever no plumber has the job, even after a correction, so each request shows whose figures it has.

    ADMIN_EMAIL=you@example.com ADMIN_PASSWORD=… stet run --watch    # then open http://127.0.0.1:8081
    stet test

That account is the dispatcher. Add a neighborhood under Water days, and invite plumbers under People. Anyone can join as a customer, with a code that's mailed to them, and `stet run` prints the mail. Dispatchers can rename anyone, and demote or disable each other. Both commands need Node 22.15 or later.

NOTES.md has the rules, and REVIEWS.md has what the reviews found at the time. In the code, start with share/forecast.stet, share/repair.stet, share/delivery.stet and share/tanker.stet for the sums, src/state.stet for the saved data and its rules, and src/access.stet for who may see and do what. The screens are in site/src/.

## What's proved, and what's only tested
| Proved | Only tested |
|-|-|
| Plumbers and the dispatcher, and nobody else, get the queue. It has each open request once, with a forecast from its own saved figures and water days. A home facing more dry days is above one facing fewer, and a tie goes to the tank that empties sooner, and then to the lower number. A request's place is its position in that queue | That a report or a correction saves the figures and address that were typed, and that requests are numbered by age |
| My jobs has just the plumber's own jobs, in the same order. A customer's list has just their own requests. Those, and a request's page, have the same forecasts as the queue | That a customer's list is newest first |
| Projected water is never below zero or above the tank's size. Each day's water follows from the day before, back to the latest figures, however old they are. Water that has been and gone doesn't fill the tank again, and any later water day does | What day it is in Jordan |
| A report or a correction only saves "Today's water has been and gone" for the day that its form says the box was checked on | When the box is offered, that the form gives the right day, that a box from an earlier day is unchecked, and that one from today is saved |
| A repair on or before the last day shown leaves no dry day before the next water, and one a day later leaves at least one. Likewise, a repair by the last useful day saves at least one dry day, and a later one saves none. Waiting for a later visit is only said to cost nothing if it leaves the same dry days as going now | How many days going now saves and waiting costs, and when a visit is marked late |
| A repair takes its day's loss from the tank unless that's a water day, and nothing leaks after it. The home is left with the dry days that were forecast for a repair on that day. Unless its water days change, it waits for the same next water | That marking a repair saves today as its day, and what reopening does |
| A load is worked out for each home that faces dry days, unless a full tank can't cover one day, and for no other. It's for the first dry day, fits in the tank then, and lasts until the next water or for as many whole days as fit. Delivered that day, it leaves no dry day through the day it says, and a liter less leaves one | The words that show it |
| Unless a booking was missed, the dry days that it leaves are the same as those worked out for the chart, with that load and no repair. A load never adds a dry day, and one that comes on or after the next water saves none. With a load and any repair, each evening's water follows from the day before. If the load comes as booked and nothing else changes, the home's later forecasts have the water that was shown | That the line and the chart show those numbers, that the form's line follows its fields and goes when they'd be refused, and that checking the box or typing saves nothing |
| The Tankers page gets each open or followed home that faces dry days or has a booking, once, and no other. They're in the queue's order, each with its own forecast and booking | The liters booked for each day |
| Making or changing a booking leaves the home's forecast and rank as they were. It's marked late or not needed just when NOTES.md says | The limits on a booking's liters and day |
| A delivery adds its liters to today's water up to the tank's size, and leaves the last report or correction, whose it is, and the job. That holds whatever the water days are or become, so the home has the same water whether one is changed before the delivery or after | That a correction takes the place of the deliveries before it, and how a later repair or reopening counts with them |
| A delivery is refused if the request has changed since the version that was seen, so two that are sent at once can't both count. It's also refused if the request already has one today, unless it's said to be another | That the page sends the version that was seen, lists today's deliveries and starts with its box unchecked. That the other deliveries go through, and that bookings and deliveries are refused at a home that's neither open nor followed |
| The next water is the first day of the next turn, however far off that is, or tomorrow if today and the seven days after it all have water. No water day is dry. Any other day before the next water is dry if the tank can't cover it, and only then. Adding or canceling one day changes no other. Changing the usual days changes neither the past 70 days nor the day that last filled each tank | Which dates the usual days fall on, and that the dispatcher's changes are saved |
| A request's saved address is sent to its customer, the dispatcher and the plumber who has the job. For anyone else, no reply, refusal or saved change depends on it. Reporting or changing an address copies it into no other table | That sign-in finds the right person, that the dispatcher's exports refuse everyone else, and that joining and the other password calls give nothing away |
| A request's entry in the queue doesn't depend on which account is its customer's. Its history names whoever did a plumber's or a dispatcher's work, and otherwise never names the customer | That a request's page is given that history, and that nothing else in a reply gives away whose home it is, even a plumber's or a dispatcher's |
| Only a dispatcher can change a name that a history shows | That a plumber whom no history names yet can't rename herself either, and that dispatchers and other customers can |
| A plumber takes a job herself, and only while it's waiting. Otherwise only its customer, its plumber and the dispatcher change a request, and only its customer and the dispatcher change its address. Nobody reports in another's name, and no request is deleted or moved. Only the dispatcher changes neighborhoods | The finer permissions, such as who may cancel or correct, that allowed changes go through, and all that's done to accounts and invitations |
| Only the dispatcher books, changes or cancels a load, and only she and the home's customer record a delivery. A booking otherwise ends only with a delivery or a canceled request | That each of these is entered in the history as what it is, since the proof goes by those entries |
| Each change to a request's figures, job or booking adds a line to its history, under the account that made it. No line is ever changed or removed, and a customer adds at most 50 in a day | That a change to the address, name, phone or note adds a line, and so counts among the 50. Also each line's time and details |

The proofs trust Stet's store, and don't show that a call finishes. The address's proof is in src/privacy.stet, and covers the exports that are listed there, but not how long they take. A new export that reads an address won't compile until src/main.stet allows it.

Four rules are checked at each change, and not proved: only the dispatcher sets someone else's name, whoever has a job is still a plumber, a request's neighborhood exists, and a neighborhood with requests isn't removed.

Canceling a booking should leave the home's forecast and rank alone, but that's neither proved nor tested.

Nothing about the screens is proved. Tests open them as several people at once, and try stale screens, races, lost replies and restarts. They also see that an address leaves the open screens of someone who may no longer have it. Some need Chromium, to open the Tankers page, and to measure its rows and those of Records, the queue and the header on a phone, and the order of a phone number's groups. That order in the Phone field was only checked by eye.

No native speaker has checked the Arabic, which is in site/catalogs/ar.json. The mail for accounts is in English.

## Limits
The owner has kept these rules, though each can mislead.
- The same water recorded again on a later day isn't caught.
- A delivery always counts as today's, so one that's recorded a day late can hide a dry day.
- Any delivery ends a booking, however small it is. So does canceling the request, with no warning.
- A repaired home's water can't be corrected without reopening its request.
- Dry days after the next water aren't shown, so on its eve even a burst pipe reads "No deadline".
- Two leaks at one home aren't added together.
- The dispatcher can't tell which account made a request, so she can't disable one that makes false reports.

## Known faults
- Two phone numbers are dialed as one if the first isn't a whole Jordanian number, and Records then misses the second if it's searched for with +962.
- The Tankers page's search only finds a phone number as it was written.
- "With the booked load" can start checked for a booking that was made afresh while the screen was away.
- Liters are refused if they have an Arabic thousands mark, as in ١٬٢٠٠, which is how an ar-JO browser shows them.
- If two people change a phone number at once, Stet's own message quotes the other's with its Arabic groups reversed. It does the same when it quotes typing that it couldn't put back.

## Stet's parts
The page uses the look, data_table, dialog, toasts, menus, avatar and icons. It leaves out combobox, since a phone's own select suits a few dozen neighborhoods, and seven checkboxes are plainer than a MultiSelect. It leaves out tooltips, which a touch screen doesn't show, and tabs, since each list has its own address.

## Putting it online
Stet's pages are experimental, and `stet doc KNOWN.pages` lists their known bugs.

For a hosting service, run `stet release --verify --target x86_64-linux-gnu` and then `stet deploy docker`, which adds a Dockerfile and out/backup. Ship everything in out/, and give it these settings. `stet doc DEPLOY BACKUPS` has the rest.
- HOST=0.0.0.0 serves other machines, and PORT is 8080 by default. HOSTS lists the names that people call it by, separated by commas, such as notes.example.com or a router's nas.lan or nas.fritz.box. The server refuses any other, apart from an address or a local name such as localhost.
- STET_BEHIND_PROXY=https says that a proxy in front of it handles TLS. With no proxy, as on a local network, set it to `none`. Passwords and cookies then travel unencrypted.
- DATA is the folder that it saves in, which has to be on a disk that lasts. After the first start, set DATA_THERE=1, so that it won't start empty if that disk is missing. Back it up with `out/backup --from FOLDER --to NEW_FOLDER`, and never with cp.
- ADMIN_EMAIL and ADMIN_PASSWORD add a dispatcher. Use an address that's yours, since its mail can reset the password. If no dispatcher can sign in, a new address adds another.
- SMTP is the mail relay's HOST:PORT, and SMTP_LOGIN is user:password@HOST if it needs a login. MAIL_FROM is the sender's address, and SITE_URL is where a mail's links lead.
