# Before the Tank Runs Dry

This is a request desk for a women's plumbing cooperative in Jordan, in Arabic and English. Homes there get piped water only on certain days and store it in roof tanks, so a leak can leave one dry until its next turn. The desk puts first the homes that face the most dry days, and shows the last day on which a repair prevents them.

Customers report a leak with rough figures for their tank. Plumbers take jobs, plan visits and correct the figures. The dispatcher keeps each neighborhood's water days, and enters the requests that come by phone.

A home that faces dry days is also shown the load that it needs from a tanker, and a repaired home is followed until its next water. The dispatcher books loads, and sees on the Tankers page what dry days each one leaves. She or the customer records each delivery.

## Try it
You need Stet, and Node 22.15 or later. In a fresh copy of this project, start the app:

    ADMIN_EMAIL=dina@example.com ADMIN_PASSWORD=try-the-tank-desk stet run

1. Open http://127.0.0.1:8080, press **English** if the page is in Arabic, and sign in with that email address and password. You're the dispatcher. The queue is empty, and shows today's date in Jordan.
2. Under **Water days**, press **Add a neighborhood**. Name it Marka, check the weekday that was yesterday in Jordan, and press **Add**. Marka's next water is then six days away.
3. Under **Queue**, press **Enter a phone request**. Choose Marka and Leaking pipe, and leave the tank's size at 2000. Enter 1800 for the water left, 200 for daily use and 300 for daily loss.
4. Enter Umm Khaled as who to ask for, 079 555 0101 as the phone and 12 Olive Street as the address. Press **Send the request**.

The request's page says **3 dry days**, and under "Repair by" it says **Tomorrow**. The home goes through 500 liters a day, so its 1,800 cover three of the six days. A repair tomorrow leaves 800 liters, which is just enough for the other four.

To try the other roles, invite a plumber under **People**, or sign out and press **Create an account** to join as a customer. `stet run` prints their mail in place of sending it. The app saves in the folder data/, so stop it and delete that to start afresh.

## What's proved, and what's only tested
A rule that's proved holds for every input. One that's only tested holds for the cases that were tried. `stet prove` checks the proofs, and `stet test` runs the tests.

### The rules of SPEC.md
**A home facing more dry days always ranks above one facing fewer.** This is proved of the queue, of My jobs and of the Tankers page. So is the rule for a tie, which goes to the tank that empties sooner, and then to the lower request number. It's only tested that requests are numbered by age, and that a report or a correction saves what was typed.

**Projected water never falls below zero.** This is proved, and so is that it never rises above the tank's size. Each day's water is proved to follow from the day before, back to the latest figures, however old they are. Finding what day it is in Jordan is only tested.

**An address is visible only to its customer, the dispatcher and the one plumber who has taken the job.** It's proved that those three are sent it, and that for anyone else no reply, refusal or saved change depends on it. Reporting or changing an address is proved to copy it into no other table. It's only tested that sign-in finds the right person, that the dispatcher's calls refuse everyone else, and that joining and the other password calls give nothing away.

**A repair by the last day shown prevents every dry day.** It's proved that a repair on or before that day leaves no dry day before the next water, and that one a day later leaves at least one. Likewise, a repair by the last useful day saves at least one dry day, and a later one saves none. Where even a repair by tonight leaves a dry day, the count of those that stopping the leak at once would save is proved too.

### The lists and the forecast
- It's proved that plumbers and the dispatcher get the queue, and that nobody else does. It has each open request once, with a forecast from that request's own figures and water days, and a request's place is its position there.
- It's proved that My jobs has just the plumber's own jobs, and a customer's list just their own requests. Those lists and a request's page have the same forecasts as the queue. It's only tested that a customer's list is newest first.
- It's proved that the next water is the first day of the next turn, however far off that is, or tomorrow if today and the seven days after it all have water. No water day is dry. Any other day before the next water is dry if the tank can't cover it, and only then.
- It's proved that adding or canceling one water day changes no other. Changing the usual days changes neither the past 70 days nor the day that last filled each tank. It's only tested which dates the usual days fall on, and that the dispatcher's changes are saved.
- It's proved that water which has been and gone doesn't fill the tank again, and that any later water day does. The box "Today's water has been and gone" is only saved for the day on which its form says it was checked. It's only tested when the box is offered, that the form gives the right day, that a box from an earlier day is unchecked, and that one from today is saved.

### Visits and repairs
- It's proved that waiting for a later visit is only said to cost nothing if it leaves the same dry days as going now. It's only tested how many days waiting costs, and when a visit is marked late.
- It's proved that a repair takes its day's loss from the tank unless that's a water day, and that nothing leaks after it. The home is left with the dry days that were forecast for a repair on that day, and waits for the same next water unless its water days change. It's only tested that marking a repair saves today as its day, and what reopening does.

### Tankers
- It's proved that a load is worked out for each home that faces dry days, unless a full tank can't cover one day, and for no other home. The load is for the first dry day, fits in the tank then, and lasts until the next water or for as many whole days as fit. Delivered that day, it leaves no dry day through the day that it says, and a liter less leaves one.
- It's proved that the Tankers page gets each open or followed home that faces dry days or has a booking, once, with its own forecast and booking, and gets no other. The liters booked for each day are only tested.
- It's proved that making or changing a booking leaves the home's forecast and rank as they were, and that a booking is marked late or not needed just when NOTES.md says. It's only tested that canceling one leaves the forecast and rank alone. The limits on a booking's liters and day are only tested too.
- It's proved that a booking leaves just the dry days that are worked out for the chart, with that load and no repair, unless it was missed. A load never adds a dry day, and one that comes on or after the next water saves none. With a load and any repair, each evening's water follows from the day before. If the load comes as booked and nothing else changes, the home's later forecasts have the water that was shown. It's only tested that the booking form's line follows its fields and goes when they'd be refused, and that typing there or checking "With the booked load" saves nothing.
- It's proved that a delivery adds its liters to today's water, up to the tank's size. It leaves the last report or correction, whose that is, and the job as they were. The home has the same water whether a water day is changed before the delivery or after. It's only tested that a correction takes the place of the deliveries before it, and how a later repair or reopening counts with them.
- It's proved that a delivery is refused if the request has changed since the version that was seen, so two that are sent at once can't both count. A request's second delivery of a day is refused unless it's said to be another. It's only tested that the page sends the version that was seen, lists today's deliveries and starts with its box unchecked. It's also only tested that other deliveries go through, and that bookings and deliveries are refused at a home that's neither open nor followed.

### Who may do what
- It's proved that a plumber takes a job herself, and only while it's waiting. Otherwise only its customer, its plumber and the dispatcher change a request, and only its customer and the dispatcher change its address. Nobody reports in another's name, no request is deleted or moved, and only the dispatcher changes neighborhoods. The finer permissions, such as who may cancel or correct, are only tested. So is that allowed changes go through, and all that's done to accounts and invitations.
- It's proved that only the dispatcher books, changes or cancels a load, and that only she and the home's customer record a delivery. A booking otherwise ends only with a delivery or a canceled request. That proof goes by the history, and it's only tested that each of these is entered there as what it is.
- It's proved that each change to a request's figures, job or booking adds a line to its history, under the account that made it. No line is ever changed or removed, and a customer adds at most 50 in a day. Each line's time and details are only tested, and so is that a change to the address, name, phone or note adds a line.
- It's proved that a request's entry in the queue doesn't depend on which account is its customer's. Its history names whoever did a plumber's or a dispatcher's work, and otherwise never names the customer. It's only tested that a request's page is given that history, and that nothing else in a reply gives away whose home it is, even a plumber's or a dispatcher's.
- It's proved that only a dispatcher can change a name that a history shows. It's only tested that a plumber whom no history names yet can't rename herself either, and that dispatchers and other customers can.
- Four rules are checked at each change, and aren't proved. Only the dispatcher sets someone else's name, whoever has a job is still a plumber, a request's neighborhood exists, and a neighborhood with requests isn't removed.

### What the proofs leave out
The proofs trust Stet's store, and don't show that a call finishes. The address's proof is in src/privacy.stet. It covers the calls that are listed there, but not how long they take. A new call that reads an address won't compile until src/main.stet allows it.

Nothing about the screens is proved, so it's only tested that their words and charts show the numbers above. Tests open them as several people at once, and try stale screens, races, lost replies and restarts. They see that an address leaves the open screens of someone who may no longer have it, and they follow "Try it" on each day of the week. Some need Chromium, to open the Tankers page, and to measure the tables, the header and the order of a phone number's groups. That order in the Phone field was only checked by eye.

No native speaker has checked the Arabic, which is in site/catalogs/ar.json. The mail for accounts is in English.

## Limits
The owner has kept these rules, though each can mislead.
- The ranking trusts the figures that it's given. A customer can replace them whenever no plumber has the job, even after a correction, so each request shows whose figures it has.
- The same water recorded again on a later day isn't caught.
- A delivery always counts as today's, so one that's recorded a day late can hide a dry day.
- Any delivery ends a booking, however small it is. So does canceling the request, with no warning.
- A repaired home's water can't be corrected without reopening its request.
- Dry days after the next water aren't shown, so on its eve even a burst pipe reads "No deadline".
- Two leaks at one home aren't added together.
- The dispatcher can't tell which account made a request, so she can't disable one that makes false reports.

## Known faults
- Two phone numbers are dialed as one if the first isn't a whole Jordanian number, and Records then misses the second if it's searched for with +962.
- The Tankers page's search only finds a phone number as it was written.
- "With the booked load" can start checked for a booking that was made afresh while the screen was away.
- Liters are refused if they have an Arabic thousands mark, as in ١٬٢٠٠, which is how an ar-JO browser shows them.
- If two people change a phone number at once, Stet's own message quotes the other's with its Arabic groups reversed. It does the same when it quotes typing that it couldn't put back.

## The code
SPEC.md is the owner's brief, and NOTES.md has the detailed rules. AGENTS.md says what to keep in mind when you change the code. `stet run --watch` serves the app at http://127.0.0.1:8081, and rebuilds it as you edit.
- share/ has the sums that both the server and the page use. Start with forecast.stet and tanker.stet.
- src/ is the server. request.stet says how a home's water follows from its estimate, deliveries and repair. state.stet has the saved data and lists its rules, and access.stet says who may see and do what.
- site/src/ has the screens.
- The tests are in the .tests files of src/ and share/, one for each feature.

## Stet's parts
The page uses the look, data_table, dialog, toasts, menus, avatar and icons. It leaves out combobox, since a phone's own select suits a few dozen neighborhoods, and seven checkboxes are plainer than a MultiSelect. It leaves out tooltips, which a touch screen doesn't show, and tabs, since each list has its own address.

## Putting it online
Stet's pages are experimental, and `stet doc KNOWN.pages` lists their known bugs.

For a hosting service, run `stet release --verify --target x86_64-linux-gnu` and then `stet deploy docker`, which adds a Dockerfile and out/backup. Ship everything in out/, and give it these settings. `stet doc DEPLOY BACKUPS` has the rest.
- HOST=0.0.0.0 serves other machines, and PORT is 8080 by default. HOSTS lists the names that people call it by, separated by commas, such as notes.example.com or a router's nas.lan or nas.fritz.box. The server refuses any other, apart from an address or a local name such as localhost.
- STET_BEHIND_PROXY=https says that a proxy in front of it handles TLS. With no proxy, as on a local network, set it to `none`. Passwords and cookies then travel unencrypted.
- DATA is the folder that it saves in, which has to be on a disk that lasts. After the first start, set DATA_THERE=1, so that it won't start empty if that disk is missing. Back it up with `out/backup --from FOLDER --to NEW_FOLDER`, and never with cp.
- ADMIN_EMAIL and ADMIN_PASSWORD add a dispatcher. Use an address that's yours, since its mail can reset the password. If no dispatcher can sign in, a new address adds another.
- SMTP is the mail relay's HOST:PORT, and SMTP_LOGIN is user:password@HOST if it needs a login. MAIL_FROM is the sender's address, and SITE_URL is where a mail's links lead.
