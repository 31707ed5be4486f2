// What's saved about one leak.
import server/store
import ../share/days { Day }
import ../share/delivery { Delivery }
import ../share/repair { Repair }
import ../share/supply { Schedule }
import ../share/tank { Figures, Reading, SomeLiters }
import ../share/tanker { Booking }
import ./roles { Role }

pub type Leak = tank | float_valve | pipe | toilet | tap | heater | unknown

pub data Job { plumber_id: Text, visit: Day? = none }

pub type Status = waiting | taken(Job) | repaired | canceled

// Every plumber sees this, so it has no text that someone could type an address into. A request
// that came by phone has no `customer_id`.
pub data Request {
  number: Int,
  customer_id: Text?,
  neighborhood_id: Text,
  leak: Leak,
  reported_at: Moment,
  estimate: Reading,  // The last report or correction.
  estimated_by: Role,
  status: Status = :waiting,
  revision: Int = 0,       // The number of its latest event.
  repair: Repair? = none,  // Older repairs weren't saved here, so those homes aren't followed.
  booking: Booking? = none,
  deliveries: List<Delivery> = [],  // Since `estimate`, into which older builds added theirs.
}

pub Request is store.Row { estimate as "reading" }

pub fn Request.is_open(self) -> Bool { @status is :waiting | :taken(_) }

// Whether the home has been repaired, and its tank is still being watched.
pub fn Request.is_followed(self, today: Day, schedule: Schedule) -> Bool {
  @status is :repaired
    and @repair is some(made)
    and (@booking is not none or made.awaits_water(today, schedule))
}

pub fn Request.plumber_id(self) -> Text? {
  if @status is :taken(job) { job.plumber_id } else { none }
}

// ## The home's water
//
// It's worked out afresh for each query, by the water days as they now stand, in three steps:
// 1. `estimate` is the last report or correction, which stands as given.
// 2. `after_deliveries` adds each delivery since, on its day.
// 3. `forecast_start` stops the leak, if the home is repaired now.
//
// A repair comes last because it isn't new figures. If the home is reopened, it has leaked ever
// since the reading of step 2.

pub fn Request.after_deliveries(self, schedule: Schedule) -> Reading {
  claim if @deliveries.is_empty() { result == @estimate }
  claim result.figures.daily_loss == @estimate.figures.daily_loss

  delivery.replay(@estimate, @deliveries, schedule)
}

pub fn Request.forecast_start(self, schedule: Schedule) -> Reading {
  claim if @is_open() { result == @after_deliveries(schedule) }
  claim if @status is :repaired and @repair is some(made) {
    result == made.applied_to(@after_deliveries(schedule), schedule)
  }

  repair.allow_for(@repair_in_force(), @after_deliveries(schedule), schedule)
}

fn Request.repair_in_force(self) -> Repair? {
  if @status is :repaired { @repair } else { none }
}

// Only these four change what the steps go by.
pub fn Request.correct(edit self, estimate: Reading) {
  @estimate = estimate
  @deliveries = []
}

pub fn Request.add_delivery(edit self, liters: SomeLiters, day: Day) {
  @deliveries.push(Delivery { liters, day, repair: @repair_in_force() })
  @repair = @repair.map(made => Repair { ..made, has_delivery_since: true })
}

pub fn Request.mark_repaired(edit self, day: Day) {
  @status = :repaired
  @repair = Repair { day }
}

pub fn Request.reopen(edit self) {
  @status = :waiting
  @repair = none
}

// ## Its address and its history

// A form shows the message that follows each `where`.
pub type Name = Text
  where not it.is_blank() and it.char_count() <= 100, "Enter a name of up to 100 characters."

pub type Phone = Text
  where not it.is_blank() and it.char_count() <= 30, "Enter a phone number of up to 30 characters."

pub type Address = Text
  where not it.is_blank() and it.char_count() <= 300, "Enter an address of up to 300 characters."

pub type Note = Text where it.char_count() <= 1_000, "Keep the note to 1,000 characters."

// Everything that could lead someone to the home.
pub data Contact { name: Name, phone: Phone, address: Address, note: Note = "" }

// The private half of a request. Whoever may see its contact is sent all of that.
pub data Household { contact: Contact }

pub type Happening =
  | reported(Figures)
  | corrected(Figures)
  | readdressed
  | taken
  | planned(Day)
  | released
  | repaired
  | canceled
  | reopened
  | booked(Booking)
  | rebooked(Booking)
  | unbooked(Booking)
  | delivered(SomeLiters)

pub data Event { at: Moment, user_id: Text, what: Happening }
