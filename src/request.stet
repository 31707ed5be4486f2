// What's saved about one leak.
import server/store
import ../share/days { Day }
import ../share/delivery { Delivery }
import ../share/repair { Repair }
import ../share/supply { Schedule }
import ../share/tank { Figures, Reading, SomeLiters }
import ../share/tanker { Booking }
import ./roles { Role }

pub type Leak = tank | float_valve | pipe | toilet | tap | heater | unknown

pub data Job { plumber_id: Text, visit: Day? = none }

pub type Status = waiting | taken(Job) | repaired | canceled

// Every plumber sees this, so it has no text that someone could type an address into. A request
// that came by phone has no `customer_id`.
pub data Request {
  number: Int,
  customer_id: Text?,
  neighborhood_id: Text,
  leak: Leak,
  reported_at: Moment,
  estimate: Reading,  // The last report or correction.
  estimated_by: Role,
  status: Status = :waiting,
  revision: Int = 0,       // The number of its latest event.
  repair: Repair? = none,  // Older repairs weren't saved here, so those homes aren't followed.
  booking: Booking? = none,
  // Since `estimate`. Older builds added theirs into that instead.
  deliveries: List<Delivery> = [],
}

pub Request is store.Row { estimate as "reading" }

pub fn Request.is_open(self) -> Bool { @status is :waiting | :taken(_) }

// Whether the home has been repaired, and its tank is still being watched.
pub fn Request.is_followed(self, today: Day, schedule: Schedule) -> Bool {
  @status is :repaired
    and @repair is some(made)
    and (@booking is not none or made.awaits_water(today, schedule))
}

// The figures after its last report, correction or delivery, which still have the leak.
pub fn Request.after_deliveries(self, schedule: Schedule) -> Reading {
  claim if @deliveries.is_empty() { result == @estimate }
  claim result.figures.daily_loss == @estimate.figures.daily_loss

  delivery.replay(@estimate, @deliveries, schedule)
}

pub fn Request.repair_in_force(self) -> Repair? {
  if @status is :repaired { @repair } else { none }
}

// What its forecast starts from.
pub fn Request.forecast_start(self, schedule: Schedule) -> Reading {
  claim if @is_open() { result == @after_deliveries(schedule) }
  claim if @status is :repaired and @repair is some(made) {
    result == made.applied_to(@after_deliveries(schedule), schedule)
  }

  latest = @after_deliveries(schedule)
  if @repair_in_force() is some(made) { made.applied_to(latest, schedule) } else { latest }
}

pub fn Request.plumber_id(self) -> Text? {
  if @status is :taken(job) { job.plumber_id } else { none }
}

// A form shows the message that follows each `where`.
pub type Name = Text
  where not it.is_blank() and it.char_count() <= 100, "Enter a name of up to 100 characters."

pub type Phone = Text
  where not it.is_blank() and it.char_count() <= 30, "Enter a phone number of up to 30 characters."

pub type Address = Text
  where not it.is_blank() and it.char_count() <= 300, "Enter an address of up to 300 characters."

pub type Note = Text where it.char_count() <= 1_000, "Keep the note to 1,000 characters."

// Everything that could lead someone to the home.
pub data Contact { name: Name, phone: Phone, address: Address, note: Note = "" }

// The private half of a request. Whoever may see its contact is sent all of that.
pub data Household { contact: Contact }

pub type Happening =
  | reported(Figures)
  | corrected(Figures)
  | readdressed
  | taken
  | planned(Day)
  | released
  | repaired
  | canceled
  | reopened
  | booked(Booking)
  | rebooked(Booking)
  | unbooked(Booking)
  | delivered(SomeLiters)

pub data Event { at: Moment, user_id: Text, what: Happening }
