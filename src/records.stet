// The dispatcher's record of every request, for finding one when a customer calls.
import fields
import text_search
import extra/data_table { Query, ServerPage }
import server/backend { Staff, User }
import ../share/phones
import ./access
import ./neighborhoods
import ./request { Contact, Leak, Request }
import ./state { State }
import ./summary { Stage, stage_of }

pub data Record {
  id: Text,
  number: Int,
  contact: Contact,
  neighborhood: Text,
  leak: Leak,
  reported_at: Moment,
  stage: Stage,
}

pub Record is fields.Fields

// Newest first, but a request whose number was searched for comes before the rest.
export query search(staff: Staff, db: State, query: Query) -> ServerPage<Record> {
  (words, stages) = (query.search_words(), query.filter_values("stage"))
  var found = List<Record>()
  for row in db.requests.all().reversed() {
    record = record_of(db, User.of_staff(staff), row.key(), row.value())
    is_wanted = stages.is_empty() or stages.has(record.stage.name)
    if is_wanted and words.all(word => record.mentions(word)) { found.push(record) }
  }

  found.sort_by(record => not words.has("{record.number}"))
  query.page_of(found)
}

fn record_of(db: State, user: User, id: Str, saved: Request) -> Record {
  Record {
    id,
    number: saved.number,
    contact: access.contact(db, user, id) else panic("the dispatcher sees every address"),
    neighborhood: neighborhoods.find(db, saved.neighborhood_id).name,
    leak: saved.leak,
    reported_at: saved.reported_at,
    stage: stage_of(saved),
  }
}

fn Record.mentions(self, word: Str) -> Bool {
  text = "{@number} {@contact.name} {@contact.phone} {@contact.address} {@neighborhood}"
  text_search.contains(text, word) or phones.mentions(@contact.phone, word)
}
