// A home's address, for those who may see it.
import editing { Draft }
import icons { Icon }
import messages { translate }
import ../../src/request { Contact }
import ../../src/requests { Detail }
import ./layout { Field }

pub view ContactCard(detail: Detail) {
  <div class="card stack">
    <h2>{translate("The home")}</h2>
    if detail.contact is some(contact) { <ContactLines contact={contact}/> }
    <PrivacyNote/>
  </div>
}

pub view ContactLines(contact: Contact) {
  <address>
    <p class="with-icon"><Icon name={icons.user}/><bdi>{contact.name}</bdi></p>
    <p class="with-icon"><Icon name={icons.map_pin}/><bdi>{contact.address}</bdi></p>
    <p class="with-icon">
      <Icon name={icons.phone}/>
      <a href="tel:{contact.phone.replace(" ", "")}" dir="ltr">{contact.phone}</a>
    </p>
    if not contact.note.is_blank() {
      <p class="with-icon"><Icon name={icons.sticky_note}/><bdi>{contact.note}</bdi></p>
    }
  </address>
}

pub view PrivacyNote() {
  <p class="with-icon muted">
    <Icon name={icons.lock}/>
    <small>
      {translate(
        "Only the customer, the dispatcher and the plumber who has the job can see the address and phone number."
      )}
    </small>
  </p>
}

pub view ContactFields(edit contact: Draft<Contact>) {
  <div class="field-pairs">
    <Field label={translate("Who to ask for")} value={edit @contact.name} required/>
    <Field label={translate("Phone")} type="tel" value={edit @contact.phone} required/>
  </div>
  <Field
    label={translate("Address")}
    hint={translate("The street, building and floor, and a landmark.")}
    value={edit @contact.address}
    required
  />
  <div>
    <label>
      {translate("Anything else the plumber should know")}
      <textarea value={edit @contact.note}></textarea>
    </label>
  </div>
}
