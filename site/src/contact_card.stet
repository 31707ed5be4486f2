// A home's address, for those who may see it.
import editing { Draft }
import icons { Icon }
import messages { translate }
import widgets/dialog
import ../../share/phones
import ../../src/corrections
import ../../src/request { Contact }
import ../../src/requests { Detail }
import ./layout { Field, SaveOrCancel }

pub view ContactCard(detail: Detail) {
  var is_editing = false

  <div class="card stack">
    <header class="row">
      <h2>{translate("The home")}</h2>
      if detail.allowed.has(:readdress) {
        <button class="small end" on.click={@is_editing = true}>
          {translate("Change the details")}
        </button>
      }
    </header>
    if detail.contact is some(contact) {
      <ContactLines contact={contact}/>
      if @is_editing {
        <ContactEditor id={detail.summary.id} contact={contact} on.close={@is_editing = false}/>
      }
    }
    <PrivacyNote/>
  </div>
}

view ContactEditor(id: Text, contact: Contact, on.close) {
  var draft = Draft.of(contact)

  <dialog.Dialog class="roomy" aria-label={translate("Contact details")} on.close={on.close()}>
    <form
      edits={edit @draft}
      key={id}
      on.submit={
        await Server.corrections.readdress(id, form)
        on.close()
      }
    >
      <h2>{translate("Contact details")}</h2>
      <ContactFields contact={edit @draft}/>
      <SaveOrCancel on.cancel={on.close()}/>
    </form>
  </dialog.Dialog>
}

pub view ContactLines(contact: Contact) {
  <address>
    <p class="with-icon"><Icon name={icons.user}/><bdi>{contact.name}</bdi></p>
    <p class="with-icon"><Icon name={icons.map_pin}/><bdi>{contact.address}</bdi></p>
    <p class="with-icon">
      <Icon name={icons.phone}/>
      <PhoneLink phone={contact.phone}/>
    </p>
    if not contact.note.is_blank() {
      <p class="with-icon"><Icon name={icons.sticky_note}/><bdi>{contact.note}</bdi></p>
    }
  </address>
}

pub view PhoneLink(phone: Str) {
  <a href="tel:{phones.dialed(phone)}"><PhoneNumber phone={phone}/></a>
}

// A browser reverses groups of Arabic digits even in left-to-right text, unless each stands alone.
pub view PhoneNumber(phone: Str) {
  <span class="phone" dir="ltr">
    for i, part in phones.parts(phone) key i { <bdi dir="ltr">{part}</bdi> }
  </span>
}

pub view PrivacyNote() {
  <p class="with-icon muted">
    <Icon name={icons.lock}/>
    <small>
      {translate(
        "Only the customer, the dispatcher and the plumber who has the job can see the address and phone number."
      )}
    </small>
  </p>
}

pub view ContactFields(edit contact: Draft<Contact>) {
  <div class="field-pairs">
    <Field label={translate("Who to ask for")} value={edit @contact.name} required/>
    <Field
      label={translate("Phone")}
      type="tel"
      class.as-typed={phones.may_be_reversed(@contact.phone.text())}
      value={edit @contact.phone}
      required
    />
  </div>
  <Field
    label={translate("Address")}
    hint={translate("The street, building and floor, and a landmark.")}
    value={edit @contact.address}
    required
  />
  <div>
    <label>
      {translate("Anything else the plumber should know")}
      <textarea value={edit @contact.note}></textarea>
    </label>
  </div>
}
