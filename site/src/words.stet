// Words that several screens use.
import messages { translate }
import ../../src/roles { Role }

pub fn role_name(role: Role) -> Text {
  match role {
    :customer => translate("Customer")
    :plumber => translate("Plumber")
    :dispatcher => translate("Dispatcher")
  }
}
