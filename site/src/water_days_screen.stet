// Every neighborhood that the cooperative serves.
import messages { translate }
import ../../src/neighborhoods
import ./layout { Field, Shell }

view WaterDaysScreen() at "/" in Shell {
  live areas = await Server.neighborhoods.list()

  <main class="flow">
    <ul class="list">
      for area in @areas { <li>{area.name}</li> }
    </ul>
    <form on.submit={_ = await Server.neighborhoods.add(form)}>
      <Field label={translate("Name")} name="name" required/>
      <button class="primary">{translate("Add")}</button>
    </form>
  </main>
}
