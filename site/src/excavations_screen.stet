// Where a curator lists an excavation.
import ../../src/excavations
import ./forms { Field }
import ./layout { Shell }

view ExcavationsScreen() at "/" in Shell {
  <h1>"Excavations"</h1>
  <form
    on.submit={
      _ = await Server.excavations.add(form)
      form.reset()
    }
  >
    <Field label="Name" name="name" required/>
    <Field label="Site code" name="code" required/>
    <Field label="Region" name="region" required/>
    <button class="primary">"Add excavation"</button>
  </form>
}
