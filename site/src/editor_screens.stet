// The screens where a designer types a pattern.
import editing { Draft }
import router
import ../../src/plans
import ./layout { Shell }
import ./plan_fields { PlanFields }

view NewRugScreen() at "/rugs/new" in Shell {
  live yarns = await Server.plans.starting_yarns()
  var draft = Draft<plans.Plan>.blank().preset((edit new) => new.yarns.set(@yarns))

  <title>"New rug"</title>
  <h1>"New rug"</h1>
  <form
    class="wide-form"
    edits={edit @draft}
    key={1}
    on.submit={
      id = await Server.plans.add(form)
      router.push("/rugs/{id}")
    }
  >
    <PlanFields plan={edit @draft}>
      <button class="primary">"Save the rug"</button>
      <button type="button" on.click={router.push("/")}>"Cancel"</button>
    </PlanFields>
  </form>
}
