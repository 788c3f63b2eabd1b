// The screens where a designer types a pattern.
import calls
import drafts
import editing { Draft }
import icons { Icon }
import router
import widgets/dialog
import ../../share/design { Design }
import ../../share/pattern_text
import ../../src/plans { Plan, SavedPlan }
import ./layout { Shell }
import ./plan_fields { PlanFields }

view NewRugScreen() at "/rugs/new" in Shell {
  live yarns = await Server.plans.starting_yarns()
  var draft = Draft<Plan>.blank().preset((edit new) => new.yarns.set(@yarns))

  <title>"New rug"</title>
  <h1>"New rug"</h1>
  <form
    class="wide-form"
    edits={edit @draft}
    key={1}
    on.submit={
      id = await Server.plans.add(form)
      router.push("/rugs/{id}")
    }
  >
    <drafts.Autosave name="plan"/>
    <PlanFields plan={edit @draft}>
      <button class="primary">"Save the rug"</button>
      <button
        type="button"
        on.click={
          form.reset()
          router.push("/")
        }
      >
        "Cancel"
      </button>
    </PlanFields>
  </form>
}

view EditRugScreen(id: Text) at "/rugs/{id}/edit" in Shell {
  live saved = await Server.plans.saved(id)
  live locked = @saved.lock.count
  var draft = Draft.of(@saved.plan)
  live warning = objection(@saved, @draft.value())

  <title>"Edit {@saved.plan.title}"</title>
  <header>
    <hgroup>
      <h1>"Edit {@saved.plan.title}"</h1>
      match @locked {
        0 => <p>"Nothing has been woven, so every row can change."</p>
        1 => <p>"Row 1 is woven or on the loom, so it's locked."</p>
        else => <p>"Rows 1 to {@locked} are woven or on the loom, so they're locked."</p>
      }
    </hgroup>
    if @locked == 0 { <DeleteButton id={id} plan={@saved.plan}/> }
  </header>
  <form
    class="wide-form"
    edits={edit @draft}
    key={id}
    on.submit={
      await Server.plans.update(id, form)
      router.push("/rugs/{id}")
    }
  >
    <drafts.Autosave name="plan"/>
    <PlanFields plan={edit @draft} locked={@locked} warning={@warning}>
      <button class="primary">"Save changes"</button>
      <button
        type="button"
        on.click={
          form.reset()
          router.push("/rugs/{id}")
        }
      >
        "Cancel"
      </button>
    </PlanFields>
  </form>
}

view DeleteButton(id: Str, plan: Plan) {
  live decision = calls.deciding_on(plan)

  <button
    class="ghost"
    on.click={
      if await dialog.confirm("Delete {plan.title}?", accept: "Delete", is_destructive: true) {
        await Server.plans.delete(id, @decision.seen)
        router.push("/")
      }
    }
  >
    <Icon name={icons.trash}/>"Delete this rug"
  </button>
}

fn objection(saved: SavedPlan, typed: Plan?) -> Text? {
  saved.lock.objection(try design_in(saved.plan), try design_in(try typed))
}

fn design_in(plan: Plan) -> Design? {
  rows = pattern_text.parse(plan.pattern) catch _ { return none }
  Design { rows, yarns: plan.yarns }
}
