// Where the master compares the bindings, and chooses one.
import calls
import messages
import widgets/dialog { Dialog }
import ../../share/binding { Binding }
import ../../share/extent { extent_of }
import ../../src/albums { Plan }
import ./bindings { binding_name }

pub view BindingDialog(plan: Plan, has_draft: Bool, on.close) {
  var chosen = plan.binding
  live decision = calls.deciding_on(plan.binding)

  <Dialog aria-label={say(:heading)} on.close={on.close()}>
    <form
      on.submit={
        await Server.albums.set_binding(plan.id, @decision.seen, @chosen)
        await on.close()
      }
    >
      <h2>{say(:heading)}</h2>
      <p class="muted">
        {say(:hint)}
        if has_draft { " {say(:for_saved_order)}" }
      </p>
      <fieldset class="choices" aria-label={say(:heading)}>
        for binding in Binding.all key binding {
          <label>
            <input
              type="radio"
              name="binding"
              value={binding.name}
              checked={@chosen == binding}
              autofocus={@chosen == binding}
              on.change={@chosen = binding}
            />
            <Choice plan={plan} binding={binding}/>
          </label>
        }
      </fieldset>
      <footer>
        <button type="button" on.click={on.close()}>{say(:cancel)}</button>
        <button class="primary">{say(:save)}</button>
      </footer>
    </form>
  </Dialog>
}

view Choice(plan: Plan, binding: Binding) {
  live extent = extent_of(plan.paintings, binding)

  <span class="choice">
    <span>
      {binding_name(binding)}
      if binding == plan.binding { " " <span class="badge">{say(:current)}</span> }
    </span>
    <small>{say(:extent(@extent.pages, @extent.blanks, @extent.gatherings))}</small>
  </span>
}

table Say         | text: Literal? {
  heading         | `Binding`
  hint            | `Sewing may add blank pages, so that each two-page painting is on one piece of paper. No painter will have to answer again.`
  for_saved_order | `These counts are for the saved order.`
  current         | `Current`
  extent(pages: Int, blanks: Int, gatherings: Int) | `{pages, plural, other {# pages}} · {blanks, plural, =0 {no blanks} one {# blank} other {# blanks}} · {gatherings, plural, =0 {no gatherings} one {# gathering} other {# gatherings}}`
  cancel          | `Cancel`
  save            | `Save binding`
}

Say is translated
