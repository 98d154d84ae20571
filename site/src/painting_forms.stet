// The master's forms, which add a painting and edit one.
import editing { Draft }
import icons { Icon }
import messages
import widgets/dialog { Dialog }
import ../../share/details { Details, details_of }
import ../../share/painting { Painting, Span }
import ../../src/albums { Plan }
import ../../src/paintings
import ../../src/people { Person }
import ./fields { TitleFields }
import ./language { drawable }
import ./warnings { warn_of_losses }

pub view NewPaintingForm(plan: Plan, people: [Person]) {
  var draft = Draft<Details>.blank()

  <form
    class="card new-painting"
    aria-label={say(:new_painting)}
    edits={edit @draft}
    key={plan.id}
    on.submit={
      warned = await warn_of_losses(plan, with_addition(plan.paintings, @draft.value())) else return
      _ = await Server.paintings.add(plan.id, warned, form)
      form.reset()
    }
  >
    <PaintingFields details={edit @draft} people={people}/>
    <button><Icon name={icons.plus}/>{say(:add)}</button>
  </form>
}

pub view PaintingEditor(plan: Plan, painting: Painting, people: [Person], on.close) {
  live work = painting.work
  var draft = Draft.of(details_of(painting))

  <Dialog aria-label={say(:edit_painting)} on.close={on.close()}>
    <form
      edits={edit @draft}
      key={@work.id}
      on.submit={
        edited = with_details(plan.paintings, @work.id, @draft.value())
        warned = await warn_of_losses(plan, edited) else return
        await Server.paintings.update(plan.id, @work.id, warned, form)
        await on.close()
      }
    >
      <h2>{say(:edit_painting)}</h2>
      <PaintingFields details={edit @draft} people={people}/>
      <footer>
        <button type="button" on.click={on.close()}>{say(:cancel)}</button>
        <button class="primary">{say(:save)}</button>
      </footer>
    </form>
  </Dialog>
}

// In these two, `typed` is none if the form has a mistake. It then isn't sent, so nothing changes.
// Nor does anything if the server will refuse the title.
fn with_addition(paintings: [Painting], typed: Details?) -> List<Painting> {
  details = typed else return paintings
  added = details.to_painting(id: "") catch _ { return paintings }
  paintings + [added]
}

fn with_details(paintings: [Painting], id: Str, typed: Details?) -> List<Painting> {
  details = typed else return paintings
  paintings.map(painting => {
    if painting.work.id != id { return painting }
    details.applied_to(painting) catch _ { painting }
  })
}

view PaintingFields(edit details: Draft<Details>, people: [Person]) {
  live painters = people.filter(it => not it.is_disabled or it.id == @details.painter_id.text())

  <TitleFields title={edit @details.title} path="title."/>
  <div>
    <label>
      {say(:painter)}
      <select value={edit @details.painter_id} required>
        <option value="">{say(:choose)}</option>
        // This decides who may approve, and two names can look alike.
        for person in @painters {
          <option value={person.id}>"{drawable(person.name)} · {person.email}"</option>
        }
      </select>
    </label>
  </div>
  <div>
    <label>
      {say(:size)}
      <select value={edit @details.span}>
        for span in Span.all key span { <option value={span.name}>{span_name(span)}</option> }
      </select>
    </label>
  </div>
}

pub fn span_name(span: Span) -> Text {
  match span {
    :one_page => say(:one_page)
    :own_opening => say(:own_opening)
    :two_pages => say(:two_pages)
  }
}

table Say       | text: Literal? {
  new_painting  | `New painting`
  add           | `Add painting`
  edit_painting | `Edit a painting`
  cancel        | `Cancel`
  save          | `Save`
  painter       | `Painter`
  choose        | `Choose…`
  size          | `Takes up`
  one_page      | `One page`
  own_opening   | `One page, facing a blank`
  two_pages     | `Two pages`
}

Say is translated
