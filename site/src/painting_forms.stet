// The master's forms, which add a painting and edit one.
import editing { Draft }
import icons { Icon }
import messages
import widgets/dialog { Dialog }
import ../../share/painting { Painting, Span, Work }
import ../../src/albums { Plan }
import ../../src/paintings { Details }
import ../../src/people { Person }
import ./fields { TitleFields }
import ./language { local }
import ./warnings { accepts_losses }

pub view NewPaintingForm(plan: Plan, people: [Person]) {
  var draft = Draft<Details>.blank()

  <form
    class="card new-painting"
    aria-label={say(:new_painting)}
    edits={edit @draft}
    key={plan.id}
    on.submit={
      if @draft.value() is some(details) {
        work = Work { id: "", title: details.title, painter_id: details.painter_id }
        if not await accepts_losses(
          plan,
          plan.paintings + [Painting { work, span: details.span }],
        ) {
          return
        }
      }

      _ = await Server.paintings.add(plan.id, form)
      form.reset()
    }
  >
    <PaintingFields details={edit @draft} people={people}/>
    <button><Icon name={icons.plus}/>{say(:add)}</button>
  </form>
}

pub view PaintingEditor(plan: Plan, painting: Painting, people: [Person], on.close) {
  live work = painting.work
  var draft =
    Draft.of(Details { title: @work.title, painter_id: @work.painter_id, span: painting.span })

  <Dialog aria-label={say(:edit_painting)} on.close={on.close()}>
    <form
      edits={edit @draft}
      key={@work.id}
      on.submit={
        if @draft.value() is some(details) {
          if not await accepts_losses(plan, with_details(plan.paintings, @work.id, details)) {
            return
          }
        }

        await Server.paintings.update(plan.id, @work.id, form)
        await on.close()
      }
    >
      <h2>{say(:edit_painting)}</h2>
      <PaintingFields details={edit @draft} people={people}/>
      <footer>
        <button type="button" on.click={on.close()}>{say(:cancel)}</button>
        <button class="primary">{say(:save)}</button>
      </footer>
    </form>
  </Dialog>
}

fn with_details(paintings: [Painting], id: Str, details: Details) -> List<Painting> {
  paintings.map(painting => {
    if painting.work.id != id { return painting }
    work = Work { ..painting.work, title: details.title, painter_id: details.painter_id }
    Painting { work, span: details.span }
  })
}

view PaintingFields(edit details: Draft<Details>, people: [Person]) {
  live painters = people.filter(it => not it.is_disabled or it.id == @details.painter_id.text())

  <TitleFields title={edit @details.title}/>
  <div>
    <label>
      {say(:painter)}
      <select value={edit @details.painter_id} required>
        <option value="">{say(:choose)}</option>
        for person in @painters { <option value={person.id}>{local(person.name)}</option> }
      </select>
    </label>
  </div>
  <div>
    <label>
      {say(:size)}
      <select value={edit @details.span}>
        for span in Span.all key span { <option value={span.name}>{span_name(span)}</option> }
      </select>
    </label>
  </div>
}

pub fn span_name(span: Span) -> Text {
  match span {
    :one_page => say(:one_page)
    :own_opening => say(:own_opening)
    :two_pages => say(:two_pages)
  }
}

table Say       | text: Literal? {
  new_painting  | `New painting`
  add           | `Add painting`
  edit_painting | `Edit a painting`
  cancel        | `Cancel`
  save          | `Save`
  painter       | `Painter`
  choose        | `Choose…`
  size          | `Takes up`
  one_page      | `One page`
  own_opening   | `One page, facing a blank`
  two_pages     | `Two pages`
}

Say is translated
