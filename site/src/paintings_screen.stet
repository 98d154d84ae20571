// Where the master lists the paintings and puts them in order.
import calls
import icons { Icon }
import messages
import extra/sortable { Sortable }
import widgets/dialog
import ../../share/forecast { answers_lost }
import ../../share/painting { Painting }
import ../../share/placement { answer_ids }
import ../../src/albums { Plan }
import ../../src/paintings
import ../../src/people { Person }
import ./album_frame { AlbumFrame }
import ./answer_panel { Request }
import ./books { Books }
import ./draft_order { DraftBar, draft_order }
import ./language { drawable, raw }
import ./layout { Shell }
import ./painting_forms { NewPaintingForm, PaintingEditor, span_name }
import ./pictures { PictureButton }
import ./plans { painter_of, preview }
import ./warnings { describe_losses }

view PaintingsScreen(id: Text) at "/albums/{id}/paintings" in Shell {
  live plan = await Server.albums.plan(id)
  live everyone = await Server.people.list()
  live draft = draft_order(@plan)

  <AlbumFrame plan={@plan} has_draft={@draft.exists}>
    if @plan.may_plan {
      <NewPaintingForm plan={@plan} people={@everyone}/>
      if @plan.paintings.is_empty() {
        <p class="empty">{say(:none_yet)}</p>
      } else {
        <Arranger plan={@plan} people={@everyone} draft={@draft}/>
      }
    } else {
      <p class="empty">{say(:released)}</p>
    }
  </AlbumFrame>
}

view Arranger(plan: Plan, people: [Person], draft: draft_order) {
  var editing_id: Text? = none

  <div class="arranger">
    <div class="stack order">
      <p class="muted">{say(:how_to_move)}</p>
      <Sortable
        items={draft.arranged}
        id={painting => painting.work.id}
        name={painting => raw(painting.work.title)}
        label={say(:order)}
        on.move={draft.move(value)}
      >
        view row(painting) {
          <PaintingRow plan={plan} painting={painting} on.change={@editing_id = painting.work.id}/>
        }
      </Sortable>
    </div>
    <div class="preview"><Books plan={preview(plan, draft.arranged)}/></div>
  </div>
  <DraftBar draft={draft}/>
  if plan.paintings.first_where(it => it.work.id == @editing_id) is some(painting) {
    <PaintingEditor plan={plan} painting={painting} people={people} on.close={@editing_id = none}/>
  }
}

view PaintingRow(plan: Plan, painting: Painting, on.change) {
  live title = raw(painting.work.title)
  live decision = calls.deciding_on(painting)

  fn remove() {
    id = painting.work.id
    rest = plan.paintings.filter(other => other.work.id != id)
    lost = answers_lost(plan.standings, rest).filter(it => it.placement.work.id != id)
    if await dialog.confirm(
      say(:really_remove(drawable(painting.work.title))),
      describe_losses(lost),
      say(:remove),
      is_destructive: true,
    ) {
      await Server.paintings.remove(plan.id, @decision.seen, answer_ids(lost))
    }
  }

  <div class="painting-row">
    <div>
      <strong>{drawable(painting.work.title)}</strong>
      <small class="muted">
        {painter_of(plan, painting.work)}
        if painting.span is not :one_page { " · {span_name(painting.span)}" }
      </small>
    </div>
    <PictureButton
      plan={plan}
      work={painting.work}
      class="ghost icon"
      aria-label={say(:picture_of(@title))}
    >
      <Icon name={icons.image_plus}/>
    </PictureButton>
    <button class="ghost icon" aria-label={say(:edit_one(@title))} on.click={on.change()}>
      <Icon name={icons.pencil}/>
    </button>
    <button class="ghost icon" aria-label={say(:remove_one(@title))} on.click={await remove()}>
      <Icon name={icons.trash_2}/>
    </button>
    <Request plan={plan} painting_id={painting.work.id}/>
  </div>
}

table Say                    | text: Literal? {
  none_yet                   | `Add the first painting above. Both editions are laid out as you go.`
  how_to_move                | `Drag paintings into order. Nothing changes for the painters until you save.`
  order                      | `Order of the paintings`
  edit_one(title: Text)      | `Edit {title}`
  remove_one(title: Text)    | `Remove {title}`
  really_remove(title: Text) | `Remove “{title}” from the album?`
  remove                     | `Remove`
  released                   | `This album has been released, so it can't be changed.`
  picture_of(title: Text)    | `Choose a picture of {title}`
}

Say is translated
