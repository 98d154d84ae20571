// Where the master lists the paintings and puts them in order. A new order is only a draft until
// it's saved, so trying one out undoes nobody's answer.
import calls
import icons { Icon }
import messages
import router
import extra/sortable { Sortable }
import widgets/dialog
import widgets/toasts
import ../../share/forecast { answers_lost }
import ../../share/painting { Painting, ids_of, in_order }
import ../../share/placement { AnswerId, answer_ids }
import ../../src/albums { Plan }
import ../../src/paintings
import ../../src/people { Person }
import ./album_frame { AlbumFrame }
import ./answer_panel { Request }
import ./books { Books }
import ./language { local, plain }
import ./layout { Shell }
import ./painting_forms { NewPaintingForm, PaintingEditor, span_name }
import ./pictures { PictureButton }
import ./plans { painter_of, preview }
import ./warnings { describe_losses }

// Once an order has been sent, it can't be discarded until the server says what became of it. It's
// `in_doubt` if the page has given up waiting, and a try may still arrive.
type Stage = saved | unsaved | saving | in_doubt

view PaintingsScreen(id: Text) at "/albums/{id}/paintings" in Shell {
  live plan = await Server.albums.plan(id)
  live everyone = await Server.people.list()
  var order: List<Text>? = none  // the draft, as ids
  var is_in_doubt = false
  live stage: Stage = if Server.paintings.reorder.pending_for(id) is not none {
    :saving
  } else if @is_in_doubt {
    :in_doubt
  } else if @order is some(ids) and in_order(@plan.paintings, ids) != @plan.paintings {
    :unsaved
  } else {
    :saved
  }

  // Otherwise a draft that matches the saved order would come back when that next changed.
  task drop_matched_draft {
    run while @order is not none and @stage is :saved

    @order = none
  }

  <AlbumFrame plan={@plan} has_draft={@stage is not :saved}>
    if @plan.may_plan {
      <NewPaintingForm plan={@plan} people={@everyone}/>
      if @plan.paintings.is_empty() {
        <p class="empty">{say(:none_yet)}</p>
      } else {
        <Arranger
          plan={@plan}
          people={@everyone}
          stage={@stage}
          order={edit @order}
          is_in_doubt={edit @is_in_doubt}
        />
      }
    } else {
      <p class="empty">{say(:released)}</p>
    }
  </AlbumFrame>
}

view Arranger(
  plan: Plan,
  people: [Person],
  stage: Stage,
  edit order: List<Text>?,
  edit is_in_doubt: Bool,
) {
  var editing_id: Text? = none

  // The bar's warning was given at the last move. It follows later answers, but the master may not
  // notice that, and its words don't change if it already named the painting.
  var known_answers = List<AnswerId>()
  live saved_order = ids_of(plan.paintings)
  live decision = calls.deciding_on(@saved_order)
  live arranged = in_order(plan.paintings, @order else @saved_order)
  live lost = answers_lost(plan.standings, @arranged)

  task guard_draft {
    run while stage is not :saved
    restart on stage

    await router.ask_before_leaving(
      say(if stage is :unsaved { :leave_unsaved } else { :leave_sent })
    )
  }

  // A late try is refused if the order that it was to replace has gone.
  task end_doubt {
    restart on @saved_order

    @is_in_doubt = false
  }

  fn move(step: sortable.Move<Text>) {
    var ids = ids_of(@arranged)
    step.apply(edit ids, id => id)
    @order = ids
    @known_answers = answer_ids(plan.standings)
  }

  fn save() {
    sent = ids_of(@arranged)
    warned = answer_ids(@lost).filter(id => @known_answers.has(id))
    await Server.paintings.reorder(plan.id, @decision.seen, sent, warned) catch e {
      // Any other failure says nothing of an earlier try.
      if e.kind is :uncertain { @is_in_doubt = true }
      if e.kind is :invalid { @is_in_doubt = false }

      // The bar now warns afresh. The refusal can come before the screen has the answer.
      if e.code == "unwarned" {
        latest = await Server.albums.plan(plan.id)
        @known_answers = answer_ids(latest.standings)
      }

      fail e
    }

    @is_in_doubt = false

    // A move that was made while this was being saved stays as a draft.
    if ids_of(@arranged) == sent { @order = none }
    toasts.show(say(:order_saved), kind: :success)
  }

  <div class="arranger">
    <div class="stack order">
      <p class="muted">{say(:how_to_move)}</p>
      <Sortable
        items={@arranged}
        id={painting => painting.work.id}
        name={painting => plain(painting.work.title)}
        label={say(:order)}
        on.move={move(value)}
      >
        view row(painting) {
          <PaintingRow plan={plan} painting={painting} on.change={@editing_id = painting.work.id}/>
        }
      </Sortable>
    </div>
    <div class="preview"><Books plan={preview(plan, @arranged)}/></div>
  </div>
  if stage is not :saved {
    <div class="draft-bar">
      <p role="status">
        if stage is :saving {
          <strong>{say(:saving)}</strong>
        } else {
          <strong>
            {say(if stage is :in_doubt { :in_doubt } else { :unsaved })}
          </strong> " "
          {describe_losses(@lost)}
        }
      </p>
      <button disabled={stage is not :unsaved} on.click={@order = none}>{say(:discard)}</button>
      <button class="primary" on.click={await save()}>{say(:save_order)}</button>
    </div>
  }
  if plan.paintings.first_where(it => it.work.id == @editing_id) is some(painting) {
    <PaintingEditor plan={plan} painting={painting} people={people} on.close={@editing_id = none}/>
  }
}

view PaintingRow(plan: Plan, painting: Painting, on.change) {
  live title = plain(painting.work.title)
  live decision = calls.deciding_on(painting)

  fn remove() {
    id = painting.work.id
    rest = plan.paintings.filter(other => other.work.id != id)
    lost = answers_lost(plan.standings, rest).filter(it => it.placement.work.id != id)
    if await dialog.confirm(
      say(:really_remove(local(painting.work.title))),
      describe_losses(lost),
      say(:remove),
      is_destructive: true,
    ) {
      await Server.paintings.remove(plan.id, @decision.seen, answer_ids(lost))
    }
  }

  <div class="painting-row">
    <div>
      <strong>{local(painting.work.title)}</strong>
      <small class="muted">
        {painter_of(plan, painting.work)}
        if painting.span is not :one_page { " · {span_name(painting.span)}" }
      </small>
    </div>
    <PictureButton
      plan={plan}
      work={painting.work}
      class="ghost icon"
      aria-label={say(:picture_of(@title))}
    >
      <Icon name={icons.image_plus}/>
    </PictureButton>
    <button class="ghost icon" aria-label={say(:edit_one(@title))} on.click={on.change()}>
      <Icon name={icons.pencil}/>
    </button>
    <button class="ghost icon" aria-label={say(:remove_one(@title))} on.click={await remove()}>
      <Icon name={icons.trash_2}/>
    </button>
    <Request plan={plan} painting_id={painting.work.id}/>
  </div>
}

table Say                    | text: Literal? {
  none_yet                   | `Add the first painting above. Both editions are laid out as you go.`
  how_to_move                | `Drag paintings into order. Nothing changes for the painters until you save.`
  order                      | `Order of the paintings`
  unsaved                    | `This order isn't saved yet.`
  saving                     | `The order is being saved.`
  in_doubt                   | `The order that was sent may yet be saved. Save again to be sure.`
  leave_unsaved              | `Leave without saving the new order?`
  leave_sent                 | `Leaving won't stop the order that was sent from being saved. Leave anyway?`
  discard                    | `Discard`
  save_order                 | `Save order`
  order_saved                | `The order has been saved.`
  edit_one(title: Text)      | `Edit {title}`
  remove_one(title: Text)    | `Remove {title}`
  really_remove(title: Text) | `Remove “{title}” from the album?`
  remove                     | `Remove`
  released                   | `This album has been released, so it can't be changed.`
  picture_of(title: Text)    | `Choose a picture of {title}`
}

Say is translated
