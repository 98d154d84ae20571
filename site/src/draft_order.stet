// A new order for an album's paintings. It's only a draft until it's saved, so trying one out
// undoes nobody's answer.
import calls { CallError, Seen }
import messages
import router
import extra/sortable
import widgets/toasts
import ../../share/forecast { answers_lost }
import ../../share/painting { ids_of, in_order }
import ../../share/placement { AnswerId, answer_ids }
import ../../src/albums { Plan }
import ../../src/paintings
import ./warnings { describe_losses }

pub helper draft_order(plan: Plan) {
  var order: List<Text>? = none  // as ids

  // The bar's warning was given at the last move. It follows later answers, but the master may not
  // notice that, and its words don't change if it already named the painting.
  var known_answers = List<AnswerId>()

  // Whether the page has given up waiting for a save that may still arrive.
  pub var is_in_doubt = false

  pub live saved_order = ids_of(plan.paintings)

  pub live arranged = if @order is some(ids) {
    in_order(plan.paintings, ids)
  } else {
    plan.paintings
  }

  pub live lost = answers_lost(plan.standings, @arranged)
  pub live is_saving = Server.paintings.reorder.pending_for(plan.id) is not none

  // Once an order has been sent, it can't be discarded until the server says what became of it.
  pub live is_sent = @is_saving or @is_in_doubt
  pub live exists = @is_sent or @arranged != plan.paintings

  pub fn move(step: sortable.Move<Text>) {
    var ids = ids_of(@arranged)
    step.apply(edit ids, id => id)
    @order = ids
    @known_answers = answer_ids(plan.standings)
  }

  pub fn discard() { @order = none }

  // `seen` is the saved order that this is to replace.
  pub fn save(seen: Seen<List<Text>>) {
    sent = ids_of(@arranged)
    warned = answer_ids(@lost).filter(id => @known_answers.has(id))
    await Server.paintings.reorder(plan.id, seen, sent, warned) catch e {
      await take_failure(e)
      fail e
    }

    @is_in_doubt = false

    // A move that was made while this was being saved stays as a draft.
    if ids_of(@arranged) == sent { @order = none }
    toasts.show(say(:order_saved), kind: :success)
  }

  // The draft stays, whether the save was refused or lost.
  fn take_failure(error: CallError) {
    @is_in_doubt = match error.kind {
      :uncertain => true
      :invalid => false
      else => @is_in_doubt  // This says nothing of an earlier try.
    }

    // The bar now warns afresh. The refusal can come before the screen has the answer.
    if error.code == "unwarned" {
      latest = await Server.albums.plan(plan.id)
      @known_answers = answer_ids(latest.standings)
    }
  }

  // A late try is refused if the order that it was to replace has gone.
  task end_doubt {
    run while not plan.paintings.is_empty()  // as long as there is a list to arrange
    restart on @saved_order

    @is_in_doubt = false
  }

  // Otherwise a draft that matches the saved order would come back when that next changed.
  task drop_matched_draft {
    run while @order is not none and not @exists

    @order = none
  }
}

// Draw this for as long as the list is, even with no draft, so that it notices when someone else
// changes the saved order.
pub view DraftBar(draft: draft_order) {
  live decision = calls.deciding_on(draft.saved_order)

  task guard_leaving {
    run while draft.exists
    restart on draft.is_sent

    await router.ask_before_leaving(say(if draft.is_sent { :leave_sent } else { :leave_unsaved }))
  }

  if draft.exists {
    <div class="draft-bar">
      <p role="status">
        if draft.is_saving {
          <strong>{say(:saving)}</strong>
        } else {
          <strong>
            {say(if draft.is_in_doubt { :in_doubt } else { :unsaved })}
          </strong> " "
          {describe_losses(draft.lost)}
        }
      </p>
      <button disabled={draft.is_sent} on.click={draft.discard()}>{say(:discard)}</button>
      <button class="primary" on.click={await draft.save(@decision.seen)}>
        {say(:save_order)}
      </button>
    </div>
  }
}

table Say       | text: Literal? {
  unsaved       | `This order isn't saved yet.`
  saving        | `The order is being saved.`
  in_doubt      | `The order that was sent may yet be saved. Save again to be sure.`
  leave_unsaved | `Leave without saving the new order?`
  leave_sent    | `Leaving won't stop the order that was sent from being saved. Leave anyway?`
  discard       | `Discard`
  save_order    | `Save order`
  order_saved   | `The order has been saved.`
}

Say is translated
