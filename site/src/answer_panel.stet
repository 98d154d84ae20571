// Says what a painting faces and where its approval stands, and lets its own painter answer.
import calls
import icons { Icon }
import messages
import widgets/dialog { Dialog }
import ../../share/placement { Facing, Standing }
import ../../src/albums { Plan }
import ../../src/answers
import ./language { OtherLanguage, drawable, raw }
import ./plans { painter_of }
import ./status { StatusBadge }

// `writing_id` is the painting that a request is being written for. The form is in its panel, so
// the screen has to keep drawing that.
pub view AnswerPanel(plan: Plan, standing: Standing, edit writing_id: Text?) {
  live work = standing.placement.work
  live facing = standing.placement.facing

  <div class="stack answer" tabindex="-1">
    <StatusBadge status={standing.status}/>
    <hgroup>
      <h3>{drawable(@work.title)}</h3>
      <p><OtherLanguage words={@work.title}/></p>
      <p>{say(:painted_by(painter_of(plan, @work)))}</p>
    </hgroup>
    <p class="facing">{describe_facing(plan, @facing)}</p>
    if standing.status is :asked_again(earlier) {
      <p class="muted earlier">{describe_change(earlier, @facing)}</p>
    }
    <Request plan={plan} painting_id={@work.id}/>
    if @work.painter_id == plan.my_id and plan.released_at is none {
      <AnswerButtons album_id={plan.id} standing={standing} writing_id={edit @writing_id}/>
    }
  </div>
}

// The server only sends a request's words to its painter and the masters.
pub view Request(plan: Plan, painting_id: Str) {
  if plan.requests.get(painting_id) is some(text) {
    <blockquote class="request" dir="auto">{text}</blockquote>
  }
}

// If the placement changes while this is on the screen, the next press is stopped, with a notice.
view AnswerButtons(album_id: Str, standing: Standing, edit writing_id: Text?) {
  live id = standing.placement.work.id
  live title = raw(standing.placement.work.title)
  live decision = calls.deciding_on(standing)

  <div class="row">
    if standing.status is not :approved {
      <button
        class="primary"
        aria-label={say(:approve_one(@title))}
        on.click={await Server.answers.approve(album_id, @decision.seen)}
      >
        <Icon name={icons.check}/>{say(:approve)}
      </button>
    }
    if standing.status is not :change_requested {
      <button aria-label={say(:request_one(@title))} on.click={@writing_id = @id}>
        {say(:request)}
      </button>
    }
    if standing.is_answered() {
      <button
        class="ghost"
        aria-label={say(:take_back_one(@title))}
        on.click={await Server.answers.take_back(album_id, @decision.seen)}
      >
        <Icon name={icons.undo_2}/>{say(:take_back)}
      </button>
    }
  </div>
  if @writing_id == @id {
    <Dialog aria-label={say(:request_one(@title))} on.close={@writing_id = none}>
      <form
        key={@id}
        on.submit={
          await Server.answers.request_change(album_id, @decision.seen, form)
          if @writing_id == @id { @writing_id = none }
        }
      >
        <h2>{say(:request_one(drawable(standing.placement.work.title)))}</h2>
        <label>
          {say(:what_to_change)} <textarea name="text" dir="auto" rows="4" required></textarea>
        </label>
        <p class="muted">{say(:who_reads)}</p>
        <footer>
          <button type="button" on.click={@writing_id = none}>{say(:cancel)}</button>
          <button class="primary">{say(:send)}</button>
        </footer>
      </form>
    </Dialog>
  }
}

pub fn describe_facing(plan: Plan, facing: Facing) -> Text {
  match facing {
    :blank => say(:faces_blank)
    :itself => say(:faces_itself)
    :neighbor(work) => say(:faces(drawable(work.title), painter_of(plan, work)))
  }
}

fn describe_change(earlier: Facing, now: Facing) -> Text {
  match (earlier, now) {
    (:neighbor(was), :neighbor(work)) if was.id == work.id => say(:has_changed)
    (:blank, :blank) | (:itself, :itself) => say(:has_changed)
    (:neighbor(was), _) => say(:faced(drawable(was.title)))
    (:blank, _) => say(:faced_blank)
    (:itself, _) => say(:faced_itself)
  }
}

table Say                           | text: Literal? {
  faces(title: Text, painter: Text) | `Faces “{title}” by {painter}.`
  faces_blank                       | `Faces a blank page.`
  faces_itself                      | `Spans both pages, and faces itself.`
  faced(title: Text)                | `When its painter last answered, it faced “{title}”.`
  faced_blank                       | `When its painter last answered, it faced a blank page.`
  faced_itself                      | `When its painter last answered, it spanned both pages.`
  has_changed                       | `This opening has been changed since its painter last answered.`
  approve                           | `Approve`
  approve_one(title: Text)          | `Approve {title}`
  take_back                         | `Take back`
  take_back_one(title: Text)        | `Take back your answer for {title}`
  request                           | `Ask for a change`
  request_one(title: Text)          | `Ask for a change to {title}`
  what_to_change                    | `What would you like changed?`
  who_reads                         | `Only you and the masters can read this. The album can't be released until you approve.`
  cancel                            | `Cancel`
  send                              | `Send to the master`
  painted_by(painter: Text)         | `by {painter}`
}

Say is translated
