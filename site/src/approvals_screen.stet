// A painter's own paintings to answer for, and then where everyone's stand.
import avatar { Avatar }
import icons { Icon }
import messages
import widgets/toasts
import ../../share/bilingual { Bilingual }
import ../../share/placement { count_approved }
import ../../share/sewing { bind }
import ../../src/albums { Plan }
import ../../src/reminders
import ./album_frame { AlbumFrame }
import ./answer_panel { AnswerPanel, Request, describe_facing }
import ./language { drawable, raw }
import ./layout { Shell }
import ./opening { BothEditions }
import ./plans { standings_by }
import ./status { StatusBadge }

view ApprovalsScreen(id: Text) at "/albums/{id}/approvals" in Shell {
  live plan = await Server.albums.plan(id)
  live layout = bind(@plan.paintings, @plan.binding)
  live mine = standings_by(@plan, @plan.my_id)
  var writing_id: Text? = none

  <AlbumFrame plan={@plan}>
    if not @mine.is_empty() {
      <h2>{say(:yours)}</h2>
      for standing in @mine key standing.placement.work.id {
        <article class="card own">
          <AnswerPanel plan={@plan} standing={standing} writing_id={edit @writing_id}/>
          <BothEditions plan={@plan} layout={@layout} painting_id={standing.placement.work.id}/>
        </article>
      }
    }
    if @plan.paintings.is_empty() {
      <p class="empty">{say(:none_yet)}</p>
    } else {
      <div class="row everyone">
        <h2>{say(:everyone)}</h2>
        if @plan.may_plan and @plan.standings.any(standing => not standing.is_answered()) {
          <button
            class="end"
            on.click={
              count = await Server.reminders.send(id)
              toasts.show(say(:reminded(count)), kind: :success)
            }
          >
            <Icon name={icons.mail}/>{say(:remind)}
          </button>
        }
      </div>
      <div class="painters">
        for painter_id, name in @plan.painters key painter_id {
          <PainterCard plan={@plan} painter_id={painter_id} name={name}/>
        }
      </div>
    }
  </AlbumFrame>
}

view PainterCard(plan: Plan, painter_id: Str, name: Bilingual) {
  live standings = standings_by(plan, painter_id)

  <article class="card stack painter">
    <div class="row">
      <Avatar name={raw(name)}/>
      <h3>{drawable(name)}</h3>
      <span class="muted end tally">
        {say(:tally(count_approved(@standings), @standings.size))}
      </span>
    </div>
    <ul class="list">
      for standing in @standings key standing.placement.work.id {
        work = standing.placement.work
        <li>
          <div>
            <a href="/albums/{plan.id}/openings/{work.id}">{drawable(work.title)}</a>
            <small>{describe_facing(plan, standing.placement.facing)}</small>
            <Request plan={plan} painting_id={work.id}/>
          </div>
          <StatusBadge status={standing.status}/>
        </li>
      }
    </ul>
  </article>
}

table Say                          | text: Literal? {
  yours                            | `Your paintings`
  everyone                         | `Every painter`
  none_yet                         | `There's nothing to approve until the master lists some paintings.`
  tally(approved: Int, total: Int) | `{approved, number} of {total, number}`
  remind                           | `Remind by email`
  reminded(count: Int)             | `A reminder is on its way to {count, plural, one {# painter} other {# painters}}.`
}

Say is translated
