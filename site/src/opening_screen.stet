// The opening that a painting is in, at full size, with links to leaf through the album.
import icons { Icon }
import messages
import ../../share/openings { Opening }
import ../../share/sewing { bind }
import ../../src/albums { Plan }
import ./album_frame { AlbumFrame }
import ./answer_panel { AnswerPanel }
import ./layout { Shell }
import ./opening { BothEditions, find_opening }
import ./pictures { PictureControls }
import ./plans { standing_of }

view OpeningScreen(id: Text, painting_id: Text) at "/albums/{id}/openings/{painting_id}" in Shell {
  live plan = await Server.albums.plan(id)
  live layout = bind(@plan.paintings, @plan.binding)

  <AlbumFrame plan={@plan}>
    if find_opening(@layout, painting_id) is some((opening, index)) {
      <PageTurner plan={@plan} openings={@layout.openings} index={index}/>
      <BothEditions plan={@plan} layout={@layout} painting_id={painting_id}/>
      <Answers plan={@plan} opening={opening}/>
    } else {
      <p class="empty">{say(:gone)}</p>
    }
  </AlbumFrame>
}

// An opening's address names a painting, so the links pass over those that are wholly blank.
view PageTurner(plan: Plan, openings: [Opening?], index: Size) {
  <div class="row">
    <h2>{say(:pages(2 * index + 2, 2 * index + 3))}</h2>
    <div class="row end">
      if openings[..index].last_where(it => it is not none) is some(some(earlier)) {
        <a class="button" href="/albums/{plan.id}/openings/{earlier.first().work.id}">
          <Icon name={icons.chevron_left} class="mirrored"/>{say(:previous)}
        </a>
      }
      if openings[index + 1..].first_where(it => it is not none) is some(some(later)) {
        <a class="button" href="/albums/{plan.id}/openings/{later.first().work.id}">
          {say(:next)}<Icon name={icons.chevron_right} class="mirrored"/>
        </a>
      }
    </div>
  </div>
}

view Answers(plan: Plan, opening: Opening) {
  var writing_id: Text? = none
  live shown = plan.paintings.filter(it => opening.paintings().has(it) or it.work.id == @writing_id)

  <div class="columns">
    for painting in @shown key painting.work.id {
      standing = standing_of(plan, painting.work.id) else continue
      <article class="card stack">
        <AnswerPanel plan={plan} standing={standing} writing_id={edit @writing_id}/>
        <PictureControls plan={plan} painting={painting}/>
      </article>
    }
  </div>
}

table Say                        | text: Literal? {
  gone                           | `That painting is no longer in the album.`
  pages(first: Int, second: Int) | `Pages {first, number} and {second, number}`
  previous                       | `Previous`
  next                           | `Next`
}

Say is translated
