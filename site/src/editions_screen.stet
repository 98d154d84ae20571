// An album's first screen, which has both of its editions.
import messages
import ../../share/placement { count_awaited }
import ../../src/albums
import ./album_frame { AlbumFrame }
import ./books { Books }
import ./layout { Shell }
import ./status { Legend }

view EditionsScreen(id: Text) at "/albums/{id}" in Shell {
  live plan = await Server.albums.plan(id)
  live awaited = count_awaited(@plan.standings, @plan.my_id)

  <AlbumFrame plan={@plan}>
    if @awaited > 0 {
      <div class="alert warning row">
        <p>{say(:awaited(@awaited))}</p>
        <a class="button primary end" href="/albums/{id}/approvals">{say(:review)}</a>
      </div>
    }
    if not @plan.paintings.is_empty() and @plan.released_at is none {
      <div class="row">
        <p class="muted">{say(:hint)}</p>
        <div class="end"><Legend/></div>
      </div>
    }
    <Books plan={@plan}/>
  </AlbumFrame>
}

table Say             | text: Literal? {
  awaited(count: Int) | `{count, plural, one {# of your paintings is} other {# of your paintings are}} waiting for your answer.`
  review              | `Review`
  hint                | `Choose a painting to see its opening at full size.`
}

Say is translated
