// The first screen, which has every album.
import editing { Draft }
import icons { Icon }
import messages
import router
import widgets/dialog { Dialog }
import ../../share/bilingual { Bilingual }
import ../../src/account
import ../../src/albums { Summary }
import ./fields { TitleFields }
import ./language { OtherLanguage, drawable }
import ./layout { Shell }
import ./ornaments { Rosette }
import ./status { Progress, ReleasedBadge }

view ShelfScreen() at "/" in Shell {
  live me = await Server.account.me()
  live shelf = await Server.albums.list()
  var is_beginning = false

  <title>{say(:heading)}</title>
  <main class="flow">
    <header>
      <h1>{say(:heading)}</h1>
      if @me.is_master {
        <button class="primary" on.click={@is_beginning = true}>
          <Icon name={icons.plus}/>{say(:new_album)}
        </button>
      }
    </header>
    if @shelf.is_empty() {
      <p class="empty">
        if @me.is_master { {say(:begin_one)} } else { {say(:none_yet)} }
      </p>
    }
    <ul class="shelf">
      for album in @shelf { <AlbumCard album={album}/> }
    </ul>
    if @is_beginning { <NewAlbumDialog on.close={@is_beginning = false}/> }
  </main>
}

view AlbumCard(album: Summary) {
  <li>
    <a class="card album" href="/albums/{album.id}">
      <div class="binding"><Rosette/></div>
      <div class="stack">
        <h2>{drawable(album.title)}</h2>
        <p class="muted"><OtherLanguage words={album.title}/></p>
        if album.released_at is some(at) {
          <ReleasedBadge at={at}/>
        } else if album.painting_count == 0 {
          <p class="muted">{say(:no_paintings)}</p>
        } else {
          <Progress approved={album.approved_count} total={album.painting_count}/>
        }
        if album.awaited_count > 0 {
          <span class="badge warning">{say(:awaited(album.awaited_count))}</span>
        }
      </div>
    </a>
  </li>
}

view NewAlbumDialog(on.close) {
  var draft = Draft<Bilingual>.blank()

  <Dialog aria-label={say(:new_album)} on.close={on.close()}>
    <form
      edits={edit @draft}
      key="album"
      on.submit={
        id = await Server.albums.begin(form)
        router.push("/albums/{id}/paintings")
      }
    >
      <h2>{say(:new_album)}</h2>
      <TitleFields title={edit @draft}/>
      <footer>
        <button type="button" on.click={on.close()}>{say(:cancel)}</button>
        <button class="primary">{say(:begin)}</button>
      </footer>
    </form>
  </Dialog>
}

table Say             | text: Literal? {
  heading             | `Albums`
  new_album           | `New album`
  begin_one           | `Begin an album, and invite its painters under People.`
  none_yet            | `The master hasn't begun an album yet.`
  begin               | `Begin the album`
  cancel              | `Cancel`
  no_paintings        | `No paintings yet`
  awaited(count: Int) | `{count, number} waiting for you`
}

Say is translated
