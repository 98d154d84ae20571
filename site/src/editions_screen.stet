// An album's first screen, which has both of its editions.
import ../../src/albums
import ./album_frame { AlbumFrame }
import ./books { Books }
import ./layout { Shell }

view EditionsScreen(id: Text) at "/albums/{id}" in Shell {
  live plan = await Server.albums.plan(id)

  <AlbumFrame plan={@plan}><Books plan={@plan}/></AlbumFrame>
}
