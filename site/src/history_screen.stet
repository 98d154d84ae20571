// An album's history, newest first.
import avatar { Avatar }
import messages
import widgets/relative_time { RelativeTime }
import ../../src/albums
import ../../src/history { Entry }
import ./album_frame { AlbumFrame }
import ./bindings { binding_name }
import ./language { drawable, quoted_list, raw }
import ./layout { Shell }

view HistoryScreen(id: Text, before: Text? = none) at "/albums/{id}/history" in Shell {
  live plan = await Server.albums.plan(id)
  live page = await Server.history.list(id, before)

  <AlbumFrame plan={@plan}>
    <ul class="list history">
      for entry in @page.entries { <EntryRow entry={entry}/> }
    </ul>
    <nav class="row" aria-label={say(:more)}>
      if before is not none { <a href="/albums/{id}/history">{say(:newest)}</a> }
      if @page.next is some(next) {
        <a href="/albums/{id}/history?before={next}" class="end">{say(:older)}</a>
      }
    </nav>
  </AlbumFrame>
}

view EntryRow(entry: Entry) {
  <li>
    <Avatar name={raw(entry.actor)}/>
    <div>
      <span class="deed">{describe(entry)}</span>
      if not entry.asked_again.is_empty() {
        <small>{say(:asked_again(quoted_list(entry.asked_again)))}</small>
      }
      if entry.note is some(text) { <blockquote class="request" dir="auto">{text}</blockquote> }
    </div>
    <RelativeTime at={entry.at} is_past={true} class="muted"/>
  </li>
}

fn describe(entry: Entry) -> Text {
  (who, title) = (drawable(entry.actor), drawable(entry.title))
  say(match entry.deed {
    :began => Say.began(who, title)
    :renamed => :renamed(who, title)
    :added => :added(who, title)
    :edited => match entry.handover {
      some(handover) => :gave(who, title, drawable(handover.from), drawable(handover.to))
      none => :edited(who, title)
    }
    :changed_picture => :changed_picture(who, title)
    :removed => :removed(who, title)
    :reordered => :reordered(who)
    :changed_binding(from, to) => :changed_binding(who, binding_name(from), binding_name(to))
    :approved => :approved(who, title)
    :requested_change => :requested_change(who, title)
    :took_back => :took_back(who, title)
    :reminded => :reminded(who)
    :released => :released(who)
  })
}

table Say                                  | text: Literal? {
  began(who: Text, title: Text)            | `{who} began the album “{title}”.`
  renamed(who: Text, title: Text)          | `{who} renamed the album “{title}”.`
  added(who: Text, title: Text)            | `{who} added “{title}”.`
  edited(who: Text, title: Text)           | `{who} edited “{title}”.`
  gave(who: Text, title: Text, from: Text, to: Text) | `{who} gave “{title}” from {from} to {to}.`
  removed(who: Text, title: Text)          | `{who} removed “{title}”.`
  reordered(who: Text)                     | `{who} changed the order.`
  changed_binding(who: Text, from: Text, to: Text) | `{who} changed the binding from “{from}” to “{to}”.`
  approved(who: Text, title: Text)         | `{who} approved “{title}”.`
  requested_change(who: Text, title: Text) | `{who} asked for a change to “{title}”.`
  took_back(who: Text, title: Text)        | `{who} took back their answer for “{title}”.`
  released(who: Text)                      | `{who} released both editions.`
  asked_again(titles: Text)                | `Asked again: {titles}`
  more                                     | `More history`
  newest                                   | `Newest`
  older                                    | `Older`
  changed_picture(who: Text, title: Text)  | `{who} changed the picture of “{title}”.`
  reminded(who: Text)                      | `{who} sent reminders.`
}

Say is translated
