// Mail that asks painters to come and answer. The master sends it when the plan is ready for them,
// so nobody is written to at every change.
import calls
import error
import json { Json }
import smtp
import server/backend { After, Staff, Tx }
import server/jobs
import server/mail
import ../share/placement { count_awaited }
import ./access
import ./account_mail
import ./album { Album }
import ./events { Event }
import ./history
import ./mail_settings
import ./state { database, State }

data Reminder { album_id: Text, painter_id: Text }

Reminder is Json { is_saved = true }

data Reminders {}

Reminders is jobs.Queue {
  name = "reminders"
  Value = Reminder
}

// Returns how many painters will be written to.
export mutation send(_: Staff, album_id: Text) -> After<Reminding, Int> {
  account_mail.check_can_send()
  After(Reminding { album_id })
}

data Reminding { album_id: Text }

Reminding is backend.Change {
  fn save(self, master: Staff, edit db: State, edit tx: Tx) -> Int {
    album = access.album_to_plan(db, master, @album_id)
    waiting = album.standings().filter(standing => not standing.is_answered())
    painter_ids = Set.of(
      waiting
        .map(it => it.placement.work.painter_id)
        .filter(id => tx.members.get(id)?.disabled == false)
    )
    if painter_ids.is_empty() { fail calls.invalid("There's nobody left to remind.") }
    for painter_id in painter_ids {
      Reminders {}.add(edit tx, painter_id, Reminder { album_id: @album_id, painter_id })
    }

    history.record(edit db, edit tx, @album_id, Event { deed: :reminded, title: album.title })
    painter_ids.size
  }
}

// Sends the queued reminders until the server stops.
pub fn deliver_queued() {
  Reminders {}.run_calls(database, :one_peer, job => deliver(job.value))
}

// This may run long after the master asked, so it looks again at whether the mail is still wanted.
fn deliver(reminder: Reminder) {
  album = database.state().albums.get(reminder.album_id) else return
  painter = database.members().get(reminder.painter_id) else return
  if painter.disabled or count_awaited(album.standings(), painter.id) == 0 { return }

  address = smtp.Address.parse_international(painter.name)
    else fail jobs.give_up(error.other("bad address"))
  mailer = mail_settings.mailer()
  link: Href = "{mail_settings.site_url()}/albums/{reminder.album_id}/approvals"
  message = smtp.Mail {
    sender: smtp.Mailbox { name: "", address: mailer.sender },
    to: [smtp.Mailbox { name: "", address }],
    subject: "Your paintings await your answer · نگاره‌های شما در انتظار پاسخ‌اند",
    text: letter(album, link),
  }

  jobs.require_sent(mail.try_send_smtp(mailer.relay, "", message))
}

fn letter(album: Album, link: Href) -> Text {
  """
    {link}

    The master asks you to look at where your paintings are in “{album.title.english}”.

    استاد از شما می‌خواهد جای نگاره‌هایتان را در «{album.title.in_persian()}» ببینید.

    """
}
