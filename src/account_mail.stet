// The mail that invites someone, or lets them replace a forgotten password.
import calls
import logging
import server/mail
import server/members
import server/password_reset
import ../share/bilingual { Bilingual }
import ./mail_settings { Mailer }

// Keeps someone from waiting for a mail that can't come.
pub fn check_can_send() {
  _ = read_settings() catch _ { fail calls.forbidden("This site can't send email yet.") }
}

fn read_settings() -> (Mailer, Href) { (mail_settings.mailer(), mail_settings.site_url()) }

// Sends the links to choose a password until the server stops.
pub fn send_links<D: members.Database>(database: D) {
  (mailer, site_url) = read_settings() catch e {
    logging.warn("nobody can be invited or reset a password, since mail can't be sent: {e}")
    return
  }

  with mail.Transport = mailer.relay {
    password_reset.mail_codes(
      mailer.sender.as_str(),
      database,
      code => link_text(site_url, code, an_hour),
      subject: "Reset your password · گذرواژهٔ تازه‌ای برگزینید",
      invitation_text: code => link_text(site_url, code, a_week),
      invitation_subject: "You're invited to the atelier's albums · شما به مرقع‌های کارگاه دعوت شده‌اید",
    )
  }
}

// How long `mail_codes` lets each kind of link last.
const an_hour = Bilingual { english: "an hour", persian: "یک ساعت" }
const a_week = Bilingual { english: "a week of being invited", persian: "یک هفته از زمان دعوت" }

// A browser doesn't send what follows the # to any server, so the code stays out of access logs.
fn link_text(site_url: Href, code: Str, limit: Bilingual) -> Text {
  link: Href = "{site_url}/reset#{code}"
  """
    {link}

    To choose a password, open that link within {limit.english}. {closing.english}

    برای انتخاب گذرواژه، آن پیوند را ظرف {limit.persian} باز کنید. {closing.persian}

    """
}

const closing = Bilingual {
  english: "If you didn't expect this email, ignore it.",
  persian: "اگر منتظر این ایمیل نبودید، آن را نادیده بگیرید.",
}
