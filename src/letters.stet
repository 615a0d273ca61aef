// Mail that tells a writer when their assignment changes, since a substitute may not otherwise look
// until it's too late. A letter names nobody, so one that's seen over a shoulder spoils nothing.
import error
import json { Json }
import smtp
import server/jobs
import server/mail
import server/saved_state { Tx }
import ./mail_settings
import ./state { database }

pub table News   | subject: Str {
  assigned       | "You have a story to write"
  replaced       | "Your assignment has gone to another writer"
  deadline_moved | "Your story's deadline has moved"
  sent_back      | "Your story has been sent back"
}

data Letter { email: Text, assignment_id: Text, news: News }

News is Json { is_saved = true }
Letter is Json { is_saved = true }

data Letters {}

Letters is jobs.Queue {
  name = "letters"
  Value = Letter
}

// The letter is saved with the change that it's about, and is sent afterward.
pub fn post(edit tx: Tx, writer_id: Str, assignment_id: Str, news: News) {
  writer = tx.members.get(writer_id) else return
  if writer.disabled { return }
  Letters {}.add(edit tx, writer_id, Letter { email: writer.name, assignment_id, news })
}

// Sends letters until the server stops. One that fails is tried again later.
pub fn send_all() {
  Letters {}.run_calls(database, :one_peer, job => send(job.value, job.idempotency_key))
}

fn send(letter: Letter, key: Str) {
  mailer = mail_settings.mailer()
  address = smtp.Address.parse_international(letter.email)
    else fail jobs.give_up(error.other("bad address"))
  link: Href = "{mail_settings.site_url()}/assignments/{letter.assignment_id}"
  message = smtp.Mail {
    sender: smtp.Mailbox { name: "Story Exchange", address: mailer.sender },
    to: [smtp.Mailbox { name: "", address }],
    subject: letter.news.subject,
    text: "{letter.news.subject}. The details are here:\n\n{link}\n",
  }

  with mail.Transport = mailer.relay { jobs.require_sent(mail.try_send(key, message)) }
}
