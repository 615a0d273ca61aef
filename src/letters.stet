// Mail that tells a writer when their assignment changes, since a substitute may not otherwise look
// until it's too late, and tells members of calls that they could take. A letter names nobody, so
// one that's seen over a shoulder spoils nothing.
import error
import json { Json }
import smtp
import server/jobs
import server/mail
import server/saved_state { Tx }
import ./mail_settings
import ./state { database }

pub table News   | subject: Str {
  assigned       | "You have a story to write"
  replaced       | "Your assignment has gone to another writer"
  deadline_moved | "Your story's deadline has moved"
  sent_back      | "Your story has been sent back"
}

data AssignmentLetter { email: Text, assignment_id: Text, news: News }

News is Json { is_saved = true }
AssignmentLetter is Json { is_saved = true }

data AssignmentLetters {}

AssignmentLetters is jobs.Queue {
  name = "letters"
  Value = AssignmentLetter
}

// The letter is saved with the change that it's about, and is sent afterward.
pub fn post_assignment_letter(edit tx: Tx, writer_id: Str, assignment_id: Str, news: News) {
  writer = tx.members.get(writer_id) else return
  if writer.disabled { return }
  AssignmentLetters {}.add(edit tx, writer_id, AssignmentLetter {
    email: writer.name,
    assignment_id,
    news,
  })
}

// Sends them until the server stops. One that fails is tried again later.
pub fn send_assignment_letters() {
  AssignmentLetters {}.run_calls(database, :one_peer, job => {
    AssignmentLetter { email, assignment_id, news } = job.value
    link: Href = "{mail_settings.site_url()}/assignments/{assignment_id}"
    send(email, news.subject, link, job.idempotency_key)
  })
}

// News of calls for volunteers. It doesn't say which or how many, since one may be for its reader.
data CallLetter { email: Text, exchange_id: Text }

CallLetter is Json { is_saved = true }

// These have their own queue, so that a large circle's don't hold up a writer's letter.
data CallLetters {}

CallLetters is jobs.Queue {
  name = "appeals"  // Waiting letters are saved under this name, so it stays.
  Value = CallLetter
}

pub fn post_call_letter(edit tx: Tx, member_id: Str, exchange_id: Str) {
  member = tx.members.get(member_id) else return
  CallLetters {}.add(edit tx, member_id, CallLetter { email: member.name, exchange_id })
}

pub fn send_call_letters() {
  CallLetters {}.run_calls(database, :one_peer, job => {
    link: Href = "{mail_settings.site_url()}/exchanges/{job.value.exchange_id}"
    send(job.value.email, "The desk is calling for volunteers", link, job.idempotency_key)
  })
}

fn send(email: Str, subject: Str, link: Href, key: Str) {
  mailer = mail_settings.mailer()
  address =
    smtp.Address.parse_international(email) else fail jobs.give_up(error.other("bad address"))
  message = smtp.Mail {
    sender: smtp.Mailbox { name: "Story Exchange", address: mailer.sender },
    to: [smtp.Mailbox { name: "", address }],
    subject,
    text: "{subject}. The details are here:\n\n{link}\n",
  }

  with mail.Transport = mailer.relay { jobs.require_sent(mail.try_send(key, message)) }
}
