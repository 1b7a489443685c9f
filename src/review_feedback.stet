// A supervisor's feedback on one attempt.
part of review

// An attempt has one piece of feedback, and saving a blank one removes it.
export mutation give_feedback(
  user: User,
  now: Now,
  edit db: State,
  id: Text,
  trainee_id: Text,
  change: Edit<Prose>,
) -> Prose {
  claim if succeeds {
    typed = change.over((old db).saved_feedback(id, trainee_id)?.text else "")
    kept = db.saved_feedback(id, trainee_id)
    if typed.is_blank() { kept is none } else { kept?.text == typed }
  }

  access.check_supervises(user)
  saved: Prose = attempts.report(user, db, id, trainee_id).feedback?.text else ""
  text = change.over(saved)
  if text.is_blank() {
    db.feedback.remove((id, trainee_id))
    return ""
  }

  if text != saved {
    db.feedback.put((id, trainee_id), Private(trainee_id, Feedback {
      text,
      author_id: user.id,
      written: now,
    }))
  }

  text
}
