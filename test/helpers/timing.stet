// How the scripts time a call.

// Does some work on a fresh copy of its subject three times, since other work on the machine may
// hold one up. Returns the best time, which leaves out the copying, and the work's answer.
pub fn best_of_three<Subject: Copy + Owned, Answer: Owned>(
  subject: Subject,
  work: fn(edit Subject) -> Answer,
) -> (Duration, Answer) {
  (first, _) = time_once(subject, work)
  (second, _) = time_once(subject, work)
  (third, answer) = time_once(subject, work)
  (min(first, min(second, third)), answer)
}

fn time_once<Subject: Copy + Owned, Answer: Owned>(
  subject: Subject,
  work: fn(edit Subject) -> Answer,
) -> (Duration, Answer) {
  var tried = copy subject
  began = Clock.monotonic()
  answer = work(edit tried)
  (Clock.monotonic() - began, answer)
}
