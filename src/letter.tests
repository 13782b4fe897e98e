fn topic_of_old(subject: Str) -> Topic {
  saved = json.fill(`{"job_id":"1","customer_id":"ann","subject":?,"text":"Hello"}`, subject)
  json.decode_saved<Letter>(saved).topic
}

test "an email that an earlier release queued is judged like any other" {
  expect topic_of_old("Job #1001 is waiting for you") == :notice(:waiting)
  expect topic_of_old("Job #1001 is ready for pickup") == :notice(:ready)
  expect topic_of_old("A message about job #1001") == :message("Hello")
}
