// A simulation tries few orders on Postgres. Here each trip to the database takes 10 ms, so a test
// can move one request past each of another's statements in turn.
import tasks
import server/scenarios { Reply, set_peer }

// Request 1 starts `trips` trips to the database before request 0, or after it if that's negative.
// Returns the replies, and how long before request 0 the other was answered.
pub fn stagger(trips: Int, send: concurrent fn(Int) -> Reply) -> (List<Reply>, Duration) {
  head_start = 10ms * trips + 5ms
  set_peer("sql", :slow(10ms))
  answers = tasks.map_index(2, i => {
    _ = tasks.sleep(max(if i == 0 { head_start } else { head_start * -1 }, 0ms))
    (send(i), Clock.monotonic())
  })

  set_peer("sql", :ok)
  (answers.map(answer => answer.0), answers[0].1 - answers[1].1)
}
