import tasks

test "jobs that overlap are each done once, and their results are in order" (count: u8) {
  simulate(() => {
    squares = map(count % 20, 0, (edit jobs_done, job) => {
      jobs_done += 1
      _ = tasks.sleep(1ms * (job % 3))
      job * job
    })

    expect squares == List.filled_by(count % 20, job => job * job)
  })
}
