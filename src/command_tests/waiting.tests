// Who waits for whom, when commands run at the same time.
import tasks
import server/scenarios { run_command }
import ./harness { outcome_of, pause_at_each_operation, shop, twins, with_store }

// Pauses `slow` before each of its file operations in turn, and starts `waiting` behind it. Then
// `quick` has to succeed at once, and the others once the pause is over.
fn expect_no_wait(slow: Str, waiting: Str, quick: [Str]) {
  (outcome, second) = pause_at_each_operation(
    160,
    () => run_command("s {slow}"),
    () => {
      process = scenarios.start_command("s {waiting}")
      _ = tasks.sleep(1s)
      for command in quick {
        expect scenarios.start_command("s {command}").wait_for_exit(1s) == 0
      }

      process
    },
  )

  expect outcome.exit_code == 0
  if second is some(process) { expect outcome_of(process).exit_code == 0 }
}

test "a gc that's waiting for a seal doesn't hold up a cat" with scenarios {
  with_store("{shop}; create blog", () => {
    expect_no_wait("seal blog edit", waiting: "gc", quick: ["cat shop index.html"])
  })
}

const busy_store = "{twins}; save theme@v1; follow shop theme@v1; seal theme copy; save theme@v2"

test "no read waits for a change, whoever else is waiting for that" with scenarios {
  set_time_limit(240s)
  change =
    each("seal blog edit", "rollout theme@v2", "squash --max-depth 1", "share --min-saving 1")
  reads: List<Str> = [
    "cat shop index.html",
    "ls blog",
    "check",
    "export shop site",
    "rollout theme@v1 --dry-run",
  ]
  with_store(
    busy_store,
    () => expect_no_wait(change, waiting: each("gc", "maintain"), quick: reads),
  )
}

test "no change waits for a slow reader, even with gc waiting for that" with scenarios {
  set_time_limit(120s)
  changes: List<Str> = ["seal blog edit", "rollout theme@v2", "squash --max-depth 1", "drop shop"]
  with_store(
    busy_store,
    () => expect_no_wait("check", waiting: each("gc", "maintain"), quick: changes),
  )
}
