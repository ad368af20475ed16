// Helpers for the tests that run the real main on a simulated machine.
import io
import sim
import server/scenarios { CommandResult, main_host, run_command }
import ../main
import ../samples { a_as_guid, a_dashed, b, b_dashed, bare, dashed }

pub const patterns = "--claims-pattern {dashed} --payments-pattern {bare.upper_ascii()}"
pub const both_bare = "--claims-pattern {bare} --payments-pattern {bare}"
pub const command = "claims payments {patterns} --out report"

// `one_guid` pays the first of these claims, and `one_unchanged` the second, so together they tie.
pub const counting_claims = "{a_dashed}\n{b_dashed}"
pub const one_guid = "{a_as_guid.upper_ascii()}\n"
pub const one_unchanged = "{b.upper_ascii()}\n"

pub const two_claims = """
  00112233-4455-6677-8899-aabbccddeeff
  0f1e2d3c-4b5a-6978-8796-a5b4c3d2e1f0

  """

// Runs `scene` on a machine whose files `claims` and `payments` have these contents.
pub fn with_exports(claims: [u8], payments: [u8], scene: fn()) {
  scenarios.run(
    main.main,
    autostart: false,
    files: [("claims", claims), ("payments", payments)],
    scene,
  )
}

pub fn run_with(options: Str) -> CommandResult { run_command("{command} {options}") }

pub fn expect_refusal(ran: CommandResult, message: Str) {
  expect ran == CommandResult { exit_code: 2, stderr: "reconcile: {message}\n" }
  main_host().edit_disk(disk => {
    expect not disk.files.any((name, _) => name.contains("report"))
  })
}

// Runs the command over and over, and pauses each run at a later file operation than the last, for
// `interfere` to act as another program might. Each run starts with no report, after `prepare`.
// `check` judges the run, and returns true once the interference has come too late.
pub fn interfere_ever_later<S: Copy + Owned, T: Owned>(
  arguments: Str,
  max_operations: Int,
  prepare: fn() -> S,
  interfere: concurrent fn(S) -> T,
  check: fn(CommandResult, T?) -> Bool,
) {
  for operation in 1..max_operations {
    main_host().run_function(() => io.remove_tree("report"))
    prepared = prepare()
    (ran, interference) = sim.pause_at_file_operation(
      operation,
      1m,
      () => run_command(arguments),
      _ => interfere(prepared),
    )

    if check(ran, interference) { return }
  }

  panic("the interference comes too late within {max_operations} file operations")
}
