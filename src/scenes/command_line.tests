// Command lines that are refused before any archive is asked.
import server/scenarios { Peers, run_command }
import ./command { scene }
import ./fake_archives { FakeArchives }

with scenarios, Peers = FakeArchives {}

test "a wrong command line is refused" {
  scene(() => {
    run = run_command(
      each(
        "vase",
        "' ' -a a=http://a.example",
        "vase -a a=http://a.example -n 0",
        "vase -a a=http://a.example --timeout 0s",
        "vase -a a=http://a.example --attempts 0",
        "vase -a http://a.example",
        "vase -a =http://a.example",
        "vase -a ' =http://a.example'",
        "vase -a a=ftp://a.example",
        "vase -a a=http://a.example -a a=http://b.example",
      )
    )
    expect run.exit_code == 2 and run.stdout == ""
  })
}

test "a wrong archive or timeout is refused, with what's wrong" {
  scene(() => {
    (options, problem) = each(
      ("-a x=http://127.0.0.1:1 -a x=http://127.0.0.1:1", "was given twice"),
      ("-a x=ftp://127.0.0.1:1", "needs an http or https URL"),
      ("-a x=http://127.0.0.1:1 --timeout 0s", "has to be more than 0s"),
    )
    run = run_command("vase {options}")
    expect run.exit_code == 2 and run.stdout == "" and run.stderr.contains(problem)
  })
}

test "the limit on idle pages has to be a whole number, and at least 1" {
  scene(() => {
    (limit, problem) = each(("0", "at least 1"), ("many", "integer"))
    run = run_command("vase -a x=http://x.example --idle-pages {limit}")
    expect run.exit_code == 2 and run.stdout == "" and run.stderr.contains(problem)
  })
}

test "a wrong choice of sales is refused, by the name of its option" {
  scene(() => {
    (options, name) = each(
      ("--as-of 2026-02-30", "--as-of"),
      ("--as-of 2026-6-1", "--as-of"),
      ("--since 2026-02-29", "--since"),
      ("--since 2026-06-02 --as-of 2026-06-01", "--since"),
      ("--strike 'Harlow, Glass, lot 41'", "--strike"),
      ("--strike '2026-02-30 Harlow, Glass, lot 41'", "--strike"),
      ("--strike '2026-06-01 Harlow' --strike 2026-06-01", "--strike"),
      ("--strike '2026-06-01 '", "--strike"),
      ("--strike '2026-06-01  '", "--strike"),
      ("--strike '2026-11-20   '", "--strike"),
      ("--without ''", "--without"),
      ("--without \u{ad}", "--without"),
      ("--without after --without ', !'", "--without"),
    )
    run = run_command("vase -a x=http://x.example {options}")
    expect run.exit_code == 2 and run.stdout == "" and run.stderr.contains(name)
  })
}
