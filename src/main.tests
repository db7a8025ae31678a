// How the server starts. The tests of what it does then are in scenes/, by subject.
import server/scenarios
import ./scenes/helpers { with_token }

with scenarios

test "the server won't start without an administrator's token of 16 bytes" {
  (given, problem) = each<(List<Text>, Str)>(
    ([], "is required"),
    (["ADMIN_TOKEN=fifteen-letters"], "must have at least 16 bytes"),
  )
  scenarios.run(main, autostart: false, settings: given, () => {
    ended = scenarios.run_command("")
    expect ended.exit_code == 2 and ended.stderr.contains(problem)
  })
}

test "the administrator's token can have spaces inside it" {
  token = "correct horse battery staple"
  scenarios.run(main, settings: ["ADMIN_TOKEN={token}"], () => {
    expect with_token("admin", token).get("/developers").status() == 200
  })
}
