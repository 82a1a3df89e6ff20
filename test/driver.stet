// What the scripts that run the built server share.
import error
import exec
import json
import settings
import web

// Starts the server, and waits until it says that it's ready.
pub fn start() -> exec.Child {
  program = settings.program("PROGRAM") else panic("PROGRAM isn't set")
  options = exec.Start {
    output: :pipe,
    error: :discard,  // It logs a line for each write.
    settings: [
      exec.EnvVar { name: "TREASURER_NAME", value: "tere" },
      exec.EnvVar { name: "TREASURER_PASSWORD", value: "a long password" },
    ],
    overrides: exec.any_environment(),
  }

  :started(server) = exec.start(program, options) else panic("the server didn't start")
  if Exec.stream(server, :output)?.next() is none { panic("the server didn't start") }
  server
}

// Returns a member's client. Tere is the treasurer.
pub fn log_in(name: Str = "tere") -> web.Client {
  url = settings.url("URL") else panic("URL isn't set")
  login = json.object().put("name", name).put("password", "a long password").finish()
  var member = web.Client { site: web.site(url) }
  token = member.post("/login", :json(login)).json().at("token").text()
  member.auth = web.bearer_from_secret(copy token, url)
  member
}

pub fn check(holds: Bool, what: Literal) {
  if not holds { fail error.other("wrong: {what}") }
}
