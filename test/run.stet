// Runs the built server, for what a simulation can't show: real sockets and files.
import exec
import json { Json }
import settings
import web

data Session is Json { token: Text }

const agreement = `{"from":"2025-01-01","terms":{"limit_minutes":600,"priorities":["leave","client","internal","on_call"],"weights":{"client":1,"internal":0.8,"on_call":0.25,"leave":0.5}}}`

// Starts the server, and waits until it says that it's ready.
fn start() -> exec.Child {
  program = settings.program("PROGRAM") else panic("PROGRAM isn't set")
  options = exec.Start {
    output: :pipe,
    error: :inherit,
    settings: [
      exec.EnvVar { name: "TREASURER_NAME", value: "tere" },
      exec.EnvVar { name: "TREASURER_PASSWORD", value: "a long password" },
    ],
    overrides: exec.any_environment(),
  }

  :started(server) = exec.start(program, options) else panic("the server didn't start")
  if Exec.stream(server, :output)?.next() is none { panic("the server didn't start") }
  server
}

fn main() {
  url = settings.url("URL") else panic("URL isn't set")
  var tere = web.Client { site: web.site(url) }, server = start()
  token = tere.post_json<Session>("/login", `{"name":"tere","password":"a long password"}`).token
  tere.auth = web.bearer_from_secret(copy token, url)
  _ = tere.post("/agreements", :json(agreement))

  // The agreement is really on the disk.
  _ = exec.stop(server, :kill, 0s)
  server = start()
  if not tere.get("/agreements").text().contains("2025-01-01") { panic("the agreement is lost") }

  if exec.stop(server, :term, 10s) is not :exited(0) { panic("the server didn't stop cleanly") }
}
