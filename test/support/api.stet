// What the scripts need to start the built server and call it.
import exec
import json
import settings
import web

pub data Leg is json.Json { junction: Text, travel_seconds: Int }
pub data Booking is json.Json { route: Text, departs_at: Moment, passengers: Int }
pub data Report is json.Json { departure: Text, leg: Int, arrives_at: Moment }

pub fn start() -> exec.Child {
  program = settings.program("PROGRAM") else panic("PROGRAM isn't set")
  options = exec.Start {
    output: :pipe,
    settings: [
      exec.EnvVar { name: "ADMIN_NAME", value: "admin" },
      exec.EnvVar { name: "ADMIN_PASSWORD", value: "a long password" },
    ],
    overrides: exec.any_environment(),
  }

  :started(server) = exec.start(program, options) else panic("the server didn't start")
  if Exec.stream(server, :output)?.next() is none { panic("the server didn't start") }
  server
}

pub fn client(path: Str, name: Str) -> web.Client {
  url = settings.url("URL") else panic("URL isn't set")
  var api = web.Client { site: web.site(url) }
  login = json.object().put("name", name).put("password", "a long password").finish()
  reply = send(api, "POST", "/{path}", login)
  api.auth = web.bearer_from_secret(reply.at("token").text(), url)
  api
}

pub fn send(api: web.Client, method: Str, path: Url, body: Str = "null") -> json.Doc {
  json.parse(api.request(path, web.Request { method, body: :bytes("application/json", body) }).body)
}

pub fn hire(admin: web.Client, role: Str) -> web.Client {
  member = client("join", role)
  body = json.object().put("role", role).finish()
  _ = admin.request("/staff/{role}", web.Request { method: "PUT", body: :json(body) })
  member
}
